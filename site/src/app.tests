import test_tabs { css, open_blank_tab, open_tab, wait }

with test_tabs

test "a browser with no GPU is told so" {
  tab = open_tab("/")
  expect tab.is_visible("This page needs a browser that has WebGPU.")
}

test "pale young lie on a red raft, which floats between its banks" {
  tab = open_blank_tab()
  tab.add_gpu()
  tab.resize(480, 300)
  tab.visit("/")
  wait(50ms)
  (middle, edge) =
    (tab.color_at(css("canvas"), 240.0, 150.0), tab.color_at(css("canvas"), 240.0, 298.0))
  open_water = tab.color_at(css("canvas"), 100.0, 190.0)
  deck = tab.color_at(css("canvas"), 280.0, 150.0)
  expect middle.r > 120 and deck.r > deck.b and open_water.b > open_water.r + 30 and edge.b < edge.r
}
