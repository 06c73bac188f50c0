// The words and buttons that lie over the picture, and the room that they leave for it.
import test_tabs { BrowserTab, becomes_true, css, open_tab, wait }
import ./testing/pixels { count_around, is_seed, most_red, sight_at, stone_around }
import ./testing/tabs { open_to_paint, open_world, press_at, take_picture, tally, your_ant }

with test_tabs

// Lets the raft catch a stem, and flicks it toward the top right once a few dozen have crossed.
fn flick_stem(tab: BrowserTab) {
  tab.resize(1000, 625)
  tab.click("Grass")
  tab.point_at(css("canvas"), 560.0, 312.0)
  tab.pointer_down()
  expect becomes_true(20s, () => tally(tab)[3] >= 150)  // The rest of these are on the stem.
  for k in 1..=4 {
    tab.point_at(css("canvas"), 560.0 + F64(k) * 100.0, 312.0 - F64(k) * 72.0)
    wait(67ms)
  }

  wait(1s)
  tab.pointer_up()
}

// The rows between the panels.
fn clear_rows(tab: BrowserTab) -> (Int, Int) {
  bottoms = tab.bounding_boxes(css("hgroup, .tally")).map(box => box.y + box.height)
  (
    (bottoms.max() else 0.0).ceil().to_int_clamped(),
    tab.bounding_boxes(css(".hint:not(.faded), .tools"))[0].y.to_int_clamped(),
  )
}

// From the top panels down, the middle of the window has to show grass, and then the seeds, the
// tower and the young, and then no more of those before the bottom panels.
fn expect_tower_between_panels(tab: BrowserTab, middle: Int) {
  take_picture(tab)
  (top, bottom) = clear_rows(tab)
  columns = List.filled_by(16, k => middle - 8 + k)
  rows = List.filled_by(bottom - top, k => top + k)
  seeds = rows.filter(y => columns.any(x => is_seed(tab, x, y)))
  ants = rows.filter(y => columns.any(x => sight_at(tab, x, y) == :ant))
  expect seeds.first() is some(tip) and ants.first() is some(peak) and top + 1 < tip < peak - 3
  expect ants.size > (bottom - top) / 2 and (ants.last() else bottom) < bottom - 3
}

fn expect_panels_are_whole(tab: BrowserTab, width: Int, height: Int) {
  words = css("h1, hgroup p, .tally dt, .tally dd, .hint, .tools button")
  boxes = tab.bounding_boxes(words)
  expect boxes.size == 21
  for k, box in boxes {
    expect box.x >= 0.0 and box.x + box.width <= F64(width) and box.width > 0.0
    expect box.y >= 0.0 and box.y + box.height <= F64(height)
    expect boxes[..k].all(other => not other.overlaps(box))
  }

  for panel in ["hgroup", ".tally", ".hint", ".tools"] {
    expect not tab.overflows_horizontally(css(panel))
  }
}

// ## The buttons and the hint

test "each button has its label, and a tip that names its key" {
  tab = open_tab("/")
  (label, tip, key) = each(
    ("Stir", "Stir", "1"),
    ("Grass", "Grass", "2"),
    ("Leaf", "Leaf", "3"),
    ("Stone", "Stone", "4"),
    ("Paint", "Paint", "5"),
    ("Rain", "Raise the water", "R"),
    ("Close-up", "Close-up", "Z"),
  )

  expect tab.attribute(label, "data-tip") == tip and tab.attribute(label, "data-tip-keys") == key
}

test "a tool's key shows its hint, which fades after 12 seconds" {
  (key, hint) = each(
    ("2", "Touch the water near the raft to offer a stem."),
    ("4", "Touch open water to drop a stone in the raft's way."),
    ("5", "Touch an ant to paint it, and follow it in a close-up."),
  )

  tab = open_tab("/")
  wait(5s)  // So the first hint's time would run out too soon.
  tab.press(key)
  expect tab.texts(css(".hint")) == [hint]
  wait(11s)
  expect tab.texts(css(".hint:not(.faded)")) == [hint]
  wait(2s)
  expect tab.count(css(".hint.faded")) == 1
}

test "a press with Stone on the raft, the meadow or a stone drops nothing, and the hint says why" {
  set_time_limit(8m)
  tab = open_world()
  tab.click("Stone")
  wait(13s)
  expect tab.count(css(".hint.faded")) == 1
  for (x, y, why) in [(400, 250, "the ants"), (30, 250, "the bank"), (275, 395, "another stone")] {
    press_at(tab, x, y)
    expect tab.has_text(css(".hint"), "too near {why}") and tab.count(css(".hint.faded")) == 0
  }

  take_picture(tab)
  expect stone_around(tab, 400, 200) == 0 and stone_around(tab, 20, 235) <= 1
  tab.press("1")
  expect tab.is_visible("Drag through the water to stir the current.")
}

// ## The layout

test "in a window 380 pixels wide, every button is whole and in view" {
  tab = open_tab("/")
  tab.resize(380, 700)
  buttons = tab.bounding_boxes(css(".tools button"))
  expect buttons.size == 7 and not tab.overflows_horizontally(css(".tools"))
  for k, button in buttons {
    expect button.x >= 0.0
      and button.x + button.width <= 380.0
      and button.y + button.height <= 700.0
    expect button.width >= 44.0 and (k == 0 or not button.overlaps(buttons[k - 1]))
  }

  for label in ["Stir", "Grass", "Leaf", "Stone", "Paint", "Rain"] {
    expect not tab.overflows_horizontally(label)
  }
}

test "in a window 380 pixels wide, the line about the painted ant is whole and in view" {
  set_time_limit(8m)
  tab = open_to_paint()
  tab.resize(380, 700)
  wait(200ms)
  press_at(tab, 130, 330)
  expect your_ant(tab) == ["Your ant is riding."]
    and not tab.overflows_horizontally(css(".your-ant"))
  line = tab.bounding_box(css(".your-ant"))
  expect not line.overlaps(tab.bounding_box(css(".tally")))
  for box in tab.bounding_boxes(css(".tools button")) + [line] {
    expect box.x >= 0.0
      and box.x + box.width <= 380.0
      and box.y >= 0.0
      and box.y + box.height <= 700.0
  }
}

test "after a flick of the stem, the small tower is in view, and no panel covers any of it" {
  set_time_limit(8m)
  tab = open_world()
  flick_stem(tab)
  wait(5s)
  take_picture(tab)
  expect count_around(tab, 697, 230, :ant, gap: 12) >= 8

  // The ear of seeds at its top is well below the panels, and its young are well above the rest.
  expect most_red(tab, 672, 112) > 190 and count_around(tab, 692, 70, :ant) == 0
  for panel in ["hgroup", ".tally"] {
    box = tab.bounding_box(css(panel))
    expect box.y + box.height < 90.0
  }

  expect count_around(tab, 705, 312, :young) >= 3 and tab.bounding_box(css(".hint")).y > 400.0
}

test "in a short window, no panel covers the tower or the seeds on its stalk" {
  set_time_limit(8m)
  (width, height) = each((640, 280), (568, 320))
  tab = open_to_paint()
  press_at(tab, 340, 240)
  tab.click("Grass")
  press_at(tab, 480, 250)
  tab.resize(width, height)
  expect becomes_true(70s, () => tab.is_visible("Ashore, in a trembling tower."))
  wait(10s)
  expect_tower_between_panels(tab, width / 2)

  tab.click("Leaf")
  wait(5s)
  expect tab.count(css(".hint.faded")) == 0 and your_ant(tab) == ["Your ant is ashore."]
  expect_tower_between_panels(tab, width / 2)
  expect_panels_are_whole(tab, width, height)
}

// The sizes include both sides of each place where the style sheet changes the layout.
test "down to 640 by 280 and 568 by 320, the panels are whole and leave the tower a third of the window" {
  set_time_limit(8m)
  tab = open_to_paint()
  press_at(tab, 340, 240)
  tab.press("left")  // This makes the longest hint.
  for width in [568, 600, 640, 704, 705, 740, 1000] {
    for height in [280, 320, 360, 416, 417, 500] {
      if width < 640 and height < 320 { continue }
      tab.resize(width, height)
      (top, bottom) = clear_rows(tab)
      expect bottom - top > height / 3 and tab.count(css(".hint.faded")) == 0
      expect_panels_are_whole(tab, width, height)
    }
  }
}
