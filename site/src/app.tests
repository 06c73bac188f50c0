// How the page takes input, and copes without a GPU.
import test_tabs { becomes_true, css, open_tab, wait }
import ./testing/pixels { brightness_at, count_around, mark_near }
import ./testing/tabs { drag, open_to_paint, open_world, press_at, take_picture, tally, your_ant }

with test_tabs

// ## The GPU

test "a browser with no GPU is told so" {
  tab = open_tab("/")
  expect tab.is_visible("This page needs a browser that has WebGPU.")
}

test "the voyage goes on after the GPU has been taken away and given back" {
  set_time_limit(8m)
  tab = open_world()
  tab.click("Rain")
  wait(1s)
  tab.lose_gpu(missing_for: 1s)
  wait(4s)
  take_picture(tab)
  expect tab.is_visible("The rain raises the water.") and count_around(tab, 345, 240, :ant) >= 7
}

// ## The pointer

test "two fingers on opposite sides of the raft don't cut it" {
  set_time_limit(8m)
  tab = open_world()
  tab.click("Leaf")
  for finger in 1..=2 {
    tab.finger_down(css("canvas"), F64(finger * 420 - 220), 250.0, finger: finger)
    wait(500ms)
  }

  tab.finger_move(css("canvas"), 190.0, 250.0, finger: 1)
  wait(500ms)
  expect tally(tab)[2] == 0
}

// On a slow machine, a good deal can happen between two frames.
test "between two frames, a whole swipe cuts the raft, but lifting the leaf over it doesn't" {
  set_time_limit(8m)
  tab = open_world()
  tab.click("Leaf")
  is_lifted = each(true, false)
  tab.point_at(css("canvas"), 200.0, 250.0)
  tab.pointer_down()
  if is_lifted {
    wait(300ms)
    tab.pointer_up()
  }

  tab.point_at(css("canvas"), 620.0, 250.0)
  if is_lifted { tab.pointer_down() } else { tab.pointer_up() }
  wait(500ms)
  expect if is_lifted { tally(tab)[2] == 0 } else { tally(tab)[2] > 10 }
}

test "a right click is left to the browser, and offers no stem" {
  set_time_limit(8m)
  tab = open_world()
  tab.click("Grass")
  tab.right_click(css("canvas"))
  wait(2s)
  expect tab.is_visible("Adrift, and reaching for a bank.")
}

test "the ants keep hold of a stem that's held still, by the pointer or by Space" {
  set_time_limit(8m)
  tab = open_world()
  wait(4800ms)
  tab.click("Grass")
  if each(true, false) {
    tab.point_at(css("canvas"), 500.0, 160.0)
    tab.pointer_down()
  } else {
    for _ in 0..4 { tab.press("right") }
    for _ in 0..6 { tab.press("up") }
    tab.key_down("space")
  }

  expect becomes_true(10s, () => tab.is_visible("They've caught your stem!"))
  for _ in 0..75 {
    wait(200ms)
    expect tab.is_visible("They've caught your stem!")
  }

  expect tally(tab)[3] > 300
}

test "a dark ant that's painted between the young and the edge is soon riding" {
  set_time_limit(8m)
  tab = open_to_paint()
  take_picture(tab)
  x = List
      .filled_by(40, k => 390 + k)
      .first_where(
        column => [-3, 0, 3].all(
          k => brightness_at(tab, column + k, 320) < 170
            and brightness_at(tab, column, 320 + k) < 170
        )
      )
    else panic("some of the hull shows")
  tab.point_at(css("canvas"), F64(x), 320.0)
  tab.pointer_down()
  expect becomes_true(2s, () => your_ant(tab) == ["Your ant is riding."])
}

// ## The keyboard

test "the number keys choose a tool" {
  tab = open_tab("/")
  expect tab.attribute("Stir", "aria-pressed") == "true"
  tab.press("3")
  expect tab.attribute("Leaf", "aria-pressed") == "true"
  expect tab.attribute("Stir", "aria-pressed") == "false"
}

test "2 chooses the grass, Z turns the close-up on and off, and R brings the rain" {
  set_time_limit(8m)
  tab = open_world()
  tab.press("2")
  expect tab.attribute("Grass", "aria-pressed") == "true"
  for shown in ["true", "false"] {
    tab.press("z")
    expect tab.attribute("Close-up", "aria-pressed") == shown
  }

  tab.press("r")
  wait(1s)
  expect tab.is_visible("The rain raises the water.")
}

test "holding Z down changes the close-up once" {
  tab = open_tab("/")
  tab.key_down("z")
  for _ in 0..3 {
    tab.key_repeat("z")
    expect tab.attribute("Close-up", "aria-pressed") == "true"
  }
}

test "the raft can be cut from the keyboard" {
  set_time_limit(8m)
  tab = open_world()
  tab.focus("Leaf")
  tab.press("space")
  for _ in 0..10 { tab.press("up") }
  wait(500ms)
  expect tally(tab)[2] == 0

  tab.key_down("space")
  tab.key_down("down")
  for _ in 0..20 { tab.key_repeat("down") }
  tab.key_up("space")
  wait(1s)
  expect tab.is_visible("The raft has parted, and the pieces paddle back.")
}

test "every tool does its job from the keyboard" {
  set_time_limit(8m)
  tab = open_world()
  choice = each(Tool.all)
  tab.press("{Int(choice) + 1}")
  for _ in 0..3 { tab.press("right") }
  for _ in 0..6 {
    for _ in 0..6 { tab.press("left") }
    tab.key_down("space")
    for _ in 0..6 {
      tab.press("right")
      wait(70ms)
    }

    tab.key_up("space")
  }

  expect becomes_true(5s, () => match choice {
    :stir => tab.is_visible("An arm holds! They climb ashore.")  // It's been swept to the bank.
    :grass => tab.is_visible("They've caught your stem!")
    :leaf => tally(tab)[2] > 10
    :stone => tab.has_text(css(".hint"), "too near the ants")  // scene.tests drops one.
    :paint => tab.is_visible(css(".your-ant"))
  })
}

test "a ring shows the keyboard's aim, which stays in the window, and lifts when the focus leaves" {
  set_time_limit(8m)
  tab = open_world()
  tab.press("3")
  expect not tab.is_visible(css(".aim"))
  tab.press("tab")
  expect tab.has_text(css(".hint"), "Aim with the arrow keys, and hold Space to press.")
  for _ in 0..20 { tab.press("up") }
  ring = tab.bounding_box(css(".aim"))
  expect (ring.x + ring.width / 2.0, ring.y + ring.height / 2.0) == (400.0, 0.0)

  tab.key_down("space")
  tab.focus("Leaf")
  expect not tab.is_visible(css(".aim"))
  for _ in 0..30 { tab.press("down") }
  wait(500ms)
  expect tally(tab)[2] == 0
}

test "the keyboard moves the paint to a second ant, and a drag leaves it on a third" {
  set_time_limit(8m)
  tab = open_to_paint()
  press_at(tab, 340, 240)
  for _ in 0..3 { tab.press("right") }
  tab.press("space")
  wait(300ms)
  take_picture(tab)
  expect mark_near(tab, 472, 250) is not none
    and mark_near(tab, 340, 240, reach: 60, gap: 2) is none

  drag(tab, (400, 320), (400, 170))
  take_picture(tab)
  expect mark_near(tab, 400, 320, reach: 50) is not none
  expect mark_near(tab, 400, 170, gap: 2) is none and mark_near(tab, 480, 240, gap: 2) is none
}
