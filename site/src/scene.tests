// What the picture shows.
import test_tabs { becomes_true, css, wait }
import ./testing/pixels {
  brightest_near, brightness_at, count_around, drops_across, glints_in_row, land_in_row, mark_near,
  middle_of_row, most_green, most_red, rider_in_row, sight_at, spread, stone_around,
}
import ./testing/tabs { drag, open_to_paint, open_world, press_at, take_picture, tally, your_ant }

with test_tabs

// ## The raft, the water and the weather

test "pale young lie on a red raft with arms, in water between grassy banks, and every ant is counted" {
  set_time_limit(8m)
  tab = open_world()
  take_picture(tab)
  expect count_around(tab, 400, 250, :young) >= 5
  expect count_around(tab, 380, 180, :ant) >= 8 and count_around(tab, 330, 250, :ant) >= 8
  expect most_red(tab, 315, 240) > 180
  expect count_around(tab, 490, 143, :ant, gap: 4) >= 7
  expect count_around(tab, 250, 280, :water) >= 8
  expect count_around(tab, 25, 250, :green) >= 6 and most_green(tab, 25, 250) > 140

  expect tab.texts(css(".tally dt")) == ["Hull", "Riding", "Swimming", "Ashore", "In all"]
  [hull, riding, swimming, ashore, all] = tally(tab) else panic("there are five")
  expect 800 < hull < 840
    and riding == 1200 - hull
    and swimming == 0
    and ashore == 0
    and all == 1200
}

test "a close-up makes the raft fill more of the window, and the toolbar fits a phone" {
  set_time_limit(8m)
  tab = open_world()
  tab.click("Close-up")
  wait(1s)
  take_picture(tab)
  expect count_around(tab, 250, 260, :ant) >= 7

  tab.resize(360, 700)
  toolbar = tab.bounding_box(css(".tools"))
  expect toolbar.x >= 0.0 and toolbar.x + toolbar.width <= 360.0
}

test "the leaf shows under the pointer, and opens a channel through the raft" {
  set_time_limit(8m)
  tab = open_world()
  tab.click("Leaf")
  expect tab.is_visible("Draw the leaf across the raft to cut it.")
  drag(tab, (450, 110), (450, 400))
  wait(200ms)
  take_picture(tab)
  expect count_around(tab, 450, 380, :water, gap: 5) == 0

  tab.pointer_up()
  wait(1500ms)
  take_picture(tab)
  expect count_around(tab, 450, 250, :water) >= 4 and count_around(tab, 330, 250, :ant) >= 6
  expect tally(tab)[2] > 10 and tally(tab)[4] == 1200
}

test "grains of pollen and leaves of duckweed float on the open water" {
  set_time_limit(8m)
  tab = open_world()
  take_picture(tab)

  // With nothing afloat, this patch has no glints and no green at all.
  var pollen = 0, duckweed = 0
  for y in 85..135 {
    for x in glints_in_row(tab, y, 257, 363) {
      if sight_at(tab, x, y) == :green { duckweed += 1 } else { pollen += 1 }
    }
  }

  expect pollen >= 6 and duckweed >= 6
}

test "a touch sends out a ring that glints" {
  set_time_limit(8m)
  tab = open_world()
  take_picture(tab)
  calm = brightest_near(tab, 560, 380)
  tab.point_at(css("canvas"), 560.0, 380.0)
  tab.pointer_down()
  wait(400ms)
  take_picture(tab)
  expect brightest_near(tab, 560, 380) > calm + 120
}

// The camera drifts with the raft, so this compares two tabs at the same moment.
test "rain darkens the day, and drowns the bank" {
  set_time_limit(8m)
  (sunny, rainy) = (open_world(), open_world())
  rainy.click("Rain")
  wait(10s)
  take_picture(sunny)
  take_picture(rainy)
  expect rainy.is_visible("The rain raises the water.") and rainy.is_disabled("Rain")
  expect sunny.is_visible("Adrift, and reaching for a bank.") and not sunny.is_disabled("Rain")
  expect most_green(rainy, 780, 150) < most_green(sunny, 780, 150) - 15
  expect land_in_row(rainy) <= land_in_row(sunny) - 4
}

test "raindrops streak across the picture, but only in the rain" {
  set_time_limit(8m)
  tab = open_world()
  take_picture(tab)
  expect [30, 60, 90].sum(y => drops_across(tab, y)) == 0

  tab.click("Rain")
  wait(8s)
  take_picture(tab)
  expect [30, 60, 90].sum(y => drops_across(tab, y)) >= 4
}

// ## Stems and the tower

test "a stem bends down from the bank to where the water is touched" {
  set_time_limit(8m)
  tab = open_world()
  tab.click("Grass")
  tab.point_at(css("canvas"), 600.0, 280.0)
  tab.pointer_down()
  tab.pointer_up()
  wait(1500ms)
  take_picture(tab)
  expect tab.is_visible("An arm reaches for your stem.")

  // Its ear of seeds lies over open water, and points back toward the right bank.
  expect most_red(tab, 585, 254) > 180 and most_red(tab, 585, 300) < 120
}

test "a stem that's dragged across the raft leaves a broad raft in the picture" {
  set_time_limit(8m)
  tab = open_world()
  tab.click("Grass")
  wait(2s)
  tab.point_at(css("canvas"), 496.0, 235.0)
  tab.pointer_down()
  wait(1s)
  for k in 1..=15 {
    tab.point_at(css("canvas"), 496.0 - F64(k) * 14.4, 235.0)
    wait(67ms)
  }

  tab.pointer_up()
  wait(2s)
  take_picture(tab)

  // These nine points span 120 pixels each way, and the young lie under one of them.
  expect count_around(tab, 360, 265, :ant, gap: 60) >= 7
}

test "a raft that's towed toward the meadow stops in the water, while the stem goes on" {
  set_time_limit(8m)
  tab = open_world()
  tab.click("Grass")
  wait(2s)
  tab.point_at(css("canvas"), 480.0, 250.0)
  tab.pointer_down()
  wait(2s)
  expect tab.is_visible("They've caught your stem!")
  for k in 1..=100 {
    tab.point_at(css("canvas"), 480.0 - F64(k) * 4.0, 250.0 + F64(k) * 1.2)
    wait(200ms)
  }

  take_picture(tab)

  // The waterline is about 175 pixels from the left here, and the stem's ear lies on the meadow.
  expect count_around(tab, 215, 335, :ant, gap: 15) >= 8
  expect count_around(tab, 147, 330, :ant, gap: 15) == 0
  expect count_around(tab, 147, 415, :ant, gap: 15) == 0
}

test "the colony crosses a stem and stands in a swaying tower, with its young at the foot" {
  set_time_limit(8m)
  tab = open_world()
  tab.click("Grass")
  tab.point_at(css("canvas"), 480.0, 250.0)
  tab.pointer_down()
  tab.pointer_up()
  wait(3s)
  expect tab.is_visible("They've caught your stem!")
  expect becomes_true(70s, () => tab.is_visible("Ashore, in a trembling tower."))
  wait(10s)
  take_picture(tab)
  expect tally(tab) == [0, 0, 0, 1200, 1200]

  // It's wide at the foot and narrow higher up, and its shadow falls down to the right.
  expect count_around(tab, 402, 345, :ant, gap: 22) >= 8 and most_red(tab, 365, 325) > 180
  expect count_around(tab, 402, 225, :ant, gap: 4) >= 7 and count_around(tab, 450, 205, :ant) == 0
  expect most_green(tab, 478, 385) < most_green(tab, 560, 250) - 15
  expect count_around(tab, 408, 403, :young, gap: 6) >= 4

  // It leans to and fro about once in seven seconds.
  var tops = List<Int>(), feet = List<Int>()
  for _ in 0..5 {
    wait(1400ms)
    take_picture(tab)
    tops.push(middle_of_row(tab, 156))
    feet.push(middle_of_row(tab, 356))
  }

  expect spread(tops) >= 12 and spread(feet) <= 5
}

// ## Stones

test "a stone has a wet rim, a shadow and a wake, and shows dimly once the flood covers it" {
  set_time_limit(8m)
  tab = open_world()
  wait(19s)
  take_picture(tab)
  expect stone_around(tab, 222, 303) >= 8
  expect brightness_at(tab, 244, 318) < brightness_at(tab, 232, 312) - 100
  expect brightness_at(tab, 252, 322) < brightness_at(tab, 300, 380) - 30
  expect most_red(tab, 215, 350) > 90 and most_red(tab, 240, 265) < 60

  tab.click("Rain")
  wait(9s)
  take_picture(tab)
  expect count_around(tab, 126, 162, :water) == 9
  expect 20 < brightness_at(tab, 124, 160) - brightness_at(tab, 175, 200) < 120
}

test "scouts stand on a stone, and are counted ashore until the raft lets go" {
  set_time_limit(8m)
  tab = open_world()
  expect becomes_true(40s, () => tab.is_visible("Only a stone. They look further."))
  wait(3s)
  take_picture(tab)
  expect 5 <= tally(tab)[3] <= 30 and tally(tab)[4] == 1200
  gaps = [6, 11, 16, 20]
  expect gaps.sum(gap => stone_around(tab, 148, 192, gap: gap)) >= 10
  expect gaps.sum(gap => count_around(tab, 148, 192, :ant, gap: gap)) >= 5

  expect becomes_true(9s, () => tab.is_visible("Adrift, and reaching for a bank."))
  expect tally(tab)[3] == 0
}

test "four stones drop, one by the keyboard, the first sinks, and the raft goes round the rest" {
  set_time_limit(8m)
  tab = open_world()
  tab.press("4")
  for (x, y) in [(274, 366), (571, 297), (295, 90)] { press_at(tab, x, y) }
  take_picture(tab)
  expect [(274, 344), (570, 284), (295, 84)].all(((x, y)) => stone_around(tab, x, y) >= 5)
  expect brightness_at(tab, 252, 84) > 480  // The newest is still splashing.

  for _ in 0..5 { tab.press("right") }
  for _ in 0..11 { tab.press("down") }
  tab.press("space")
  wait(2s)
  take_picture(tab)
  expect [(562, 250), (286, 50), (512, 378)].all(((x, y)) => stone_around(tab, x, y) >= 5)
  expect count_around(tab, 266, 315, :water) >= 8

  wait(12s)
  take_picture(tab)
  expect count_around(tab, 512, 300, :ant, gap: 18) == 0 and stone_around(tab, 512, 300) >= 5
  expect count_around(tab, 455, 285, :ant) >= 7 and count_around(tab, 505, 250, :ant, gap: 4) >= 7
}

// ## The painted ant

test "a painted rider has a spot and a ring, and a line under the headline says that it's riding" {
  set_time_limit(8m)
  tab = open_to_paint()
  take_picture(tab)
  expect your_ant(tab).is_empty() and mark_near(tab, 340, 240) is none

  x = rider_in_row(tab, 330, 240)
  press_at(tab, x, 240)
  take_picture(tab)
  expect mark_near(tab, x, 240) is some(mark) and mark.has_spot and 24 <= mark.width <= 30
  expect your_ant(tab) == ["Your ant is riding."] and tally(tab)[..4].sum() == 1200
  expect tab.bounding_box(css(".your-ant")).y > tab.bounding_boxes(css("hgroup p"))[0].y
}

test "in the tower, the painted ant is ashore, and its ring shows" {
  set_time_limit(8m)
  tab = open_to_paint()
  press_at(tab, 340, 240)
  tab.click("Grass")
  press_at(tab, 480, 250)
  expect becomes_true(70s, () => tab.is_visible("Ashore, in a trembling tower."))
  wait(10s)
  take_picture(tab)
  expect your_ant(tab) == ["Your ant is ashore."]

  // It's low in the tower, where other ants cover it.
  expect mark_near(tab, 401, 320) is some(mark) and not mark.has_spot and 20 <= mark.width <= 28
}

test "a close-up keeps the painted ant in the clear, until a press on open water takes the paint off" {
  set_time_limit(30m)
  tab = open_to_paint()
  press_at(tab, 340, 240)
  tab.press("z")
  wait(3s)

  // Between them, the panels leave the rows from 100 to 400 clear.
  for k in 0..4 {
    if k > 0 { wait(10s) }
    take_picture(tab)
    expect mark_near(tab, 400, 260, reach: 90, gap: 2) is some(mark) and mark.width > 50
  }

  // The young are in the middle of the colony, which is now above the ant and to its left.
  expect count_around(tab, 445, 215, :young, gap: 16) <= 2
  press_at(tab, 720, 330)
  take_picture(tab)
  expect your_ant(tab).is_empty() and mark_near(tab, 400, 260, reach: 90, gap: 2) is none
  wait(4s)
  take_picture(tab)
  expect count_around(tab, 445, 215, :young, gap: 16) >= 5
}
