import shading { vec2 }
import test_tabs { BrowserTab, becomes_true, css, open_blank_tab, open_tab, wait }

with test_tabs

// The raft starts in the middle of this window, at (400, 250), and is about 110 pixels in radius.
fn open_world() -> BrowserTab {
  tab = open_blank_tab()
  tab.add_gpu()
  tab.resize(800, 500)
  tab.set_frame_rate(15)
  tab.set_gpu_drawing(false)
  tab.visit("/")
  wait(200ms)
  tab
}

// Drawing in software is slow, so it's only turned on for long enough to make a picture.
fn draw(tab: BrowserTab) {
  tab.set_gpu_drawing(true)
  wait(70ms)
  tab.set_gpu_drawing(false)
}

type Paint = water | ant | young | green | other

fn paint_at(tab: BrowserTab, x: Int, y: Int) -> Paint {
  color = tab.color_at(css("canvas"), F64(x), F64(y))
  (r, g, b) = (Int(color.r), Int(color.g), Int(color.b))
  if r > g * 13 / 10 { return :ant }
  if r > 180 and g > 140 and b > 110 { return :young }
  if g > r and g > b * 3 / 2 { return :green }
  if b > r * 13 / 10 { :water } else { :other }
}

// How many of nine points around a place have this paint.
fn count_around(tab: BrowserTab, x: Int, y: Int, paint: Paint, gap: Int = 8) -> Int {
  var count = 0
  for k in 0..9 {
    if paint_at(tab, x + (k % 3 - 1) * gap, y + (k / 3 - 1) * gap) == paint { count += 1 }
  }

  count
}

// Riders, the tower's ants and seeds are all much brighter in red than what's under them.
fn most_red(tab: BrowserTab, x: Int, y: Int) -> Int {
  List.filled_by(20, k => Int(tab.color_at(css("canvas"), F64(x + k * 2), F64(y)).r)).max() else 0
}

// Blades of grass are much brighter than the moss between them.
fn most_green(tab: BrowserTab, x: Int, y: Int) -> Int {
  List.filled_by(9, k => Int(tab.color_at(css("canvas"), F64(x), F64(y + k * 5)).g)).max() else 0
}

fn drag(tab: BrowserTab, from: (Int, Int), to: (Int, Int)) {
  for k in 0..=8 {
    (x, y) = (from.0 + (to.0 - from.0) * k / 8, from.1 + (to.1 - from.1) * k / 8)
    tab.point_at(css("canvas"), F64(x), F64(y))
    if k == 0 { tab.pointer_down() }
    wait(70ms)
  }
}

fn tally(tab: BrowserTab) -> List<Int> {
  tab.texts(css(".tally dd"))
    .map(text => text.replace(",", "").to_int() else panic("it's a number"))
}

test "a browser with no GPU is told so" {
  tab = open_tab("/")
  expect tab.is_visible("This page needs a browser that has WebGPU.")
}

test "pale young lie on a red raft with arms, in water between grassy banks, and every ant is counted" {
  set_time_limit(8m)
  tab = open_world()
  draw(tab)
  expect count_around(tab, 400, 250, :young) >= 5
  expect count_around(tab, 380, 180, :ant) >= 8 and count_around(tab, 330, 250, :ant) >= 8
  expect most_red(tab, 315, 240) > 180
  expect count_around(tab, 490, 143, :ant, gap: 4) >= 7
  expect count_around(tab, 250, 280, :water) >= 8
  expect count_around(tab, 25, 250, :green) >= 6 and most_green(tab, 25, 250) > 140

  expect tab.texts(css(".tally dt")) == ["Hull", "Riding", "Swimming", "Ashore", "In all"]
  [hull, riding, swimming, ashore, all] = tally(tab) else panic("there are five")
  expect 800 < hull < 840
    and riding == 1200 - hull
    and swimming == 0
    and ashore == 0
    and all == 1200
}

test "the leaf shows under the pointer, and opens a channel through the raft" {
  set_time_limit(8m)
  tab = open_world()
  tab.click("Leaf")
  expect tab.is_visible("Draw the leaf across the raft to cut it.")
  drag(tab, (450, 110), (450, 400))
  wait(200ms)
  draw(tab)
  expect count_around(tab, 450, 380, :water, gap: 5) == 0

  tab.pointer_up()
  wait(1500ms)
  draw(tab)
  expect count_around(tab, 450, 250, :water) >= 4 and count_around(tab, 330, 250, :ant) >= 6
  expect tally(tab)[2] > 10 and tally(tab)[4] == 1200
}

test "two fingers on opposite sides of the raft don't cut it" {
  set_time_limit(8m)
  tab = open_world()
  tab.click("Leaf")
  for finger in 1..=2 {
    tab.finger_down(css("canvas"), F64(finger * 420 - 220), 250.0, finger: finger)
    wait(500ms)
  }

  tab.finger_move(css("canvas"), 190.0, 250.0, finger: 1)
  wait(500ms)
  expect tally(tab)[2] == 0
}

// On a slow machine, a good deal can happen between two frames.
test "between two frames, a whole swipe cuts the raft, but lifting the leaf over it doesn't" {
  set_time_limit(8m)
  tab = open_world()
  tab.click("Leaf")
  is_lifted = each(true, false)
  tab.point_at(css("canvas"), 200.0, 250.0)
  tab.pointer_down()
  if is_lifted {
    wait(300ms)
    tab.pointer_up()
  }

  tab.point_at(css("canvas"), 620.0, 250.0)
  if is_lifted { tab.pointer_down() } else { tab.pointer_up() }
  wait(500ms)
  expect if is_lifted { tally(tab)[2] == 0 } else { tally(tab)[2] > 10 }
}

test "a right click is left to the browser, and offers no stem" {
  set_time_limit(8m)
  tab = open_world()
  tab.click("Grass")
  tab.right_click(css("canvas"))
  wait(2s)
  expect tab.is_visible("Adrift, and reaching for a bank.")
}

test "the number keys choose a tool" {
  tab = open_tab("/")
  expect tab.attribute("Stir", "aria-pressed") == "true"
  tab.press("3")
  expect tab.attribute("Leaf", "aria-pressed") == "true"
  expect tab.attribute("Stir", "aria-pressed") == "false"
}

test "2 chooses the grass, Z turns the close-up on and off, and R brings the rain" {
  set_time_limit(8m)
  tab = open_world()
  tab.press("2")
  expect tab.attribute("Grass", "aria-pressed") == "true"
  for shown in ["true", "false"] {
    tab.press("z")
    expect tab.attribute("Close-up", "aria-pressed") == shown
  }

  tab.press("r")
  wait(1s)
  expect tab.is_visible("The rain raises the water.")
}

test "holding Z down changes the close-up once" {
  tab = open_tab("/")
  tab.key_down("z")
  for _ in 0..3 {
    tab.key_repeat("z")
    expect tab.attribute("Close-up", "aria-pressed") == "true"
  }
}

test "the raft can be cut from the keyboard" {
  set_time_limit(8m)
  tab = open_world()
  tab.focus("Leaf")
  tab.press("space")
  for _ in 0..10 { tab.press("up") }
  wait(500ms)
  expect tally(tab)[2] == 0

  tab.key_down("space")
  tab.key_down("down")
  for _ in 0..20 { tab.key_repeat("down") }
  tab.key_up("space")
  wait(1s)
  expect tab.is_visible("The raft has parted, and the pieces paddle back.")
}

test "every tool does its job from the keyboard" {
  set_time_limit(8m)
  tab = open_world()
  choice = each(Tool.all)
  tab.press("{Int(choice) + 1}")
  for _ in 0..3 { tab.press("right") }
  for _ in 0..6 {
    for _ in 0..6 { tab.press("left") }
    tab.key_down("space")
    for _ in 0..6 {
      tab.press("right")
      wait(70ms)
    }

    tab.key_up("space")
  }

  expect becomes_true(5s, () => match choice {
    :stir => tab.is_visible("An arm holds! They climb ashore.")  // It's been swept to the bank.
    :grass => tab.is_visible("They've caught your stem!")
    :leaf => tally(tab)[2] > 10
    :stone => tab.has_text(css(".hint"), "too near the ants")  // A later test drops one.
    :paint => tab.is_visible(css(".your-ant"))
  })
}

test "a ring shows the keyboard's aim, which stays in the window, and lifts when the focus leaves" {
  set_time_limit(8m)
  tab = open_world()
  tab.press("3")
  expect not tab.is_visible(css(".aim"))
  tab.press("tab")
  expect tab.has_text(css(".hint"), "Aim with the arrow keys, and hold Space to press.")
  for _ in 0..20 { tab.press("up") }
  ring = tab.bounding_box(css(".aim"))
  expect (ring.x + ring.width / 2.0, ring.y + ring.height / 2.0) == (400.0, 0.0)

  tab.key_down("space")
  tab.focus("Leaf")
  expect not tab.is_visible(css(".aim"))
  for _ in 0..30 { tab.press("down") }
  wait(500ms)
  expect tally(tab)[2] == 0
}

fn brightness_at(tab: BrowserTab, x: Int, y: Int) -> Int {
  color = tab.color_at(css("canvas"), F64(x), F64(y))
  Int(color.r) + color.g + color.b
}

// How many of the points along the left of the picture's middle row are dry land.
fn land_in_row(tab: BrowserTab) -> Int {
  List.filled_by(20, k => paint_at(tab, 5 + k * 12, 300)).count(paint => paint != :water)
}

// The camera drifts with the raft, so this compares two tabs at the same moment.
test "rain darkens the day, and drowns the bank" {
  set_time_limit(8m)
  (sunny, rainy) = (open_world(), open_world())
  rainy.click("Rain")
  wait(10s)
  draw(sunny)
  draw(rainy)
  expect rainy.is_visible("The rain raises the water.") and rainy.is_disabled("Rain")
  expect sunny.is_visible("Adrift, and reaching for a bank.") and not sunny.is_disabled("Rain")
  expect most_green(rainy, 780, 150) < most_green(sunny, 780, 150) - 15
  expect land_in_row(rainy) <= land_in_row(sunny) - 4
}

// The columns where a row has something thin that's much paler than the water on both sides of it.
fn glints_in_row(tab: BrowserTab, y: Int, from: Int, to: Int) -> List<Int> {
  reds = List.filled_by(to - from, k => Int(tab.color_at(css("canvas"), F64(from + k), F64(y)).r))
  var glints = List<Int>()
  for k in 3..reds.size - 3 {
    if reds[k] > max(reds[k - 3], reds[k + 3]) + 20 { glints.push(from + k) }
  }

  glints
}

// A falling drop is a thin line that leans a little, so it glints in rows that are well apart.
fn drops_across(tab: BrowserTab, y: Int) -> Int {
  [above, middle, below] =
    [y - 6, y, y + 6].map(row => glints_in_row(tab, row, 150, 500)) else panic("there are three")
  middle.count(x => above.has(x + 1) and below.has(x - 1))
}

test "raindrops streak across the picture, but only in the rain" {
  set_time_limit(8m)
  tab = open_world()
  draw(tab)
  expect [30, 60, 90].sum(y => drops_across(tab, y)) == 0

  tab.click("Rain")
  wait(8s)
  draw(tab)
  expect [30, 60, 90].sum(y => drops_across(tab, y)) >= 4
}

test "grains of pollen and leaves of duckweed float on the open water" {
  set_time_limit(8m)
  tab = open_world()
  draw(tab)

  // With nothing afloat, this patch has no glints and no green at all.
  var pollen = 0, duckweed = 0
  for y in 85..135 {
    for x in glints_in_row(tab, y, 257, 363) {
      if paint_at(tab, x, y) == :green { duckweed += 1 } else { pollen += 1 }
    }
  }

  expect pollen >= 6 and duckweed >= 6
}

fn brightest_near(tab: BrowserTab, x: Int, y: Int) -> Int {
  List.filled_by(16, k => brightness_at(tab, x + k * 2, y + k)).max() else 0
}

test "a touch sends out a ring that glints" {
  set_time_limit(8m)
  tab = open_world()
  draw(tab)
  calm = brightest_near(tab, 560, 380)
  tab.point_at(css("canvas"), 560.0, 380.0)
  tab.pointer_down()
  wait(400ms)
  draw(tab)
  expect brightest_near(tab, 560, 380) > calm + 120
}

test "a stem bends down from the bank to where the water is touched" {
  set_time_limit(8m)
  tab = open_world()
  tab.click("Grass")
  tab.point_at(css("canvas"), 600.0, 280.0)
  tab.pointer_down()
  tab.pointer_up()
  wait(1500ms)
  draw(tab)
  expect tab.is_visible("An arm reaches for your stem.")

  // Its ear of seeds lies over open water, and points back toward the right bank.
  expect most_red(tab, 585, 254) > 180 and most_red(tab, 585, 300) < 120
}

test "the ants keep hold of a stem that's held still, by the pointer or by Space" {
  set_time_limit(8m)
  tab = open_world()
  wait(4800ms)
  tab.click("Grass")
  if each(true, false) {
    tab.point_at(css("canvas"), 500.0, 160.0)
    tab.pointer_down()
  } else {
    for _ in 0..4 { tab.press("right") }
    for _ in 0..6 { tab.press("up") }
    tab.key_down("space")
  }

  expect becomes_true(10s, () => tab.is_visible("They've caught your stem!"))
  for _ in 0..75 {
    wait(200ms)
    expect tab.is_visible("They've caught your stem!")
  }

  expect tally(tab)[3] > 300
}

test "a stem that's dragged across the raft leaves a broad raft in the picture" {
  set_time_limit(8m)
  tab = open_world()
  tab.click("Grass")
  wait(2s)
  tab.point_at(css("canvas"), 496.0, 235.0)
  tab.pointer_down()
  wait(1s)
  for k in 1..=15 {
    tab.point_at(css("canvas"), 496.0 - F64(k) * 14.4, 235.0)
    wait(67ms)
  }

  tab.pointer_up()
  wait(2s)
  draw(tab)

  // These nine points span 120 pixels each way, and the young lie under one of them.
  expect count_around(tab, 360, 265, :ant, gap: 60) >= 7
}

test "a raft that's towed toward the meadow stops in the water, while the stem goes on" {
  set_time_limit(8m)
  tab = open_world()
  tab.click("Grass")
  wait(2s)
  tab.point_at(css("canvas"), 480.0, 250.0)
  tab.pointer_down()
  wait(2s)
  expect tab.is_visible("They've caught your stem!")
  for k in 1..=100 {
    tab.point_at(css("canvas"), 480.0 - F64(k) * 4.0, 250.0 + F64(k) * 1.2)
    wait(200ms)
  }

  draw(tab)

  // The waterline is about 175 pixels from the left here, and the stem's ear lies on the meadow.
  expect count_around(tab, 215, 335, :ant, gap: 15) >= 8
  expect count_around(tab, 147, 330, :ant, gap: 15) == 0
  expect count_around(tab, 147, 415, :ant, gap: 15) == 0
}

// The middle of the ants that are in one row of the tower's picture.
fn middle_of_row(tab: BrowserTab, y: Int) -> Int {
  columns = List.filled_by(100, k => 300 + k * 2).filter(x => paint_at(tab, x, y) == :ant)
  columns.sum() / columns.size
}

fn spread(numbers: [Int]) -> Int { (numbers.max() else 0) - (numbers.min() else 0) }

test "the colony crosses a stem and stands in a swaying tower, with its young at the foot" {
  set_time_limit(8m)
  tab = open_world()
  tab.click("Grass")
  tab.point_at(css("canvas"), 480.0, 250.0)
  tab.pointer_down()
  tab.pointer_up()
  wait(3s)
  expect tab.is_visible("They've caught your stem!")
  expect becomes_true(70s, () => tab.is_visible("Ashore, in a trembling tower."))
  wait(10s)
  draw(tab)
  expect tally(tab) == [0, 0, 0, 1200, 1200]

  // It's wide at the foot and narrow higher up, and its shadow falls down to the right.
  expect count_around(tab, 402, 345, :ant, gap: 22) >= 8 and most_red(tab, 365, 325) > 180
  expect count_around(tab, 402, 225, :ant, gap: 4) >= 7 and count_around(tab, 450, 205, :ant) == 0
  expect most_green(tab, 478, 385) < most_green(tab, 560, 250) - 15
  expect count_around(tab, 408, 403, :young, gap: 6) >= 4

  // It leans to and fro about once in seven seconds.
  var tops = List<Int>(), feet = List<Int>()
  for _ in 0..5 {
    wait(1400ms)
    draw(tab)
    tops.push(middle_of_row(tab, 156))
    feet.push(middle_of_row(tab, 356))
  }

  expect spread(tops) >= 12 and spread(feet) <= 5
}

test "the voyage goes on after the GPU has been taken away and given back" {
  set_time_limit(8m)
  tab = open_world()
  tab.click("Rain")
  wait(1s)
  tab.lose_gpu(missing_for: 1s)
  wait(4s)
  draw(tab)
  expect tab.is_visible("The rain raises the water.") and count_around(tab, 345, 240, :ant) >= 7
}

test "a close-up makes the raft fill more of the window, and the toolbar fits a phone" {
  set_time_limit(8m)
  tab = open_world()
  tab.click("Close-up")
  wait(1s)
  draw(tab)
  expect count_around(tab, 250, 260, :ant) >= 7

  tab.resize(360, 700)
  toolbar = tab.bounding_box(css(".tools"))
  expect toolbar.x >= 0.0 and toolbar.x + toolbar.width <= 360.0
}

// How many of nine points around a place are bare stone, which is gray or has lichen on it.
fn stone_around(tab: BrowserTab, x: Int, y: Int, gap: Int = 8) -> Int {
  List
    .filled_by(9, k => {
      color = tab.color_at(css("canvas"), F64(x + (k % 3 - 1) * gap), F64(y + (k / 3 - 1) * gap))
      color.r > 70 and (color.r - color.g).abs() < 18 and -30 < color.r - color.b < 55
    })
    .count(is_gray => is_gray)
}

test "a stone has a wet rim, a shadow and a wake, and shows dimly once the flood covers it" {
  set_time_limit(8m)
  tab = open_world()
  wait(19s)
  draw(tab)
  expect stone_around(tab, 222, 303) >= 8
  expect brightness_at(tab, 244, 318) < brightness_at(tab, 232, 312) - 100
  expect brightness_at(tab, 252, 322) < brightness_at(tab, 300, 380) - 30
  expect most_red(tab, 215, 350) > 90 and most_red(tab, 240, 265) < 60

  tab.click("Rain")
  wait(9s)
  draw(tab)
  expect count_around(tab, 126, 162, :water) == 9
  expect 20 < brightness_at(tab, 124, 160) - brightness_at(tab, 175, 200) < 120
}

test "scouts stand on a stone, and are counted ashore until the raft lets go" {
  set_time_limit(8m)
  tab = open_world()
  expect becomes_true(40s, () => tab.is_visible("Only a stone. They look further."))
  wait(3s)
  draw(tab)
  expect 5 <= tally(tab)[3] <= 30 and tally(tab)[4] == 1200
  gaps = [6, 11, 16, 20]
  expect gaps.sum(gap => stone_around(tab, 148, 192, gap: gap)) >= 10
  expect gaps.sum(gap => count_around(tab, 148, 192, :ant, gap: gap)) >= 5

  expect becomes_true(9s, () => tab.is_visible("Adrift, and reaching for a bank."))
  expect tally(tab)[3] == 0
}

fn press_at(tab: BrowserTab, x: Int, y: Int) {
  tab.point_at(css("canvas"), F64(x), F64(y))
  tab.pointer_down()
  tab.pointer_up()
  wait(400ms)
}

test "a press with Stone on the raft, the meadow or a stone drops nothing, and the hint says why" {
  set_time_limit(8m)
  tab = open_world()
  tab.click("Stone")
  wait(13s)
  expect tab.count(css(".hint.faded")) == 1
  for (x, y, why) in [(400, 250, "the ants"), (30, 250, "the bank"), (275, 395, "another stone")] {
    press_at(tab, x, y)
    expect tab.has_text(css(".hint"), "too near {why}") and tab.count(css(".hint.faded")) == 0
  }

  draw(tab)
  expect stone_around(tab, 400, 200) == 0 and stone_around(tab, 20, 235) <= 1
  tab.press("1")
  expect tab.is_visible("Drag through the water to stir the current.")
}

test "four stones drop, one by the keyboard, the first sinks, and the raft goes round the rest" {
  set_time_limit(8m)
  tab = open_world()
  tab.press("4")
  for (x, y) in [(274, 366), (571, 297), (295, 90)] { press_at(tab, x, y) }
  draw(tab)
  expect [(274, 344), (570, 284), (295, 84)].all(((x, y)) => stone_around(tab, x, y) >= 5)
  expect brightness_at(tab, 252, 84) > 480  // The newest is still splashing.

  for _ in 0..5 { tab.press("right") }
  for _ in 0..11 { tab.press("down") }
  tab.press("space")
  wait(2s)
  draw(tab)
  expect [(562, 250), (286, 50), (512, 378)].all(((x, y)) => stone_around(tab, x, y) >= 5)
  expect count_around(tab, 266, 315, :water) >= 8

  wait(12s)
  draw(tab)
  expect count_around(tab, 512, 300, :ant, gap: 18) == 0 and stone_around(tab, 512, 300) >= 5
  expect count_around(tab, 455, 285, :ant) >= 7 and count_around(tab, 505, 250, :ant, gap: 4) >= 7
}

test "in a window 380 pixels wide, every button is whole and in view" {
  tab = open_tab("/")
  tab.resize(380, 700)
  buttons = tab.bounding_boxes(css(".tools button"))
  expect buttons.size == 7 and not tab.overflows_horizontally(css(".tools"))
  for k, button in buttons {
    expect button.x >= 0.0
      and button.x + button.width <= 380.0
      and button.y + button.height <= 700.0
    expect button.width >= 44.0 and (k == 0 or not button.overlaps(buttons[k - 1]))
  }

  for label in ["Stir", "Grass", "Leaf", "Stone", "Paint", "Rain"] {
    expect not tab.overflows_horizontally(label)
  }
}

// Lets the raft catch a stem, and flicks it toward the top right once a few dozen have crossed.
fn flick_stem(tab: BrowserTab) {
  tab.resize(1000, 625)
  tab.click("Grass")
  tab.point_at(css("canvas"), 560.0, 312.0)
  tab.pointer_down()
  expect becomes_true(20s, () => tally(tab)[3] >= 150)  // The rest of these are on the stem.
  for k in 1..=4 {
    tab.point_at(css("canvas"), 560.0 + F64(k) * 100.0, 312.0 - F64(k) * 72.0)
    wait(67ms)
  }

  wait(1s)
  tab.pointer_up()
}

test "after a flick of the stem, the small tower is in view, and no panel covers any of it" {
  set_time_limit(8m)
  tab = open_world()
  flick_stem(tab)
  wait(5s)
  draw(tab)
  expect count_around(tab, 697, 230, :ant, gap: 12) >= 8

  // The ear of seeds at its top is well below the panels, and its young are well above the rest.
  expect most_red(tab, 672, 112) > 190 and count_around(tab, 692, 70, :ant) == 0
  for panel in ["hgroup", ".tally"] {
    box = tab.bounding_box(css(panel))
    expect box.y + box.height < 90.0
  }

  expect count_around(tab, 705, 312, :young) >= 3 and tab.bounding_box(css(".hint")).y > 400.0
}

// The pixels of bright blue that are within `reach` of a place, looking at one in every `gap`.
fn blue_around(tab: BrowserTab, x: Int, y: Int, reach: Int, gap: Int = 1) -> List<(Int, Int)> {
  var found = List<(Int, Int)>()
  for column in x - reach..x + reach by gap {
    for row in y - reach..y + reach by gap {
      color = tab.color_at(css("canvas"), F64(column), F64(row))
      if color.b > 200 and Int(color.b) - color.r > 40 { found.push((column, row)) }
    }
  }

  found
}

// `width` is the ring's, in pixels.
data Mark { x: Int, y: Int, width: Int, has_spot: Bool }

// Reads the ring that's near a place, which has to be round, and clear inside but for the spot.
fn mark_near(tab: BrowserTab, x: Int, y: Int, reach: Int = 36, gap: Int = 1) -> Mark? {
  blue = blue_around(tab, x, y, reach, gap: gap)
  (columns, rows) = (blue.map(pixel => pixel.0), blue.map(pixel => pixel.1))
  (left, top, width) = (try columns.min(), try rows.min(), spread(columns))
  (middle_x, middle_y) = (left + width / 2, top + width / 2)
  distances = blue.map(
    ((column, row)) => vec2(F32(column - middle_x), F32(row - middle_y)).length() / F32(width)
  )
  expect (spread(rows) - width).abs() <= 2 * gap and not distances.any(share => 0.3 < share < 0.35)
  Mark { x: middle_x, y: middle_y, width, has_spot: distances.count(share => share < 0.3) >= 5 }
}

fn your_ant(tab: BrowserTab) -> List<Text> { tab.texts(css(".your-ant")) }

// Five seconds into the voyage, with Paint chosen.
fn open_to_paint() -> BrowserTab {
  tab = open_world()
  wait(4800ms)
  tab.press("5")
  tab
}

// Along a row of the picture, the first pixel from `x` on that's on a bright rider.
fn rider_in_row(tab: BrowserTab, x: Int, y: Int) -> Int {
  List
      .filled_by(40, k => x + k)
      .first_where(
        column => paint_at(tab, column, y) == :ant
          and tab.color_at(css("canvas"), F64(column), F64(y)).r > 200
      )
    else panic("there's a rider")
}

test "a painted rider has a spot and a ring, and a line under the headline says that it's riding" {
  set_time_limit(8m)
  tab = open_to_paint()
  draw(tab)
  expect your_ant(tab).is_empty() and mark_near(tab, 340, 240) is none

  x = rider_in_row(tab, 330, 240)
  press_at(tab, x, 240)
  draw(tab)
  expect mark_near(tab, x, 240) is some(mark) and mark.has_spot and 24 <= mark.width <= 30
  expect your_ant(tab) == ["Your ant is riding."] and tally(tab)[..4].sum() == 1200
  expect tab.bounding_box(css(".your-ant")).y > tab.bounding_boxes(css("hgroup p"))[0].y
}

test "a dark ant that's painted between the young and the edge is soon riding" {
  set_time_limit(8m)
  tab = open_to_paint()
  draw(tab)
  x = List
      .filled_by(40, k => 390 + k)
      .first_where(
        column => [-3, 0, 3].all(
          k => brightness_at(tab, column + k, 320) < 170
            and brightness_at(tab, column, 320 + k) < 170
        )
      )
    else panic("some of the hull shows")
  tab.point_at(css("canvas"), F64(x), 320.0)
  tab.pointer_down()
  expect becomes_true(2s, () => your_ant(tab) == ["Your ant is riding."])
}

test "the keyboard moves the paint to a second ant, and a drag leaves it on a third" {
  set_time_limit(8m)
  tab = open_to_paint()
  press_at(tab, 340, 240)
  for _ in 0..3 { tab.press("right") }
  tab.press("space")
  wait(300ms)
  draw(tab)
  expect mark_near(tab, 472, 250) is not none
    and mark_near(tab, 340, 240, reach: 60, gap: 2) is none

  drag(tab, (400, 320), (400, 170))
  draw(tab)
  expect mark_near(tab, 400, 320, reach: 50) is not none
  expect mark_near(tab, 400, 170, gap: 2) is none and mark_near(tab, 480, 240, gap: 2) is none
}

test "in the tower, the painted ant is ashore, and its ring shows" {
  set_time_limit(8m)
  tab = open_to_paint()
  press_at(tab, 340, 240)
  tab.click("Grass")
  press_at(tab, 480, 250)
  expect becomes_true(70s, () => tab.is_visible("Ashore, in a trembling tower."))
  wait(10s)
  draw(tab)
  expect your_ant(tab) == ["Your ant is ashore."]

  // It's low in the tower, where other ants cover it.
  expect mark_near(tab, 401, 320) is some(mark) and not mark.has_spot and 20 <= mark.width <= 28
}

test "in a window 380 pixels wide, the line about the painted ant is whole and in view" {
  set_time_limit(8m)
  tab = open_to_paint()
  tab.resize(380, 700)
  wait(200ms)
  press_at(tab, 130, 330)
  expect your_ant(tab) == ["Your ant is riding."]
    and not tab.overflows_horizontally(css(".your-ant"))
  line = tab.bounding_box(css(".your-ant"))
  expect not line.overlaps(tab.bounding_box(css(".tally")))
  for box in tab.bounding_boxes(css(".tools button")) + [line] {
    expect box.x >= 0.0
      and box.x + box.width <= 380.0
      and box.y >= 0.0
      and box.y + box.height <= 700.0
  }
}

test "a close-up keeps the painted ant in the clear, until a press on open water takes the paint off" {
  set_time_limit(30m)
  tab = open_to_paint()
  press_at(tab, 340, 240)
  tab.press("z")
  wait(3s)

  // Between them, the panels leave the rows from 100 to 400 clear.
  for k in 0..4 {
    if k > 0 { wait(10s) }
    draw(tab)
    expect mark_near(tab, 400, 260, reach: 90, gap: 2) is some(mark) and mark.width > 50
  }

  // The young are in the middle of the colony, which is now above the ant and to its left.
  expect count_around(tab, 445, 215, :young, gap: 16) <= 2
  press_at(tab, 720, 330)
  draw(tab)
  expect your_ant(tab).is_empty() and mark_near(tab, 400, 260, reach: 90, gap: 2) is none
  wait(4s)
  draw(tab)
  expect count_around(tab, 445, 215, :young, gap: 16) >= 5
}

// The rows between the panels.
fn clear_rows(tab: BrowserTab) -> (Int, Int) {
  bottoms = tab.bounding_boxes(css("hgroup, .tally")).map(box => box.y + box.height)
  (
    (bottoms.max() else 0.0).ceil().to_int_clamped(),
    tab.bounding_boxes(css(".hint:not(.faded), .tools"))[0].y.to_int_clamped(),
  )
}

fn is_seed(tab: BrowserTab, x: Int, y: Int) -> Bool {
  color = tab.color_at(css("canvas"), F64(x), F64(y))
  color.r > 170 and 10 < Int(color.r) - color.g < 45 and color.b < color.g - 35
}

// From the top panels down, the middle of the window has to show grass, and then the seeds, the
// tower and the young, and then no more of those before the bottom panels.
fn expect_tower_between_panels(tab: BrowserTab, middle: Int) {
  draw(tab)
  (top, bottom) = clear_rows(tab)
  columns = List.filled_by(16, k => middle - 8 + k)
  rows = List.filled_by(bottom - top, k => top + k)
  seeds = rows.filter(y => columns.any(x => is_seed(tab, x, y)))
  ants = rows.filter(y => columns.any(x => paint_at(tab, x, y) == :ant))
  expect seeds.first() is some(tip) and ants.first() is some(peak) and top + 1 < tip < peak - 3
  expect ants.size > (bottom - top) / 2 and (ants.last() else bottom) < bottom - 3
}

fn expect_panels_are_whole(tab: BrowserTab, width: Int, height: Int) {
  words = css("h1, hgroup p, .tally dt, .tally dd, .hint, .tools button")
  boxes = tab.bounding_boxes(words)
  expect boxes.size == 21
  for k, box in boxes {
    expect box.x >= 0.0 and box.x + box.width <= F64(width) and box.width > 0.0
    expect box.y >= 0.0 and box.y + box.height <= F64(height)
    expect boxes[..k].all(other => not other.overlaps(box))
  }

  for panel in ["hgroup", ".tally", ".hint", ".tools"] {
    expect not tab.overflows_horizontally(css(panel))
  }
}

test "in a short window, no panel covers the tower or the seeds on its stalk" {
  set_time_limit(8m)
  (width, height) = each((640, 280), (568, 320))
  tab = open_to_paint()
  press_at(tab, 340, 240)
  tab.click("Grass")
  press_at(tab, 480, 250)
  tab.resize(width, height)
  expect becomes_true(70s, () => tab.is_visible("Ashore, in a trembling tower."))
  wait(10s)
  expect_tower_between_panels(tab, width / 2)

  tab.click("Leaf")
  wait(5s)
  expect tab.count(css(".hint.faded")) == 0 and your_ant(tab) == ["Your ant is ashore."]
  expect_tower_between_panels(tab, width / 2)
  expect_panels_are_whole(tab, width, height)
}

// The sizes include both sides of each place where the style sheet changes the layout.
test "down to 640 by 280 and 568 by 320, the panels are whole and leave the tower a third of the window" {
  set_time_limit(8m)
  tab = open_to_paint()
  press_at(tab, 340, 240)
  tab.press("left")  // This makes the longest hint.
  for width in [568, 600, 640, 704, 705, 740, 1000] {
    for height in [280, 320, 360, 416, 417, 500] {
      if width < 640 and height < 320 { continue }
      tab.resize(width, height)
      (top, bottom) = clear_rows(tab)
      expect bottom - top > height / 3 and tab.count(css(".hint.faded")) == 0
      expect_panels_are_whole(tab, width, height)
    }
  }
}
