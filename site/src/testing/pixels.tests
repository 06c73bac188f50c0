// How tests read the picture. Places are in pixels, from the window's top left.
import shading { vec2 }
import test_tabs { BrowserTab, css }

// ## Colors

// What a pixel shows, going by its color.
pub type Sight = water | ant | young | green | other

pub fn sight_at(tab: BrowserTab, x: Int, y: Int) -> Sight {
  color = tab.color_at(css("canvas"), F64(x), F64(y))
  (r, g, b) = (Int(color.r), Int(color.g), Int(color.b))
  if r > g * 13 / 10 { return :ant }
  if r > 180 and g > 140 and b > 110 { return :young }
  if g > r and g > b * 3 / 2 { return :green }
  if b > r * 13 / 10 { :water } else { :other }
}

// How many of nine points around a place show this.
pub fn count_around(tab: BrowserTab, x: Int, y: Int, sight: Sight, gap: Int = 8) -> Int {
  var count = 0
  for k in 0..9 {
    if sight_at(tab, x + (k % 3 - 1) * gap, y + (k / 3 - 1) * gap) == sight { count += 1 }
  }

  count
}

// How many of nine points around a place are bare stone, which is gray or has lichen on it.
pub fn stone_around(tab: BrowserTab, x: Int, y: Int, gap: Int = 8) -> Int {
  List
    .filled_by(9, k => {
      color = tab.color_at(css("canvas"), F64(x + (k % 3 - 1) * gap), F64(y + (k / 3 - 1) * gap))
      color.r > 70 and (color.r - color.g).abs() < 18 and -30 < color.r - color.b < 55
    })
    .count(is_gray => is_gray)
}

pub fn is_seed(tab: BrowserTab, x: Int, y: Int) -> Bool {
  color = tab.color_at(css("canvas"), F64(x), F64(y))
  color.r > 170 and 10 < Int(color.r) - color.g < 45 and color.b < color.g - 35
}

// Riders, the tower's ants and seeds are all much brighter in red than what's under them.
pub fn most_red(tab: BrowserTab, x: Int, y: Int) -> Int {
  List.filled_by(20, k => Int(tab.color_at(css("canvas"), F64(x + k * 2), F64(y)).r)).max() else 0
}

// Blades of grass are much brighter than the moss between them.
pub fn most_green(tab: BrowserTab, x: Int, y: Int) -> Int {
  List.filled_by(9, k => Int(tab.color_at(css("canvas"), F64(x), F64(y + k * 5)).g)).max() else 0
}

pub fn brightness_at(tab: BrowserTab, x: Int, y: Int) -> Int {
  color = tab.color_at(css("canvas"), F64(x), F64(y))
  Int(color.r) + color.g + color.b
}

pub fn brightest_near(tab: BrowserTab, x: Int, y: Int) -> Int {
  List.filled_by(16, k => brightness_at(tab, x + k * 2, y + k)).max() else 0
}

// ## Rows

// How many of the points along the left of the picture's middle row are dry land.
pub fn land_in_row(tab: BrowserTab) -> Int {
  List.filled_by(20, k => sight_at(tab, 5 + k * 12, 300)).count(sight => sight != :water)
}

// The columns where a row has something thin that's much paler than the water on both sides of it.
pub fn glints_in_row(tab: BrowserTab, y: Int, from: Int, to: Int) -> List<Int> {
  reds = List.filled_by(to - from, k => Int(tab.color_at(css("canvas"), F64(from + k), F64(y)).r))
  var glints = List<Int>()
  for k in 3..reds.size - 3 {
    if reds[k] > max(reds[k - 3], reds[k + 3]) + 20 { glints.push(from + k) }
  }

  glints
}

// A falling drop is a thin line that leans a little, so it glints in rows that are well apart.
pub fn drops_across(tab: BrowserTab, y: Int) -> Int {
  [above, middle, below] =
    [y - 6, y, y + 6].map(row => glints_in_row(tab, row, 150, 500)) else panic("there are three")
  middle.count(x => above.has(x + 1) and below.has(x - 1))
}

// Along a row of the picture, the first pixel from `x` on that's on a bright rider.
pub fn rider_in_row(tab: BrowserTab, x: Int, y: Int) -> Int {
  List
      .filled_by(40, k => x + k)
      .first_where(
        column => sight_at(tab, column, y) == :ant
          and tab.color_at(css("canvas"), F64(column), F64(y)).r > 200
      )
    else panic("there's a rider")
}

// The middle of the ants that are in one row of the tower's picture.
pub fn middle_of_row(tab: BrowserTab, y: Int) -> Int {
  columns = List.filled_by(100, k => 300 + k * 2).filter(x => sight_at(tab, x, y) == :ant)
  columns.sum() / columns.size
}

pub fn spread(numbers: [Int]) -> Int { (numbers.max() else 0) - (numbers.min() else 0) }

// ## The painted ant's ring

// The pixels of bright blue that are within `reach` of a place, looking at one in every `gap`.
fn blue_around(tab: BrowserTab, x: Int, y: Int, reach: Int, gap: Int = 1) -> List<(Int, Int)> {
  var found = List<(Int, Int)>()
  for column in x - reach..x + reach by gap {
    for row in y - reach..y + reach by gap {
      color = tab.color_at(css("canvas"), F64(column), F64(row))
      if color.b > 200 and Int(color.b) - color.r > 40 { found.push((column, row)) }
    }
  }

  found
}

// `width` is the ring's, in pixels.
pub data Mark { x: Int, y: Int, width: Int, has_spot: Bool }

// Reads the ring that's near a place, which has to be round, and clear inside but for the spot.
pub fn mark_near(tab: BrowserTab, x: Int, y: Int, reach: Int = 36, gap: Int = 1) -> Mark? {
  blue = blue_around(tab, x, y, reach, gap: gap)
  (columns, rows) = (blue.map(pixel => pixel.0), blue.map(pixel => pixel.1))
  (left, top, width) = (try columns.min(), try rows.min(), spread(columns))
  (middle_x, middle_y) = (left + width / 2, top + width / 2)
  distances = blue.map(
    ((column, row)) => vec2(F32(column - middle_x), F32(row - middle_y)).length() / F32(width)
  )
  expect (spread(rows) - width).abs() <= 2 * gap and not distances.any(share => 0.3 < share < 0.35)
  Mark { x: middle_x, y: middle_y, width, has_spot: distances.count(share => share < 0.3) >= 5 }
}
