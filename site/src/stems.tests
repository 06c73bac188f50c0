// A stem's whole story, from the press that offers it until it has gone. What a close-up does to a
// held one is in camera.tests.
import math { tau }
import random
import shading { vec2 }
import ./camera { Panels }
import ./grips { ant_count }
import ./islets { Islets }
import ./testing/splits { any_split, begin_landing, stir_away }
import ./testing/survey {
  center_of, cover, hull_ant_near, is_caught, is_in_one_tower, is_on_stem, middle_ant, rider_near,
  uv_in_window, uv_of,
}
import ./testing/voyage { Voyage }
import ./tower { Tower }
import ./world { World }

// ## Where it grows

test "wherever it's offered, and however high the flood, a stem grows from dry ground" (
  x: i8,
  y: i8,
  tower_angle: u8?,
  is_inner: Bool,
  flood: u8,
) {
  foot = tower_angle.map(turn => {
    angle = F32(turn) / 256 * tau
    Tower.near(
      river.midstream(angle) + direction(angle) * (if is_inner { -20 } else { 20 }),
      0,
    ).foot
  })

  var stems = Stems()
  stems.offer(vec2(F32(x), F32(y)) * 2.5, foot, F32(flood) / 4)
  root = stems.all[0].root
  expect river.height(root) > F32(flood) / 4 + 2
  if flood >= 20 { return }

  // It leads to the tower, or else starts one that isn't far inland.
  expect if foot is some(at) { (root - at).length() < 34 } else { river.height(root) < 60 }
}

// Taps Grass on the outer meadow, where the ground has this height, and returns the place.
fn tap_meadow(edit voyage: Voyage, angle: F32, height: F32) -> Vec2 {
  var place = river.midstream(angle)
  while river.height(place) < height { place += direction(angle) * 0.1 }
  voyage.tap_at(:grass, place)
  place
}

test "a stem that's offered far inland of the first raft is rooted 37 to 40 above the water" {
  var voyage = Voyage(1, 0)
  middle = center_of(voyage.world)
  angle = middle.y.atan2(middle.x) + F32(each(-6..=6)) * 0.05
  _ = tap_meadow(edit voyage, angle, F32(each(50, 80)))
  expect 37 <= river.height(voyage.world.stems.all[0].root) <= 40
}

// The stem is at least 10 spacings long, and on a steep part of the meadow that takes it lower.
test "anywhere round the ring it's no higher than that, and only the shortest stem is lower" {
  var voyage = Voyage(1, 0)
  place = tap_meadow(edit voyage, F32(each(0..36)) * tau / 36, F32(each(50, 80)))
  root = voyage.world.stems.all[0].root
  expect river.height(root) <= 40
  expect river.height(root) >= 37 or ((root - place).length() - 10).abs() < 0.01
}

// ## How long it lasts

test "there are never more than three stems, and one lasts for just as long as it's needed" {
  var stems = Stems()
  for _ in 0..4 {
    stems.offer(river.midstream(0), none, 0)
    for _ in 0..60 { stems.grow_older(false, _ => true) }
  }

  expect stems.all.map(stem => stem.id) == [1, 2, 3]
  for _ in 0..60 * 60 { stems.grow_older(false, id => id == 2) }
  expect stems.all.map(stem => stem.id) == [2]
}

test "a stem that no ant comes to lasts for 40 seconds, or for 2 once it's raining" {
  set_time_limit(5m)
  var voyage = Voyage(1, 0)
  middle = center_of(voyage.world)
  voyage.tap_at(:grass, river.midstream(middle.y.atan2(middle.x) + tau / 2))
  voyage.wait(10)

  (is_raining, still_there, gone) = each((false, 39, 42), (true, 11, 14))
  if is_raining { voyage.world.start_rain() }
  voyage.wait(still_there - 10)
  expect voyage.world.stems.find(1) is not none
  voyage.wait(gone - still_there)
  expect voyage.world.stems.all.is_empty()
}

test "if the ants are holding all three stems, a press grows no fourth, and pulls at the newest" {
  set_time_limit(5m)
  var voyage = Voyage(each(1..=4), 2)
  row = center_of(voyage.world) + vec2(12, 0)
  for k in -1..=1 { voyage.tap_at(:grass, row + vec2(0, F32(k * 6))) }
  voyage.wait(3)
  for id in 1..=3 { expect is_caught(voyage.world, stem: id) }

  before = voyage.world.stems.all.map(stem => stem.tip())
  middle = center_of(voyage.world)
  press = middle - river.downstream(middle).normalize_or_zero() * 30
  voyage.hold(:grass, uv_of(voyage.world, press), steps: 2 * 60)

  stems = voyage.world.stems.all
  expect stems.map(stem => stem.id) == [1, 2, 3] and (stems[2].tip() - press).length() < 1
  for k in 0..2 { expect (stems[k].tip() - before[k]).length() < 1 }
}

test "more stems elsewhere don't take away the one that the colony is crossing" {
  var voyage = Voyage(3, 0)
  voyage.tap(:grass, vec2(0.55, 0.45))
  voyage.wait_until(15, now => now.ants.census.ashore > 100)
  for _ in 0..3 { voyage.tap(:grass, vec2(0.2, 0.2)) }
  voyage.wait(1)
  expect voyage.world.ants.census.swimming == 0
  expect voyage.world.stems.sound().map(stem => stem.id) == [1, 3, 4]
}

test "rain takes a stem away, and drops the ants on it into the water" {
  var voyage = Voyage(3, 0)
  voyage.tap(:grass, vec2(0.55, 0.45))
  voyage.wait_until(15, now => now.ants.census.ashore > 60)
  voyage.world.start_rain()
  voyage.wait_until(4, now => now.ants.census.swimming > 5)
  voyage.wait_until(2, now => now.stems.all.is_empty())
}

// The ants that are on a stem, at least this far above the water.
fn crossing_above(world: World, height: F32) -> List<Int> {
  List.filled_by(ant_count, ant => ant).filter(ant => {
    is_on_stem(world, ant)
      and river.height(world.ants.bodies[ant].at) > world.weather.level + height
  })
}

test "ants that the rain knocks off a stem don't swim on the grass, or lose their young" {
  set_time_limit(10m)
  var voyage = Voyage(each(3, 5), 0)
  voyage.hold(:grass, vec2(0.55, 0.45))
  voyage.wait_until(30, now => {
    crossing_above(now, 2).any(ant => now.ants.colony.carried_by(ant) is not none)
  })

  voyage.world.start_rain()
  for _ in 0..115 { voyage.step() }  // It beats the stem down in two seconds.
  over_land = crossing_above(voyage.world, 3)
  expect over_land.size > 5
  voyage.wait(1)
  expect voyage.world.stems.sound().is_empty()
  expect over_land.all(ant => voyage.world.ants.colony.roles[ant] is :ashore)

  voyage.wait_until(70, now => not now.weather.is_raining())
  voyage.expect_landing()
}

// ## Catching and crossing it

test "an arm catches a stem on any side of the raft" {
  set_time_limit(5m)
  var voyage = Voyage(3, 0)
  uv = each(vec2(0.7, 0.5), vec2(0.3, 0.5), vec2(0.5, 0.2), vec2(0.5, 0.8))
  voyage.tap(:grass, uv)
  expect river.height(voyage.world.stems.all[0].root) > 0
  voyage.wait_until(25, now => is_caught(now))
}

test "the whole colony can cross a stem" {
  set_time_limit(5m)
  var voyage = Voyage(3, 0)
  voyage.tap(:grass, vec2(0.6, 0.35))
  voyage.wait_until(80, now => now.ants.census.ashore == ant_count)
  voyage.wait(8)
  expect voyage.world.ants.bodies.all(body => river.height(body.at) > 0)
}

fn expect_tap_is_caught(edit voyage: Voyage, place: Vec2) {
  voyage.hold(:grass, uv_of(voyage.world, place))
  expect river.height(voyage.world.stems.all[0].root) > voyage.world.weather.level + 2
  voyage.wait_until(2, now => is_caught(now))
}

// A piece that has been torn far from the rest makes its own way, so not every ant has to cross.
fn expect_crossing(edit voyage: Voyage) {
  (afloat, deadline) = (ant_count - voyage.world.ants.census.ashore, voyage.world.time + 400)
  var crossed = Set<Int>()
  while not is_in_one_tower(voyage.world) {
    voyage.wait(1)
    for ant, chore in voyage.world.shore.chores {
      if chore is :crossing(..) { crossed.add(ant) }
    }

    expect voyage.world.time < deadline and not voyage.world.weather.is_raining()
  }

  expect crossed.size > afloat * 2 / 3
}

test "a stem that's tapped on a raft far from its tower grows from a bank, and leads there" {
  set_time_limit(20m)
  var voyage = begin_landing(each(0..=9))
  stir_away(edit voyage, each(25, 6))
  voyage.wait(2)
  ant = middle_ant(voyage.world)
  place = voyage.world.ants.bodies[ant].at
  expect_tap_is_caught(edit voyage, place)
  expect_crossing(edit voyage)
}

test "wherever the raft and the tower are, a stem that's tapped on any ant of the hull is caught" {
  set_time_limit(20m)
  seed = each(0..24)
  var rng = random.new(seed), start = any_split(seed)
  start.wait(rng.below(20))

  // Most are at the edge, which is soonest out from under the tip.
  ants = start.world.ants
  hull = List.filled_by(ant_count, ant => ant).filter(ant => ants.is_hull(ant))
  edge = hull.filter(ant => ants.colony.grips.of(ant).size < 4)
  for choices in [hull, edge, edge, edge] {
    var voyage = copy start
    expect_tap_is_caught(edit voyage, ants.bodies[choices[rng.below(choices.size)]].at)
  }
}

test "a stem that's tapped just before the first ant lands elsewhere is caught, and leads there" {
  set_time_limit(20m)
  seed = each(0..6)
  var ahead = Voyage(seed, 0).world
  while ahead.shore.tower is none { ahead.step() }

  var voyage = Voyage(seed, 0)
  while voyage.world.ants.steps < ahead.ants.steps - 30 { voyage.world.step() }
  foot = ahead.shore.tower?.foot else panic("there's a tower")
  middle = center_of(voyage.world)
  ant = hull_ant_near(voyage.world, middle + (middle - foot))
  place = voyage.world.ants.bodies[ant].at
  expect_tap_is_caught(edit voyage, place)
  voyage.wait(2)
  expect voyage.world.shore.chores.count(chore => chore is :crossing(..)) > 0
}

// ## Holding it still

fn hold_until_caught(edit voyage: Voyage, uv: Vec2) {
  deadline = voyage.world.time + 25
  while not is_caught(voyage.world) {
    voyage.hold(:grass, uv)
    expect voyage.world.time < deadline
  }
}

// The pointer is this far from the middle of the raft, or else at the window's edge.
fn beside_raft(world: World, offset: Vec2) -> Vec2 {
  uv_in_window(world, center_of(world) + offset)
}

fn tip_of(world: World) -> Vec2 { world.stems.all[0].tip() }

test "a stem that's held still keeps its hold" {
  var voyage = Voyage(each(0..4), 5)
  hold_until_caught(edit voyage, vec2(0.6, 0.35))
  for _ in 0..15 * 60 {
    voyage.hold(:grass, vec2(0.6, 0.35))
    expect is_caught(voyage.world)
  }
}

test "whatever the view does, a caught stem stays where it is under a still pointer" {
  set_time_limit(10m)
  seed = each(0..40)
  var rng = random.new(seed), voyage = Voyage(seed, 2)
  if rng.chance(0.5) { voyage.paint(rider_near(voyage.world, vec2(12, 6))) }

  uv = beside_raft(voyage.world, direction(F32(rng.float()) * tau) * F32(rng.below(15)))
  hold_until_caught(edit voyage, uv)
  voyage.hold(:grass, uv, steps: 60)  // It's still bending down as it's caught.

  tip = tip_of(voyage.world)
  for _ in 0..10 * 60 {
    if rng.chance(0.02) {
      (shape, cover) = rng.float32_pair()
      panels = Panels { top: cover * 0.4, bottom: cover * 0.3 }
      voyage.world.set_view(0.5 + shape * 3, rng.chance(0.5), panels: panels)
    }

    voyage.hold(:grass, uv)
    expect is_caught(voyage.world) and (tip_of(voyage.world) - tip).length() < 0.5  // It sways.
  }
}

// ## Towing

test "a stem follows the pointer, but never faster than 40 spacings a second" (
  pulls: List<(i8, i8)>,
) {
  start = river.midstream(0)
  var stems = Stems()
  stems.offer(start, none, 0)
  for (x, y) in pulls {
    (from, place) = (stems.all[0].goal, start + vec2(F32(x), F32(y)))
    stems.draw_newest_to(place)
    to = stems.all[0].goal
    expect (to - from).length() * 60 < 40.01
    if (place - from).length() > 0.1 { expect (place - to).length() < (place - from).length() }
  }
}

test "dragging a stem tows the raft that's holding it" {
  var towed = Voyage(3, 0)
  towed.hold(:grass, vec2(0.56, 0.5), steps: 90)
  var left_alone = copy towed
  for k in 0..180 {
    towed.hold(:grass, vec2(0.56, 0.5 - F32(k) * 0.05 / 68))  // The view is about 68 high.
    left_alone.step()
  }

  expect towed.world.raft.is_moored()
  expect center_of(towed.world).y < center_of(left_alone.world).y - 3
}

test "a gentle drag tows the raft any way, whether it holds the stem by its bulk or by an arm" {
  set_time_limit(10m)
  var voyage = Voyage(each(1, 2, 3), each(2, 30))
  view = voyage.world.camera.view()
  start = view.top_left + vec2(each(0.56, 0.72), 0.5) * view.size
  for _ in 0..25 * 60 {
    if not voyage.world.raft.is_moored() { voyage.hold_stem_at(start) }
  }

  var left_alone = copy voyage.world
  way = each(vec2(1, 0), vec2(0, -1), vec2(0, 1))
  for k in 0..3 * 60 {
    voyage.hold_stem_at(start + way * (F32(k) * 3 / 60))
    left_alone.step()
    expect is_caught(voyage.world)
  }

  expect (center_of(voyage.world) - center_of(left_alone)).dot(way) > 3
}

fn is_in_open_water(world: World) -> Bool {
  tip = tip_of(world)
  river.height(tip) < -2 and world.stones.islets(0).within(2, tip) is none
}

// Catches a stem that's `gap` from the middle of the raft, and draws it away for five seconds. The
// pointer moves in jumps of at least `stride` of the window.
fn expect_to_tow(edit voyage: Voyage, way: Vec2, gap: F32, speed: F32, stride: F32 = 0) {
  var aim = beside_raft(voyage.world, way * gap), uv = aim
  hold_until_caught(edit voyage, uv)

  var left_alone = copy voyage.world, drawn: F32 = 0
  for _ in 0..5 * 60 {
    size = voyage.world.camera.view().size
    aim += way * (speed / 60) / size
    if (aim - uv).length() >= stride { (uv, drawn) = (aim, drawn + ((aim - uv) * size).length()) }
    voyage.hold(:grass, uv)
    left_alone.step()
    if not is_in_open_water(voyage.world) { return }
    expect is_caught(voyage.world)
  }

  expect (center_of(voyage.world) - center_of(left_alone)).dot(way) > drawn / 2
}

test "a pointer that crosses the window at up to 3 spacings a second tows the raft" {
  set_time_limit(10m)
  var voyage = Voyage(each(0..4), 4)
  voyage.world.set_view(1.6, each(false, true))
  voyage.wait(1)

  // An arrow key moves the aim by 3% of the window.
  (speed, stride) = each((1, 0.0), (3, 0.0), (3, 0.03))
  way = direction(F32(each(0..4)) * tau / 4)
  expect_to_tow(edit voyage, way, 14, F32(speed), stride: F32(stride))
}

test "a raft is towed upstream by a single ant, and away from a bank that an arm brushes" {
  set_time_limit(5m)
  (seed, eighths, gap) = each((4, 6, 14), (5, 6, 14), (13, 5, 22), (0, 3, 16), (3, 0, 20))
  var voyage = Voyage(seed, 5)
  expect_to_tow(edit voyage, direction(F32(eighths) * tau / 8), F32(gap), 3)
}

// ## Dragging it fast

test "a hold moves with its stem at up to 15 spacings a second, and slips above that" {
  place = river.midstream(0)
  var ants = Ants.new(1, place), stems = Stems(), moorings = Moorings()
  expect ants.colony.become(0, :hull)
  ants.begin_step()
  stems.offer(place, none, 0)
  for _ in 0..60 { stems.grow_older(false, _ => true) }
  moorings.look_for_land(ants, stems, 0, _ => true)
  expect moorings.way_ashore.reaches(0)

  // A stem's speed is in proportion to how far the pointer is from it.
  (pull, keeps_hold) = each((3.1, true), (3.15, false))
  stems.draw_newest_to(place + Vec2 { x: F32(pull), y: 0 })
  expect (stems.all[0].velocity.length() - 15).abs() < 0.2
  moorings.pin(edit ants, stems, Islets {})
  expect moorings.holds.size == Int(keeps_hold) and moorings.way_ashore.reaches(0) == keeps_hold
  expect (ants.bodies[0].at.x > place.x + 0.2) == keeps_hold
}

test "a flick to a corner of the window slips from their hold" {
  set_time_limit(5m)
  var voyage = Voyage(each(0..4), 4)
  voyage.world.set_view(1.6, each(false, true))
  voyage.wait(1)
  uv = beside_raft(voyage.world, vec2(6, 0))
  hold_until_caught(edit voyage, uv)
  voyage.hold(:grass, uv, steps: each(0, 4 * 60))
  voyage.drag(:grass, uv, vec2(each(0.02, 0.98), 0.02), 15)
  expect not is_caught(voyage.world)
}

test "a stem that's dragged through the raft leaves it broad, and the colony still lands" {
  set_time_limit(20m)
  var voyage = Voyage(each(1, 2, 3), each(2, 30))
  before = cover(voyage.world.ants)
  edge = vec2(0.62, 0.47)
  voyage.hold(:grass, edge, steps: 60)
  voyage.drag(:grass, edge, vec2(each(0.35, 0.15), 0.47), each(60, 30, 120, 240))
  voyage.wait(2)
  expect cover(voyage.world.ants) >= before * 2 / 3
  voyage.expect_landing()
}

test "a stem that's flicked away stretches no grip and flings no young, and the colony still lands" {
  set_time_limit(20m)
  var voyage = Voyage(each(1, 2, 3), each(2, 30))
  (start, corner) = (vec2(0.56, 0.5), vec2(each(0.1, 0.9), 0.1))
  voyage.hold(:grass, start, steps: 120)
  expect voyage.world.raft.is_moored()
  voyage.drag(:grass, start, corner, 15)
  voyage.hold(:grass, corner, steps: each(0, 60))
  voyage.expect_landing()
}

test "when one of two stems is flicked away, nobody leaps across the raft for the other" {
  set_time_limit(10m)
  var voyage = Voyage(each(1, 2, 3), 2)
  (left, middle) = (vec2(0.38, 0.5), vec2(0.56, 0.5))
  voyage.hold(:grass, left)
  voyage.wait(1)
  voyage.hold(:grass, middle, steps: each(90, 92, 94, 120, 122, 124))
  for id in 1..=2 { expect is_caught(voyage.world, stem: id) }

  voyage.drag(:grass, middle, vec2(0.9, 0.1), 15)

  // An ant that has hopped is drawn catching up from where it was. The hop on to a stem is up to 4
  // spacings in any crossing, and the two stems are about 20 apart.
  for ant, body in voyage.world.ants.bodies {
    expect body.lag.length() < (if is_on_stem(voyage.world, ant) { 4 } else { 3 })
  }
}
