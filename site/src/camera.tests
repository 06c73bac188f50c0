import random
import ./hand { Pointer, Tool }
import ./launch
import ./river
import ./testing/survey { center_of, hull_ant_near, rider_near, uv_of }
import ./testing/voyage { Voyage }
import ./world { World }

// The window's size in pixels, and how many of them the panels take at its top and its bottom.
data Screen { width: F32, height: F32, top: F32, bottom: F32 }

const laptop = Screen { width: 1000, height: 625, top: 80, bottom: 97 }
const phone = Screen { width: 380, height: 700, top: 117, bottom: 99 }

// The shortest windows, with the line about a painted ant and the longest hint.
const short_screens = [
  Screen { width: 640, height: 280, top: 59, bottom: 81 },
  Screen { width: 568, height: 320, top: 59, bottom: 81 },
]

// The line about a painted ant makes the top panel taller.
const painted_screens = [
  Screen { ..laptop, top: 99 },
  Screen { ..phone, top: 136 },
  Screen { width: 740, height: 360, top: 99, bottom: 97 },
]

fn Screen.open(self, seed: Int) -> Voyage {
  var voyage = Voyage(seed, 0)
  panels = Panels { top: @top / @height, bottom: @bottom / @height }
  voyage.world.set_view(@width / @height, false, panels: panels)
  voyage
}

fn Screen.shows(self, world: World, place: Vec2) -> Bool {
  pixel = uv_of(world, place) * vec2(@width, @height)
  0 < pixel.x < @width and @top < pixel.y < @height - @bottom
}

fn Screen.shows_tower(self, world: World) -> Bool {
  tower = world.shore.tower else return false
  for ant, chore in world.shore.chores {
    is_in_it = world.ants.colony.roles[ant] is :ashore and chore is :climbing(..) | :bearing(..)
    if is_in_it and not @shows(world, world.ants.bodies[ant].shown_at()) { return false }
  }

  @shows(world, tower.stalk().tip) and @shows(world, tower.bed_of(71))
}

test "a small tower is clear of the panels after its stem is flicked toward a corner" {
  set_time_limit(10m)
  screen = each(laptop, phone)
  var voyage = screen.open(each(1, 2))
  (start, corner) = (vec2(0.56, 0.5), each(vec2(0.97, 0.03), vec2(0.03, 0.97)))
  crossed = each(40, 200)
  while voyage.world.ants.colony.census().ashore < crossed {
    expect voyage.world.time < 30
    voyage.hold(:grass, start)
  }

  voyage.drag(:grass, start, corner, 15)
  is_held = each(true, false)
  for k in 0..10 * 60 {
    voyage.step(Pointer { uv: corner, is_pressed: is_held, tool: :grass })
    if k >= 6 * 60 { expect screen.shows_tower(voyage.world) }
  }
}

test "the tower is clear of the panels from its first ants to its last" {
  set_time_limit(10m)
  screen = each(laptop, phone, short_screens[0], short_screens[1])
  var voyage = screen.open(each(4, 8, 9))
  voyage.wait_until(130, now => now.shore.tower is some(tower) and tower.size > 0.15)
  while not voyage.world.weather.is_raining() {
    expect screen.shows_tower(voyage.world)
    for _ in 0..10 { voyage.step() }
  }
}

test "the pieces of a torn raft stay in sight, however far apart they're stirred" {
  set_time_limit(10m)
  screen = each(laptop, phone)
  var voyage = screen.open(each(1, 2)), widest: F32 = 0
  (middle, way) =
    (center_of(voyage.world), river.downstream(center_of(voyage.world)).normalize_or_zero())
  for k in 0..=20 {
    place = middle + way.perpendicular() * F32(k * 3 - 30)
    voyage.step(Pointer { uv: uv_of(voyage.world, place), is_pressed: k < 20, tool: :leaf })
  }

  // One piece is driven downstream. In the rain, neither escapes ashore.
  ant = hull_ant_near(voyage.world, middle + way * 8)
  for k in 0..25 * 60 {
    voyage.world.start_rain()
    at = voyage.world.ants.bodies[ant].at
    place = at + river.current(at).normalize_or_zero() * F32(k % 12 - 2)
    voyage.step(Pointer { uv: uv_of(voyage.world, place), is_pressed: k % 12 != 11 })
    if k < 90 or k % 10 != 0 { continue }
    for other, body in voyage.world.ants.bodies {
      if not voyage.world.ants.is_hull(other) { continue }
      widest = max(widest, (body.at - at).length())
      expect 0 < uv_of(voyage.world, body.at).x < 1 and 0 < uv_of(voyage.world, body.at).y < 1
    }
  }

  expect widest > 130
}

test "scouts on a stone don't move the view" {
  var ants = launch.raft(1, Vec2.zero())
  var before = Camera { center: Vec2.zero() }, after = copy before
  before.follow(ants, none, false)
  expect ants.colony.become(100, :ashore)
  ants.census = ants.colony.census()
  after.follow(ants, none, false)
  expect after == before
}

fn set_close_up(edit voyage: Voyage, is_close_up: Bool) {
  camera = copy voyage.world.camera
  voyage.world.set_view(camera.aspect, is_close_up, panels: camera.panels)
}

// Five seconds into a voyage, a rider near the edge is painted, and the close-up is turned on.
fn Screen.follow_rider(self, seed: Int) -> Voyage {
  var voyage = @open(seed)
  voyage.wait(5)
  voyage.paint(rider_near(voyage.world, vec2(12, 6)))
  set_close_up(edit voyage, true)
  voyage
}

// `margin` is how far round the ant has to be clear too.
fn Screen.shows_painted(self, world: World, margin: F32) -> Bool {
  at = world.painted_at() else panic("one is painted")
  @shows(world, at - margin) and @shows(world, at + margin)
}

test "a close-up follows the painted ant smoothly, up the tower and on to the next raft" {
  set_time_limit(10m)
  screen = each(painted_screens)
  var voyage = screen.follow_rider(each(1, 2)), velocity = Vec2.zero(), has_landed = false
  while not has_landed or voyage.world.shore.tower is not none {
    before = voyage.world.camera.center
    voyage.world.step()
    has_landed = has_landed or voyage.world.shore.tower is not none
    change = replace(edit velocity, (voyage.world.camera.center - before) * 60) - velocity
    expect voyage.world.time < 300
    if voyage.world.time > 8 {
      expect screen.shows_painted(voyage.world, 2) and change.length() < 2
    }
  }
}

test "a close-up keeps the painted ant clear of the panels, however it's flung about" (seed: u16) {
  set_time_limit(10m)
  var rng = random.new(seed)
  screen = painted_screens[rng.below(painted_screens.size)]
  var voyage = screen.follow_rider(seed)
  voyage.wait(3)
  tool = [Tool.stir, :grass, :leaf][rng.below(3)]
  for _ in 0..4 {
    (x, y) = rng.float32_pair()
    (hold, steps) = (rng.below(120), 4 + rng.below(30))
    for k in 0..hold + steps + 60 {
      uv = vec2(0.5, 0.5).mix(vec2(x, y), (F32(k - hold) / F32(steps)).clamp(0, 1))
      voyage.step(Pointer { uv, is_pressed: k < hold + steps + 50, tool })
      expect screen.shows_painted(voyage.world, 0.5)
    }
  }
}

test "once the paint is off, a close-up eases back to where it would have been" {
  set_time_limit(5m)
  var voyage = painted_screens[0].follow_rider(1), unpainted = painted_screens[0].open(1)
  set_close_up(edit unpainted, true)
  voyage.wait_until(30, now => (now.camera.center - center_of(now)).length() > 12)
  voyage.tap_at(:paint, center_of(voyage.world) + vec2(60, 0))
  expect voyage.world.paint is none
  for _ in 0..6 * 60 {
    before = voyage.world.camera.center
    voyage.step()
    expect (voyage.world.camera.center - before).length() < 0.4
  }

  unpainted.wait_until(50, now => now.ants.steps == voyage.world.ants.steps)
  expect (voyage.world.camera.center - unpainted.world.camera.center).length() < 0.2
}

test "a stem that's held still isn't snatched away as a close-up follows the painted ant up it" {
  set_time_limit(5m)
  var voyage = painted_screens[0].follow_rider(each(1, 2))
  voyage.wait(3)
  uv = vec2(each(0.3, 0.55), 0.5)
  ant = voyage.world.paint?.ant else panic("one is painted")
  while voyage.world.shore.chores[ant] is not :climbing(..) {
    voyage.hold(:grass, uv)
    expect voyage.world.stems.all[0].velocity.length() < 8 and voyage.world.time < 80
  }
}

test "a held stem catches up with the pointer, once a close-up has reached the painted ant" {
  set_time_limit(5m)
  var voyage = painted_screens[0].open(1)
  voyage.hold(:grass, vec2(0.56, 0.5))
  voyage.expect_landing()

  // This one is high in the tower, and hardly moves.
  ant = voyage.world.shore.chores.find_where(chore => chore is :bearing(storey, _) and storey > 0.8)
    else panic("some go to the top")
  voyage.paint(ant)
  set_close_up(edit voyage, true)
  uv = vec2(0.2, 0.5)
  for (seconds, is_there) in [(2, false), (6, true)] {
    voyage.hold(:grass, uv, steps: seconds * 60)
    tip = voyage.world.stems.all.last()?.tip() else panic("one is held")
    expect ((uv_of(voyage.world, tip) - uv).length() < 0.03) == is_there
  }
}
