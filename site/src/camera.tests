import ./hand { Pointer }
import ./handling { Voyage }
import ./launch
import ./river
import ./world { World, center_of, uv_of }

// The window's size in pixels, and how many of them the panels take at its top and its bottom.
data Screen { width: F32, height: F32, top: F32, bottom: F32 }

const laptop = Screen { width: 1000, height: 625, top: 80, bottom: 97 }
const phone = Screen { width: 380, height: 700, top: 117, bottom: 99 }

fn Screen.open(self, seed: Int) -> Voyage {
  var voyage = Voyage(seed, 0)
  panels = Panels { top: @top / @height, bottom: @bottom / @height }
  voyage.world.set_view(@width / @height, false, panels: panels)
  voyage
}

fn Screen.shows(self, world: World, place: Vec2) -> Bool {
  pixel = uv_of(world, place) * vec2(@width, @height)
  0 < pixel.x < @width and @top < pixel.y < @height - @bottom
}

fn Screen.shows_tower(self, world: World) -> Bool {
  tower = world.shore.tower else return false
  for ant, chore in world.shore.chores {
    is_in_it = world.ants.colony.roles[ant] is :ashore and chore is :climbing(..) | :bearing(..)
    if is_in_it and not @shows(world, world.ants.bodies[ant].shown_at()) { return false }
  }

  @shows(world, tower.stalk().tip) and @shows(world, tower.bed_of(71))
}

test "a small tower is clear of the panels after its stem is flicked toward a corner" {
  set_time_limit(10m)
  screen = each(laptop, phone)
  var voyage = screen.open(each(1, 2))
  (start, corner) = (vec2(0.56, 0.5), each(vec2(0.97, 0.03), vec2(0.03, 0.97)))
  crossed = each(40, 200)
  while voyage.world.ants.colony.census().ashore < crossed {
    expect voyage.world.time < 30
    voyage.drag_stem(start, start, 1)
  }

  voyage.drag_stem(start, corner, 15)
  is_held = each(true, false)
  for k in 0..10 * 60 {
    voyage.step(Pointer { uv: corner, is_pressed: is_held, tool: :grass })
    if k >= 6 * 60 { expect screen.shows_tower(voyage.world) }
  }
}

test "the tower is clear of the panels from its first ants to its last" {
  set_time_limit(10m)
  screen = each(laptop, phone)
  var voyage = screen.open(each(4, 8, 9))
  voyage.wait_until(130, now => now.shore.tower is some(tower) and tower.size > 0.15)
  while not voyage.world.weather.is_raining() {
    expect screen.shows_tower(voyage.world)
    for _ in 0..10 { voyage.step() }
  }
}

test "the pieces of a torn raft stay in sight, however far apart they're stirred" {
  set_time_limit(10m)
  screen = each(laptop, phone)
  var voyage = screen.open(each(1, 2)), widest: F32 = 0
  (middle, way) =
    (center_of(voyage.world), river.downstream(center_of(voyage.world)).normalize_or_zero())
  for k in 0..=20 {
    place = middle + way.perpendicular() * F32(k * 3 - 30)
    voyage.step(Pointer { uv: uv_of(voyage.world, place), is_pressed: k < 20, tool: :leaf })
  }

  // One piece is driven downstream. In the rain, neither escapes ashore.
  ant = voyage.world.ants.nearest_hull(middle + way * 8) else panic("there's a hull")
  for k in 0..25 * 60 {
    voyage.world.start_rain()
    at = voyage.world.ants.bodies[ant].at
    place = at + river.current(at).normalize_or_zero() * F32(k % 12 - 2)
    voyage.step(Pointer { uv: uv_of(voyage.world, place), is_pressed: k % 12 != 11 })
    if k < 90 or k % 10 != 0 { continue }
    for other, body in voyage.world.ants.bodies {
      if not voyage.world.ants.is_hull(other) { continue }
      widest = max(widest, (body.at - at).length())
      expect 0 < uv_of(voyage.world, body.at).x < 1 and 0 < uv_of(voyage.world, body.at).y < 1
    }
  }

  expect widest > 130
}

test "scouts on a stone don't move the view" {
  var ants = launch.raft(1, Vec2.zero())
  var before = Camera { center: Vec2.zero() }, after = copy before
  before.follow(ants, none, false)
  expect ants.colony.become(100, :ashore)
  ants.census = ants.colony.census()
  after.follow(ants, none, false)
  expect after == before
}
