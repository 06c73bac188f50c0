import random
import shading { vec2 }
import ./colony { Cradle, young_count }
import ./hand { Pointer, Tool }
import ./launch
import ./news { News, is_news_due }
import ./testing/survey { center_of, is_laid_at_once, rider_near, uv_of }
import ./testing/trouble { make_gesture }
import ./testing/voyage { Voyage }
import ./world { World }

fn painted(voyage: Voyage) -> AntId? { voyage.world.paint?.ant }

fn line(world: World) -> Text? { News.of(world).your_ant }

// Takes a step, and checks that the paint stays put, and that the line and the tally both tell of
// the colony as the step began.
fn follow(edit voyage: Voyage, pointer: Pointer = Pointer {}) {
  ant = painted(voyage) else panic("one is painted")
  (role, census) = (copy voyage.world.ants.colony.roles[ant], voyage.world.ants.colony.census())
  voyage.step(pointer)
  place = match role {
    :hull => "in the hull"
    :riding(_) => "riding"
    :swimming => "swimming"
    :ashore => "ashore"
  }

  expect painted(voyage) == ant
  expect line(voyage.world) == "Your ant is {place}." and News.of(voyage.world).census == census
}

fn follow_until(edit voyage: Voyage, seconds: Int, is_done: fn(World) -> Bool) {
  deadline = voyage.world.ants.steps + seconds * 60
  while not is_done(voyage.world) and voyage.world.ants.steps < deadline { follow(edit voyage) }
  expect is_done(voyage.world)
}

test "a press paints an ant that's drawn within 2 spacings, whatever it's doing" {
  var ants = launch.raft(1, Vec2.zero())
  expect ants.colony.become(100, :swimming) and ants.colony.become(101, :ashore)
  ant = each(100, 101, 102, 1100)  // The last two are riding, and in the hull.
  edit body = ants.bodies[ant]
  (body.at, body.lag, body.height) = (vec2(60, 0), vec2(3, 0), 9)

  expect Paint.dab(ants, vec2(63, -9))?.ant == ant and Paint.dab(ants, vec2(63, -7))?.ant == ant
  expect Paint.dab(ants, vec2(63, -6.9)) is none and Paint.dab(ants, vec2(60, 0)) is none
}

test "a press paints the ant that the last picture showed nearest, afloat or in the tower" {
  set_time_limit(5m)
  var voyage = Voyage(2, 5), rng = random.new(1), hits = 0
  if each(false, true) { voyage.expect_landing() }
  for _ in 0..200 {
    shown = voyage.world.ants.bodies.map(body => body.shown_at())
    (x, y) = rng.float32_pair()
    place = shown[rng.below(ant_count)] + vec2(x - 0.5, y - 0.5) * 16
    least = shown.map(at => (at - place).length()).min() else panic("there are ants")
    voyage.tap_at(:paint, place)
    if painted(voyage) is some(ant) {
      expect (shown[ant] - place).length() < min(least, 2) + 0.001
      hits += 1
    } else {
      expect least > 1.999
    }
  }

  expect 100 < hits < 195
}

test "a second press moves the paint, and one on open water takes it off" {
  var voyage = Voyage(1, 5)
  expect painted(voyage) is none and line(voyage.world) is none
  for offset in [vec2(-9, 0), vec2(9, 0)] {
    voyage.paint(rider_near(voyage.world, offset))
    expect line(voyage.world) == "Your ant is riding."
  }

  voyage.tap_at(:paint, center_of(voyage.world) + vec2(45, 0))
  expect painted(voyage) is none and line(voyage.world) is none
}

test "painting a rider and dragging across the raft changes nothing but the paint" {
  var voyage = Voyage(1, 5), left_alone = Voyage(1, 5)
  ant = rider_near(voyage.world, vec2(-12, 0))
  start = voyage.world.ants.bodies[ant].shown_at()
  for k in 0..90 {
    voyage.hold(:paint, uv_of(voyage.world, start + vec2(F32(k) / 2, 0)))
    left_alone.step()
    expect painted(voyage) == ant and voyage.world.surface.rings.is_empty()
  }

  expect voyage.world.ants.bodies == left_alone.world.ants.bodies
  expect voyage.world.camera == left_alone.world.camera
}

test "the paint stays on its ant while the other tools are used" {
  set_time_limit(5m)
  var voyage = Voyage(1, 5), rng = random.new(1)
  ant = rider_near(voyage.world, vec2(9, 0))
  voyage.paint(ant)
  for tool in Tool.all.filter(tool => tool != :paint) {
    make_gesture(edit voyage, edit rng, tool)
    expect painted(voyage) == ant
  }
}

test "a painted rider that's spilled by the leaf swims, and comes back with its paint" {
  set_time_limit(5m)
  var voyage = Voyage(each(1, 2, 3), 5)
  ant = rider_near(voyage.world, vec2(9, 0))
  voyage.paint(ant)
  start = voyage.world.ants.bodies[ant].shown_at() - vec2(0, 4)
  for k in 0..12 {
    uv = uv_of(voyage.world, start + vec2(0, F32(k)))
    follow(edit voyage, Pointer { uv, is_pressed: true, tool: :leaf })
  }

  expect line(voyage.world) == "Your ant is swimming."
  follow_until(edit voyage, 20, now => {
    line(now) == "Your ant is riding." or line(now) == "Your ant is in the hull."
  })
}

test "a painted rider keeps its paint in the tower, and on the next raft" {
  set_time_limit(10m)
  var voyage = Voyage(each(1, 2), 5)
  ant = rider_near(voyage.world, vec2(9, 0))
  voyage.paint(ant)
  follow_until(edit voyage, 200, now => now.shore.chores[ant] is :bearing(..))
  expect line(voyage.world) == "Your ant is ashore."

  follow_until(edit voyage, 200, now => now.shore.tower is none and now.weather.allows_landing())
  expect line(voyage.world) == "Your ant is riding."
    or line(voyage.world) == "Your ant is in the hull."
}

// The young lie within about 5 spacings of the middle, and the edge is about 15 from it.
fn halfway_out(world: World) -> List<AntId> {
  center = center_of(world)
  List.filled_by(ant_count, ant => AntId(ant)).filter(ant => {
    world.ants.is_hull(ant) and 9.7 < (world.ants.bodies[ant].at - center).length() < 10.3
  })
}

test "an ant that's painted in the hull is seen to be riding within two seconds" {
  set_time_limit(5m)
  start = Voyage(each(1, 2, 3), 5)
  expect halfway_out(start.world).size > 20
  for ant in halfway_out(start.world) {
    var voyage = copy start
    voyage.paint(ant)
    follow_until(edit voyage, 1, now => is_news_due(now) and line(now) == "Your ant is riding.")
  }
}

test "once it's on deck it does just what it would without paint, until it's painted again" {
  set_time_limit(5m)
  var voyage = Voyage(1, 5)
  ant = halfway_out(voyage.world)[0]
  voyage.paint(ant)
  expect not voyage.world.ants.is_hull(ant)

  var washed = copy voyage
  washed.tap_at(:paint, center_of(voyage.world) + vec2(60, 0))
  expect painted(washed) is none
  follow_until(edit voyage, 40, now => now.ants.is_hull(ant))
  voyage.wait(1)
  washed.wait_until(41, now => now.ants.steps == voyage.world.ants.steps)
  expect line(voyage.world) == "Your ant is in the hull."
  expect voyage.world.ants.bodies == washed.world.ants.bodies

  voyage.paint(ant)
  follow_until(edit voyage, 2, now => line(now) == "Your ant is riding.")
}

test "a painted ant stays in the hull until there's room on deck for it and its riders" {
  var ants = launch.raft(1, Vec2.zero())
  ant = ants.nearest_hull(vec2(10, 0)) else panic("there's a hull")
  around: List<AntId> = copy ants.colony.grips.of(ant)

  // Every back there is filled, with riders from elsewhere.
  var extras = List<AntId>(), next: AntId = 100
  for host in around + [ant] {
    while ants.colony.room(host) > 0 {
      ants.bodies[next].at = ants.bodies[host].at
      if ants.become(next, :riding(host)) and host != ant { extras.push(next) }
      next += 1
    }
  }

  var paint = Paint { ant, role: :hull, wants_deck: true }
  for rider in extras[..3] {
    roles: List<Role> = copy ants.colony.roles
    paint.step(edit ants)
    expect ants.colony.roles == roles and ants.become(rider, :swimming)
  }

  paint.step(edit ants)
  expect ants.colony.roles[ant] is :riding(host) and around.has(host)
  expect ants.colony.census().swimming == 3
}

test "a painted ant that has one of the young on its back carries it up on deck" {
  set_time_limit(5m)
  start = Voyage(1, 5)
  for young, cradle in start.world.ants.colony.young[..12] {
    :on_deck(ant) = cradle else continue
    var voyage = copy start
    voyage.paint(ant)
    follow_until(edit voyage, 5, now => not now.ants.is_hull(ant))
    expect voyage.world.ants.colony.young[young] == :carried(ant)
  }
}

// This is rare, so if the ants come to move differently, it may take another seed to see it.
test "a painted ant may lift one of the young from its back and lay it down within a step" {
  set_time_limit(5m)
  var voyage = Voyage(4, 0), rng = random.new(4), is_seen = false
  while not is_seen {
    expect voyage.world.time < 60
    before: List<Cradle> = copy voyage.world.ants.colony.young
    place = brood.place_of(voyage.world.ants, rng.below(young_count))
    voyage.hold(:paint, uv_of(voyage.world, place))
    for k, cradle in voyage.world.ants.colony.young {
      is_seen = is_seen or is_laid_at_once(before[k], cradle, voyage.world)
    }

    voyage.step()
  }
}

test "the colony still lands if the ants that hold the bank are painted, one after another" {
  set_time_limit(10m)
  var voyage = Voyage(each(1, 2), 0)
  voyage.wait_until(120, now => now.raft.is_moored())

  for _ in 0..20 {
    if voyage.world.raft.moorings.holds.first() is some(hold) {
      place = voyage.world.ants.bodies[hold.ant].shown_at()
      voyage.tap_at(:paint, place)
    }

    for _ in 0..20 { voyage.step() }
  }

  voyage.expect_landing()
}

test "painting the hull as fast as presses can come drops no rider, and the colony still lands" {
  set_time_limit(10m)
  var voyage = Voyage(each(1, 2, 3), each(0, 40)), rng = random.new(1)
  for _ in 0..30 * 30 {
    near = voyage.world.ants.bodies[rng.below(ant_count)].at
    ant = voyage.world.ants.nearest_hull(near) else break
    place = voyage.world.ants.bodies[ant].shown_at()
    voyage.tap_at(:paint, place)
  }

  voyage.expect_landing()
}
