import ./islets { Islet }
import ./testing/voyage { Voyage }

// This looks at the middle of the stream.
fn window() -> Camera2d {
  Camera2d { top_left: river.midstream(0) - vec2(50, 30), size: vec2(100, 60) }
}

fn is_within(view: Camera2d, at: Vec2, margin: F32) -> Bool {
  inside = at - view.top_left
  -margin <= inside.x <= view.size.x + margin and -margin <= inside.y <= view.size.y + margin
}

// How many of some places are in each quarter of the window.
fn quarters(places: [Vec2]) -> List<Int> {
  middle = window().top_left + window().size / 2
  List.filled_by(
    4,
    k => places.count(at => (at.x < middle.x, at.y < middle.y) == (k < 2, k % 2 == 0)),
  )
}

// Where the drops land in ten seconds.
fn drops(heaviness: F32) -> List<Vec2> {
  var surface = Surface()
  for step in 1..=600 { surface.rain(heaviness, window(), step) }
  surface.rings.map(ring => ring.at)
}

test "raindrops land all over the window, more of them in heavier rain, and none in the sun" {
  expect drops(0).is_empty() and 200 < drops(0.5).size < 350 and drops(1).size > 520
  expect drops(1).all(at => is_within(window(), at, 0))
  expect quarters(drops(1)).all(count => count > 100)
}

fn Surface.drift(edit self, flow: Flow, from: Int, to: Int, islets: Islets = Islets {}) {
  for step in from..to { @step(flow, islets, window(), step) }
}

test "a drop's ring spreads for a while, and is gone within two seconds" {
  var surface = Surface()
  for step in 1..=60 { surface.rain(1, window(), step) }
  surface.drift(Flow(), 0, 30)
  expect surface.rings.size > 50 and surface.rings.all(ring => 0.2 < ring.age < 0.5)
  surface.drift(Flow(), 30, 120)
  expect surface.rings.is_empty()
}

test "the flecks stay spread over the window, however long they drift" {
  var surface = Surface()
  surface.drift(Flow(), 0, each(1, 60 * 60))
  places = surface.flecks.map(fleck => fleck.at)
  expect places.all(at => is_within(window(), at, 3.01))
  expect quarters(places).all(count => count > 120)
}

test "flecks drift downstream" {
  var surface = Surface()
  surface.drift(Flow(), 0, 60)
  before = copy surface.flecks
  surface.drift(Flow(), 60, 120)

  // One that's near an edge, or has faded out, starts again somewhere else.
  var followed = 0
  for k, fleck in before {
    if fleck.age > 0.9 or not is_within(window(), fleck.at, -3) { continue }
    moved = surface.flecks[k].at - fleck.at
    if moved.dot(river.downstream(fleck.at).normalize_or_zero()) > 1 { followed += 1 }
  }

  expect followed > 400
}

test "flecks show where the water has been stirred, and are drawn out into streaks there" {
  var surface = Surface(), flow = Flow()
  flow.stir(river.midstream(0), vec2(20, 0))
  surface.drift(flow, 0, 30)

  stirred = surface.flecks.filter(fleck => (fleck.at - river.midstream(0)).length() < 4)

  // One that has only just started again may have come from the swirl, but hasn't faded in yet.
  calm = surface.flecks.filter(
    fleck => (fleck.at - river.midstream(0)).length() > 25 and fleck.age > 0.02
  )
  expect stirred.size > 2 and stirred.all(fleck => fleck.velocity.x > 8)
  expect calm.all(fleck => fleck.velocity.length() < 4)
  expect stirred.any(fleck => fleck.quad().across.length() > 0.7)
  expect calm.all(fleck => fleck.quad().across.length() < 0.7)
}

test "flecks part round a stone, and don't drift on to it" {
  islet = Islet { stone: 0, at: river.midstream(0), radius: 8 }
  has_stone = each(true, false)
  islets = Islets { all: if has_stone { [islet] } else { [] } }
  var surface = Surface(), crossings = 0
  for second in 0..30 {
    before = copy surface.flecks
    surface.drift(Flow(), second * 60, second * 60 + 60, islets: islets)
    for k, fleck in surface.flecks {
      is_same = second > 0 and fleck.age > before[k].age and before[k].age > 0.1
      if is_same and islet.gap_to(before[k].at) > 0 and islet.gap_to(fleck.at) < -0.5 {
        crossings += 1
      }
    }
  }

  expect if has_stone { crossings == 0 } else { crossings > 50 }
}

test "drops ring the water once it's raining, and the flecks move all the while" {
  var voyage = Voyage(1, 0)
  voyage.wait(1)
  before = voyage.world.surface.flecks[0].at
  expect voyage.world.surface.rings.is_empty()

  voyage.world.start_rain()
  voyage.wait(4)
  expect voyage.world.surface.rings.size > 40
  expect (voyage.world.surface.flecks[0].at - before).length() > 4
}
