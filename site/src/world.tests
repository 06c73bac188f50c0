// Whole voyages, left alone or meddled with. The helpers at the top are for other files' tests, and
// are here because only this module may reach inside a World.
import random
import ./brood
import ./grips { ant_count }
import ./hand { Tool }
import ./testing/survey { strays }
import ./testing/trouble { make_gesture, make_trouble }
import ./testing/voyage { Voyage }

pub fn with_stones(take world: World, take stones: Stones) -> World { World { ..world, stones } }

// A world with these ants in it, where ant 100 has just come ashore at `landing`.
pub fn with_colony(take ants: Ants, landing: Vec2, take stones: Stones) -> World {
  var world = World { ants, stones, raft: Raft(landing), camera: Camera { center: landing } }
  world.shore.receive(edit world.ants, 100, landing, none, 0)
  world
}

// Works the leaf and the tools like it for a step, while everything else stands still.
pub fn handle(edit world: World, pointer: Pointer) {
  world.hand.follow(pointer, world.camera.view())
  world.obey()
}

test "left alone, the colony lands with its young, builds a tower, and is flooded out again" {
  set_time_limit(5m)
  var voyage = Voyage(2, 0)
  voyage.wait_until(180, now => now.raft.is_moored())
  expect voyage.world.raft.moorings.holds.all(hold => river.height(hold.at).abs() < 1.5)
  voyage.wait_until(90, now => now.ants.census.ashore == ant_count)
  voyage.wait(10)

  expect voyage.world.ants.bodies.count(body => body.height > 2) > 700
  expect voyage.world.ants.bodies.any(body => body.height > 27)
  for young, cradle in voyage.world.ants.colony.young {
    expect cradle is :on_land(_) and river.height(brood.place_of(voyage.world.ants, young)) > 0
  }

  voyage.wait_until(20, now => now.weather.is_raining())
  voyage.wait_until(60, now => now.shore.tower is none)
  voyage.wait_until(40, now => now.weather.allows_landing())
  expect voyage.world.ants.census.hull > 700 and voyage.world.ants.census.ashore == 0
  expect strays(voyage.world) < 10
  expect voyage.world.ants.colony.young.count(cradle => cradle is :on_deck(_)) > 40
  voyage.wait_until(400, now => now.ants.census.ashore == ant_count)
}

test "however it's been meddled with, the whole colony reaches a tower in the end" {
  set_time_limit(8m)
  seed = each(1, 2, 3)
  var voyage = Voyage(seed, 0)
  make_trouble(edit voyage, seed, [:swept], 40)
  voyage.wait_until(400, now => now.ants.census.ashore == ant_count)
}

// The viewer mostly keeps to one tool, since it's repeated gestures that press the raft hardest.
test "the limits hold through any gestures, with any tool" (seed: u16) {
  set_time_limit(20m)
  var rng = random.new(seed)
  var voyage = Voyage(seed, [0, 2, 30][rng.below(3)]), tool = Tool.all[rng.below(Tool.all.size)]
  for _ in 0..8 {
    make_gesture(edit voyage, edit rng, tool)
    if rng.chance(0.2) { tool = Tool.all[rng.below(Tool.all.size)] }
    if rng.chance(0.05) { voyage.world.start_rain() }
    voyage.wait(rng.below(2))
  }
}
