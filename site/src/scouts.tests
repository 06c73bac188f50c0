import shading { vec2 }
import ./hand { Pointer }
import ./news { News }
import ./raft { search_seconds }
import ./river
import ./testing/survey { center_of, is_caught, on_stones, uv_of }
import ./testing/voyage { Voyage }
import ./world { World }

fn is_holding(world: World) -> Bool { world.raft.scouts.visit is not none }

// On these seeds, it's a long arm that finds the first stone.
fn scouting_voyage() -> Voyage {
  var voyage = Voyage(each(1, 3, 4), 0)
  voyage.wait_until(30, now => on_stones(now).size >= 10)
  voyage
}

test "5 to 30 scouts look a stone over, and come back before the raft lets go" {
  set_time_limit(10m)
  var voyage = Voyage(each(0..8), 0)
  voyage.wait_until(30, is_holding)
  (start, stone) =
    (center_of(voyage.world), voyage.world.raft.scouts.visit?.islet else panic("it's held"))

  var scouts = Set<Int>(), farthest: F32 = 0
  while is_holding(voyage.world) {
    expect News.of(voyage.world).headline == "Only a stone. They look further."
    voyage.step()
    (ants, standing) = (voyage.world.ants, on_stones(voyage.world))
    expect 0 <= ants.colony.census().ashore - standing.size <= 3  // A few are stepping off.
    for ant in standing {
      expect ants.colony.carried_by(ant) is none
      scouts.add(ant)
      farthest = max(farthest, (ants.bodies[ant].at - ants.bodies[standing[0]].at).length())
    }
  }

  expect 5 <= scouts.size <= 30 and farthest > stone.radius
  expect voyage.world.ants.colony.census().ashore == 0 and voyage.world.shore.tower is none
  expect (center_of(voyage.world) - start).length() < 8  // Adrift, it would have gone 20.
  voyage.wait(1)
  expect voyage.world.ants.census.swimming == 0
}

test "holding a stone neither ends a search nor restarts it" {
  set_time_limit(5m)
  var voyage = scouting_voyage()
  voyage.wait_until(12, now => not is_holding(now))
  expect not voyage.world.raft.is_moored()
  expect (search_seconds(voyage.world.raft) - F32(voyage.world.time)).abs() < 0.1
}

test "scouts whose arm is cut, or who are caught by the rain, leave the stone and reach the tower" {
  set_time_limit(10m)
  var voyage = scouting_voyage()
  if each(true, false) {
    stone = voyage.world.raft.scouts.visit?.islet else panic("it's held")
    way = stone.outward(center_of(voyage.world))
    for k in 0..=12 {
      place = stone.at + way * (stone.radius + 4) + way.perpendicular() * F32(k * 3 - 18)
      voyage.step(Pointer { uv: uv_of(voyage.world, place), is_pressed: k < 12, tool: :leaf })
    }
  } else {
    voyage.world.start_rain()
  }

  voyage.wait_until(1, now => not is_holding(now))
  expect not on_stones(voyage.world).is_empty()
  voyage.wait_until(4, now => on_stones(now).is_empty())
  voyage.wait(10)
  expect on_stones(voyage.world).is_empty()
  voyage.expect_landing()
}

test "the raft leaves a stone for a stem" {
  set_time_limit(10m)
  var voyage = scouting_voyage()
  middle = center_of(voyage.world)
  voyage.hold_stem_at(middle - river.downstream(middle).normalize_or_zero() * 24)
  voyage.wait_until(2, now => not is_holding(now))
  voyage.wait_until(25, now => is_caught(now))
  voyage.expect_landing()
}

test "a stone that has been tried is tried again in the next search" {
  var scouts = Scouts(), shore = Shore(), ants = Ants.new(1, vec2(5.5, 0))
  expect ants.colony.become(100, :hull)
  islets = Islets { all: [Islet { stone: 7, at: Vec2.zero(), radius: 5 }] }
  heart = Trail.to([100], ants.colony.grips)
  for (is_arm, is_new_search, holds) in [
    (false, false, false), (true, false, true), (true, false, false), (true, true, true),
  ] {
    if is_new_search { scouts.forget() }
    scouts.tend(ants, edit shore, islets, heart, _ => is_arm)
    expect (scouts.visit is not none) == holds
    scouts.let_go(ants, edit shore)
  }
}

test "a stone that's met before the raft is clear of the last is passed over" {
  var scouts = Scouts(), shore = Shore(), ants = Ants.new(1, vec2(5.5, 0))
  expect ants.colony.become(100, :hull) and ants.colony.become(101, :hull)
  (first, second) =
    (Islet { stone: 1, at: Vec2.zero(), radius: 5 }, Islet { stone: 2, at: vec2(40, 0), radius: 5 })
  (islets, heart) = (Islets { all: [first, second] }, Trail.to([100, 101], ants.colony.grips))
  scouts.tend(ants, edit shore, islets, heart, _ => true)
  expect scouts.visit?.islet == first
  scouts.let_go(ants, edit shore)

  is_clear = each(true, false)
  ants.bodies[101].at = vec2(34.5, 0)
  if is_clear { ants.bodies[100].at = vec2(8, 0) }
  scouts.tend(ants, edit shore, islets, heart, _ => true)
  expect (scouts.visit?.islet == second) == is_clear
}
