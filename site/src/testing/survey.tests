// The questions that tests ask about a world. None of them changes it.
import shading { Vec2 }
import ../ants { Ants }
import ../colony { Cradle }
import ../grips { AntId, ant_count }
import ../river
import ../stones { Stone }
import ../world { World }

// ## Places

pub fn center_of(world: World) -> Vec2 { world.ants.hull_center() else panic("there's a hull") }

// Where a viewer would aim for the colony, even once it has all landed.
pub fn target_of(world: World) -> Vec2 { world.ants.hull_center() else world.camera.center }

pub fn hull_ant_near(world: World, place: Vec2) -> AntId {
  world.ants.nearest_hull(place) else panic("there's a hull")
}

pub fn middle_ant(world: World) -> AntId { hull_ant_near(world, center_of(world)) }

// The rider that's nearest to a place, which is measured from the middle of the hull.
pub fn rider_near(world: World, offset: Vec2) -> AntId {
  place = center_of(world) + offset
  List
      .filled_by(ant_count, ant => ant)
      .filter(ant => world.ants.colony.roles[ant] is :riding(_))
      .min_by(ant => (world.ants.bodies[ant].at - place).length())
    else panic("there are riders")
}

// Where a place is in the window, which runs from (0, 0) to (1, 1).
pub fn uv_of(world: World, place: Vec2) -> Vec2 {
  (place - world.camera.view().top_left) / world.camera.view().size
}

// The same, but a place that's out of sight is taken to the window's edge.
pub fn uv_in_window(world: World, place: Vec2) -> Vec2 {
  uv_of(world, place).map(share => share.clamp(0, 1))
}

// ## The colony

pub fn strays(world: World) -> Int { world.raft.strays(world.ants) }

// Whether it's in the hull or swimming, on ground that's more than 2 spacings above the water.
pub fn is_aground(world: World, ant: AntId) -> Bool {
  world.ants.colony.roles[ant] is :hull | :swimming
    and river.height(world.ants.bodies[ant].at) > world.weather.level + 2
}

// Whether one of the young went from `before` to `after` in one adult's jaws, within the last step.
// That adult lifted it from its own back, climbed on deck, and laid it on the back that it reached.
pub fn is_laid_at_once(before: Cradle, after: Cradle, world: World) -> Bool {
  before is :on_deck(ant)
    and after is :on_deck(host)
    and world.ants.colony.roles[ant] == :riding(host)
}

// How much water the hull covers for each of its ants, counted in squares of one spacing.
pub fn cover(ants: Ants) -> F32 {
  var squares = Set<(Int, Int)>()
  for ant, body in ants.bodies {
    if not ants.is_hull(ant) { continue }
    squares.add((body.at.x.floor().to_int_clamped(), body.at.y.floor().to_int_clamped()))
  }

  F32(squares.size) / F32(ants.colony.census().hull)
}

// Every ant has reached the tower, and the young are laid at its foot.
pub fn is_in_one_tower(world: World) -> Bool {
  tower = world.shore.tower else return false
  world.ants.census.ashore == ant_count
    and world.ants.colony.young.all(cradle => cradle is :on_land(_))
    and world.ants.bodies.all(body => (body.at - tower.foot).length() < 15)
}

// ## Stems

// Whether the ants are holding a stem. Stems are numbered from 1 as they're offered.
pub fn is_caught(world: World, stem: Int = 1) -> Bool {
  world.raft.moorings.holds.any(hold => hold.stem == stem)
}

pub fn is_on_stem(world: World, ant: AntId) -> Bool {
  world.ants.colony.roles[ant] is :ashore and world.shore.chores[ant] is :crossing(..)
}

// ## Stones

// The stones that any ant could be near.
pub fn stones_nearby(world: World) -> List<Stone> {
  var low = world.ants.bodies[0].at, high = low
  for body in world.ants.bodies { (low, high) = (low.min(body.at), high.max(body.at)) }
  world.stones.all.filter(stone => (stone.at.max(low).min(high) - stone.at).length() < 10)
}

// How far a place is inside the dry part of a stone. It's negative outside, or if there's none.
pub fn depth_in(world: World, stone: Stone, place: Vec2) -> F32 {
  radius = stone.dry_radius(world.weather.level)
  if radius == 0 { -F32.infinity() } else { radius - (place - stone.at).length() }
}

pub fn touches(world: World, stone: Stone) -> Bool {
  for ant, body in world.ants.bodies {
    if world.ants.is_hull(ant) and depth_in(world, stone, body.at) > -1 { return true }
  }

  false
}

// The ants that are standing on a stone, and not on a stem that's over it.
pub fn on_stones(world: World) -> List<Int> {
  stones = stones_nearby(world)
  List.filled_by(ant_count, ant => ant).filter(ant => {
    world.ants.colony.roles[ant] is :ashore
      and world.shore.chores[ant] is not :crossing(..)
      and stones.any(stone => depth_in(world, stone, world.ants.bodies[ant].at) > 0)
  })
}
