// Everything that moves. It needs no GPU, and scene.stet draws it.
import shading { Vec2 }
import ./ants { Ants, step_seconds }
import ./arms { Arms }
import ./brood
import ./camera { Camera }
import ./deck
import ./flow { Flow }
import ./grips { AntId, ant_count }
import ./hand { Hand, Pointer }
import ./hull
import ./launch
import ./leaf { Leaf }
import ./river
import ./surface { Surface }
import ./swimmers
import ./trail { Trail }
import ./treadmill

pub type World {
  pub readonly ants: Ants,
  pub readonly arms: Arms = Arms(),
  pub readonly camera: Camera,
  pub readonly surface: Surface = Surface(),
  pub readonly leaf: Leaf = Leaf {},
  pub readonly time: F64 = 0.0,
  hand: Hand = Hand(),
  flow: Flow = Flow(),
  // The middle of the raft, and the trail that leads there.
  center: Vec2,
  heart: Trail = Trail.nowhere(),
}

pub fn World.new(seed: Int) -> World {
  center = river.midstream(-1.7)
  World { ants: launch.raft(seed, center), camera: Camera { center }, center }
}

// `aspect` is the window's width over its height.
pub fn World.resize(edit self, aspect: F32) { @camera.aspect = aspect }

pub fn World.step(edit self, pointer: Pointer = Pointer {}) {
  @time += step_seconds
  @ants.begin_step()
  @obey(pointer)
  @flow.step()
  @surface.step(@flow, @camera.view(), @ants.steps)
  @move_ants()
  @camera.center = @camera.center.mix(@center, step_seconds)
}

fn World.obey(edit self, pointer: Pointer) {
  @hand.follow(pointer, @camera.view())
  @leaf.step(@hand, @hand.is_pressed and pointer.tool == :leaf, edit @ants, edit @flow)
  if not @hand.is_pressed { return }
  if @hand.has_just_pressed { @surface.splash(@hand.at, 11) }

  speed = @hand.velocity.length()
  if speed < 3 or @ants.steps % 4 != 0 { return }
  @surface.splash(@hand.at, 5 + min(speed, 100) / 20)
  if pointer.tool == :stir { @flow.stir(@hand.at, @hand.velocity * (9 / (speed + 45))) }
}

fn World.move_ants(edit self) {
  if @ants.steps % 6 == 1 { @find_heart() }
  if @ants.steps % arms.period == 4 { @arms.tend(edit @ants, @center, 31) }
  for ant in 0..ant_count {
    if @ants.is_turn_of(ant, 6) { @feel_water(ant) }
  }

  hull.step(edit @ants)
  swimmers.step(edit @ants, @center)
  deck.step(edit @ants, (edit ants, ant, host) => {
    if brood.nurse(edit ants, ant, host, @heart) { return }
    if @arms.guide(edit ants, ant, host) { return }

    // Idle ants keep off the arms, which leaves the way clear for scouts.
    if @heart.reaches(host) and @heart.steps[host] > 19 {
      deck.follow(edit ants, ant, host, @heart)
    } else {
      deck.wander(edit ants, ant, host)
    }
  })

  treadmill.step(edit @ants, @heart, @arms)
}

fn World.find_heart(edit self) {
  @center = @ants.hull_center() else @center
  middle: List<AntId> = if @ants.nearest_hull(@center) is some(ant) { [ant] } else { [] }
  @heart = Trail.to(middle, @ants.colony.grips)
}

fn World.feel_water(edit self, ant: AntId) {
  if @ants.colony.roles[ant] is not :hull | :swimming { return }

  at = @ants.bodies[ant].at
  var water = @flow.velocity(at)

  // A piece that has been cut off paddles back toward the rest.
  if @ants.is_hull(ant) and not @heart.reaches(ant) {
    water += (@center - at).normalize_or_zero() * 1.6
  }

  if river.height(at) > 0 { water = river.landward(at) * -3 }
  @ants.bodies[ant].water = water
}
