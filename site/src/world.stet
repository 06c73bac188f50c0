// Everything that moves. It needs no GPU, and scene.stet draws it.
import shading { Vec2 }
import ./ants { Ants, step_seconds }
import ./arms { Arms }
import ./brood
import ./camera { Camera }
import ./deck
import ./flow { Flow }
import ./grips { ant_count }
import ./hand { Hand, Pointer }
import ./hull
import ./launch
import ./river
import ./surface { Surface }
import ./trail { Trail }
import ./treadmill

pub type World {
  pub readonly ants: Ants,
  pub readonly arms: Arms = Arms(),
  pub readonly camera: Camera,
  pub readonly surface: Surface = Surface(),
  pub readonly hand: Hand = Hand(),
  flow: Flow = Flow(),
  // The trail to the middle of the raft.
  heart: Trail = Trail.nowhere(),
  pub readonly time: F64 = 0.0,
}

pub fn World.new(seed: Int) -> World {
  center = river.midstream(-1.7)
  World { ants: launch.raft(seed, center), camera: Camera { center } }
}

// `aspect` is the window's width over its height.
pub fn World.resize(edit self, aspect: F32) { @camera.aspect = aspect }

pub fn World.step(edit self, pointer: Pointer = Pointer { uv: Vec2.zero(), is_pressed: false }) {
  @time += step_seconds
  @hand.follow(pointer, @camera.view())
  if @hand.is_pressed { @stir() }
  @flow.step()
  @surface.step(@flow, @camera.view(), @ants.steps)

  @ants.begin_step()
  @feel_water()
  hull.step(edit @ants)
  if @ants.steps % 6 == 2 { @find_heart() }
  if @ants.steps % arms.period == 4 {
    @arms.tend(edit @ants, @ants.hull_center() else @camera.center, 31)
  }

  deck.step(edit @ants, (edit ants, ant, host) => {
    if brood.nurse(edit ants, ant, host, @heart) { return }
    if @arms.guide(edit ants, ant, host) { return }

    // Idle ants keep off the arms, which leaves the way clear for scouts.
    if @heart.reaches(host) and @heart.steps[host] > 19 {
      deck.follow(edit ants, ant, host, @heart)
    } else {
      deck.wander(edit ants, ant, host)
    }
  })

  treadmill.step(edit @ants, @heart, @arms)
  if @ants.hull_center() is some(center) {
    @camera.center = @camera.center.mix(center, step_seconds)
  }
}

fn World.stir(edit self) {
  if @hand.has_just_pressed { @surface.splash(@hand.at, 11) }

  speed = @hand.velocity.length()
  if speed < 3 or @ants.steps % 4 != 0 { return }
  @flow.stir(@hand.at, @hand.velocity * (9 / (speed + 45)))
  @surface.splash(@hand.at, 5 + min(speed, 100) / 20)
}

fn World.feel_water(edit self) {
  for ant in 0..ant_count {
    if @ants.is_turn_of(ant, 6) {
      @ants.bodies[ant].water = @flow.velocity(@ants.bodies[ant].at)
    }
  }
}

fn World.find_heart(edit self) {
  center = @ants.hull_center() else return
  @heart =
    Trail.to(if @ants.nearest_hull(center) is some(ant) { [ant] } else { [] }, @ants.colony.grips)
}
