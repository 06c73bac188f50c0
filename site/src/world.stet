// Everything that moves. It needs no GPU, and scene.stet draws it.
import ./ants { Ants, step_seconds }
import ./camera { Camera }
import ./grips { ant_count }
import ./hull
import ./launch
import ./river

pub type World {
  pub readonly ants: Ants,
  pub readonly camera: Camera,
  pub readonly time: F64 = 0.0,
}

pub fn World.new(seed: Int) -> World {
  center = river.midstream(-1.7)
  World { ants: launch.raft(seed, center), camera: Camera { center } }
}

// `aspect` is the window's width over its height.
pub fn World.resize(edit self, aspect: F32) { @camera.aspect = aspect }

pub fn World.step(edit self) {
  @time += step_seconds
  @ants.begin_step()
  @feel_water()
  hull.step(edit @ants)
  if @ants.hull_center() is some(center) {
    @camera.center = @camera.center.mix(center, step_seconds)
  }
}

fn World.feel_water(edit self) {
  for ant in 0..ant_count {
    if @ants.is_turn_of(ant, 6) {
      @ants.bodies[ant].water = river.current(@ants.bodies[ant].at)
    }
  }
}
