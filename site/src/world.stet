// Everything that moves. It needs no GPU, and scene.stet draws it.
import ./camera { Camera }
import ./river

pub const step_seconds: F32 = 1.0 / 60.0

pub type World { pub readonly camera: Camera, pub readonly time: F64 = 0.0 }

pub fn World.new() -> World { World { camera: Camera { center: river.midstream(-1.7) } } }

// `aspect` is the window's width over its height.
pub fn World.resize(edit self, aspect: F32) { @camera.aspect = aspect }

pub fn World.step(edit self) {
  @time += step_seconds
  @camera.center += river.current(@camera.center) * step_seconds
}
