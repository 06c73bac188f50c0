// The part of the world that the window shows.
import shading { Camera2d, Vec2, vec2 }

// A wide window is this many units high.
const usual_span: F32 = 68

// `aspect` is the window's width over its height.
pub data Camera { center: Vec2, aspect: F32 = 1.6 }

pub fn Camera.view(self) -> Camera2d {
  // A tall window zooms out, so that the raft still fits across it.
  size = vec2(@aspect, 1) * usual_span * max(1, 0.8 / @aspect)
  Camera2d { top_left: @center - size / 2, size }
}
