// Turns the page's presses, moves and lifts into one pointer for each step of the world.
import shading { Vec2 }
import ./hand { Pointer, Tool }

pub type Strokes { now: Pointer = Pointer {}, was_pressed: Bool = false }

pub fn Strokes.new() -> Strokes { Strokes {} }

pub fn Strokes.press(edit self, _id: Int, uv: Vec2, tool: Tool) {
  @now = Pointer { uv, is_pressed: true, tool }
  @was_pressed = true
}

pub fn Strokes.move(edit self, _id: Int, uv: Vec2) { @now.uv = uv }

pub fn Strokes.lift(edit self, _id: Int) { @now.is_pressed = false }

// A tap can begin and end between two steps, and still has to count.
pub fn Strokes.next(edit self) -> Pointer {
  was_pressed = replace(edit @was_pressed, false)
  Pointer { ..@now, is_pressed: @now.is_pressed or was_pressed }
}
