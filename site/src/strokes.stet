// Turns the page's presses, moves and lifts into one pointer for each step of the world.
import shading { Vec2 }
import ./hand { Pointer, Tool }

// A stroke can begin and end between two steps, so its ends wait for steps of their own. `owner` is
// the id of the finger or mouse that's drawing one.
pub type Strokes {
  now: Pointer = Pointer {},
  owner: Int? = none,
  waiting: Deque<Pointer> = Deque(),
}

pub fn Strokes.new() -> Strokes { Strokes {} }

// There's only one hand, so a new press ends the stroke before it.
pub fn Strokes.press(edit self, id: Int, uv: Vec2, tool: Tool) {
  if @owner is some(earlier) { @lift(earlier) }
  (@now, @owner) = (Pointer { uv, is_pressed: true, tool }, id)
  @waiting.push_back(@now)
}

pub fn Strokes.move(edit self, id: Int, uv: Vec2) {
  if @owner == id { @now.uv = uv }
}

pub fn Strokes.lift(edit self, id: Int) {
  if @owner != id { return }
  @waiting.push_back(@now)
  (@now.is_pressed, @owner) = (false, none)
  @waiting.push_back(@now)
}

pub fn Strokes.next(edit self) -> Pointer { @waiting.pop_front() else @now }
