// The viewer's pointer, as something that moves through the world.
import shading { Camera2d, Vec2 }
import ./ants { step_seconds }

pub type Tool = stir | grass | leaf | stone | paint

// `uv` runs from (0, 0) to (1, 1) across the window.
pub data Pointer { uv: Vec2 = Vec2.zero(), is_pressed: Bool = false, tool: Tool = :stir }

// The hand follows the pointer smoothly. Its velocity leaves out the camera's own, so a hand that's
// held still stirs nothing. It keeps the tool that it was pressed with until it's lifted.
// `last` is the pointer as it was a step ago.
pub type Hand {
  pub readonly at: Vec2 = Vec2.zero(),
  pub readonly velocity: Vec2 = Vec2.zero(),
  pub readonly is_pressed: Bool = false,
  pub readonly has_just_pressed: Bool = false,
  tool: Tool = :stir,
  uv: Vec2 = Vec2.zero(),
  last: Pointer = Pointer {},
}

pub fn Hand.new() -> Hand { Hand {} }

pub fn Hand.is_using(self, tool: Tool) -> Bool { @is_pressed and @tool == tool }

pub spec fn Hand.is_new_press(self, pointer: Pointer) -> Bool {
  pointer.is_pressed and not @last.is_pressed
}

pub fn Hand.follow(edit self, pointer: Pointer, view: Camera2d) {
  last = replace(edit @last, pointer)
  @has_just_pressed = pointer.is_pressed and not last.is_pressed

  // A finger that lands somewhere new hasn't swept through the water on its way there.
  if @has_just_pressed { (@uv, @tool) = (pointer.uv, pointer.tool) }

  // It trails the pointer, so it stays down for one more step to finish the stroke.
  is_finishing = last.is_pressed and not pointer.is_pressed
  @is_pressed = pointer.is_pressed or is_finishing
  move = if is_finishing { last.uv - @uv } else { (pointer.uv - @uv) * 0.3 }
  @uv += move
  @velocity = move * view.size / step_seconds
  @at = view.top_left + @uv * view.size
}
