import shading { vec2 }

type Finger = thumb | index
type Happening = press(Finger, Tool) | move(Finger) | lift(Finger) | step

data Stroke { from: Vec2, to: Vec2, tool: Tool, is_over: Bool = false }

// The strokes that the world would feel. A place's y says whose it is, so it mustn't change in one.
fn strokes_in(pointers: [Pointer]) -> List<Stroke> {
  var felt = List<Stroke>()
  for pointer in pointers {
    if edit felt.last() is some(stroke) and not stroke.is_over {
      if pointer.is_pressed { stroke.to = pointer.uv } else { stroke.is_over = true }
      expect stroke.to.y == stroke.from.y
    } else if pointer.is_pressed {
      felt.push(Stroke { from: pointer.uv, to: pointer.uv, tool: pointer.tool })
    }
  }

  felt
}

test "the world feels each stroke from its start to its end, wherever the steps fall" (
  happenings: List<Happening>,
) {
  var strokes = Strokes(), drawn = List<Stroke>(), pointers = List<Pointer>()
  var newest: Finger? = none
  for k, happening in happenings {
    match happening {
      :press(finger, tool) => {
        uv = vec2(F32(k), F32(Int(finger)))
        strokes.press(Int(finger), uv, tool)
        for edit stroke in drawn { stroke.is_over = true }
        drawn.push(Stroke { from: uv, to: uv, tool })
        newest = finger
      }
      :move(finger) => {
        uv = vec2(F32(k), F32(Int(finger)))
        strokes.move(Int(finger), uv)
        if newest == finger { drawn[drawn.size - 1].to = uv }
      }
      :lift(finger) => {
        strokes.lift(Int(finger))
        if newest == finger { (drawn[drawn.size - 1].is_over, newest) = (true, none) }
      }
      :step => pointers.push(strokes.next())
    }
  }

  for _ in 0..3 * drawn.size { pointers.push(strokes.next()) }
  expect strokes_in(pointers) == drawn
}
