// A stem that the ants have caught, under a pointer that moves across the window as a viewer's
// does.
import shading { Vec2, vec2 }
import ./hand { Pointer }
import ./handling { Voyage }
import ./world { World }

fn is_caught(world: World) -> Bool { world.raft.moorings.holds.any(hold => hold.stem == 1) }

fn hold(edit voyage: Voyage, uv: Vec2) {
  voyage.step(Pointer { uv, is_pressed: true, tool: :grass })
}

fn hold_until_caught(edit voyage: Voyage, uv: Vec2) {
  deadline = voyage.world.time + 10
  while not is_caught(voyage.world) {
    hold(edit voyage, uv)
    expect voyage.world.time < deadline
  }
}

test "a stem that's held still keeps its hold" {
  var voyage = Voyage(each(0..4), 5)
  hold_until_caught(edit voyage, vec2(0.6, 0.35))
  for _ in 0..15 * 60 {
    hold(edit voyage, vec2(0.6, 0.35))
    expect is_caught(voyage.world)
  }
}
