// The drags and the meetings with stones whose work test/work.stet measures, since a test can't
// count its own.
import shading { vec2 }
import ./hand { Pointer }
import ./testing/survey { touches, uv_of }
import ./world { World }

// The raft is left alone until `start` seconds have gone by. A stem is then held at its right edge
// for a second, and takes `steps` to go across to `end`, as a fraction of the window's width.
data Drag { seed: Int, start: Int, end: F32, steps: Int }

const drags = [
  Drag { seed: 1, start: 2, end: 0.35, steps: 30 },
  Drag { seed: 2, start: 2, end: 0.35, steps: 60 },
  Drag { seed: 3, start: 2, end: 0.35, steps: 120 },
  Drag { seed: 4, start: 2, end: 0.35, steps: 240 },
  Drag { seed: 5, start: 2, end: 0.15, steps: 30 },
  Drag { seed: 6, start: 2, end: 0.15, steps: 60 },
  Drag { seed: 7, start: 2, end: 0.15, steps: 120 },
  Drag { seed: 8, start: 2, end: 0.15, steps: 240 },
  Drag { seed: 1, start: 30, end: 0.35, steps: 60 },
  Drag { seed: 2, start: 30, end: 0.15, steps: 30 },
]

// Plays a voyage until `seconds` after the press. At -1, it stops a second before.
fn Drag.play(self, seconds: Int) -> World {
  var world = World.new(@seed)
  for step in -@start * 60..seconds * 60 {
    uv = vec2(0.62, 0.47).mix(vec2(@end, 0.47), (F32(step - 59) / F32(@steps)).clamp(0, 1))
    world.step(Pointer { uv, is_pressed: 0 <= step < 60 + @steps, tool: :grass })
  }

  world
}

// From `start` seconds on, the raft drifts on to its first stone, or is stirred on to it.
data Meeting { seed: Int, start: Int, is_stirred: Bool }

const meetings = [
  Meeting { seed: 6, start: 10, is_stirred: false },
  Meeting { seed: 5, start: 10, is_stirred: false },
  Meeting { seed: 1, start: 2, is_stirred: true },
  Meeting { seed: 8, start: 2, is_stirred: true },
]

fn Meeting.play(self, seconds: Int) -> World {
  var world = World.new(@seed)
  for step in -@start * 60..seconds * 60 {
    (middle, k) = (world.raft.center, step.floor_mod(9))
    place = middle + (world.stones.all[0].at - middle).normalize_or_zero() * F32(k * 4 - 18)
    world.step(Pointer { uv: uv_of(world, place), is_pressed: @is_stirred and step >= 0 and k < 8 })
  }

  world
}

// The script learns the work of each second by subtracting one of these cases from the next.
fn play_each_trial() {
  (k, seconds) = (each(0..drags.size + meetings.size), each(-1..=8))
  _ = if k < drags.size { drags[k].play(seconds) } else { meetings[k - drags.size].play(seconds) }
}

test "each drag that's measured takes hold of the raft" {
  drag = each(drags)
  expect not drag.play(0).raft.is_moored() and drag.play(1).raft.is_moored()
}

test "each meeting that's measured starts clear of its stone, and then touches it" {
  meeting = each(meetings)
  (before, after) = (meeting.play(0), meeting.play(7))
  expect not touches(before, before.stones.all[0]) and touches(after, after.stones.all[0])
}
