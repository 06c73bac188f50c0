// How tests drive a world. Every step of a Voyage is checked against the rules in watch.tests.
import shading { Vec2, direction }
import ../grips { AntId }
import ../hand { Pointer, Tool }
import ../river
import ../world { World }
import ./survey { is_in_one_tower, stones_nearby, target_of, touches, uv_of }
import ./watch { Watch }

pub type Voyage { pub world: World, watch: Watch = Watch() }

// It starts once the raft has been left alone for `seconds`.
pub fn Voyage.new(seed: Int, seconds: Int) -> Voyage {
  var world = World.new(seed)
  for _ in 0..seconds * 60 { world.step() }
  Voyage { world }
}

pub fn Voyage.of(take world: World) -> Voyage { Voyage { world } }

pub fn Voyage.step(edit self, pointer: Pointer = Pointer {}) { @watch.step(edit @world, pointer) }

// ## Leaving it alone

pub fn Voyage.wait(edit self, seconds: Int) {
  for _ in 0..seconds * 60 { @step() }
}

// It fails if that takes more than `seconds`. `is_done` is asked once before each step, and once
// after the last.
pub fn Voyage.wait_until(edit self, seconds: Int, is_done: fn(World) -> Bool) {
  deadline = @world.ants.steps + seconds * 60
  while not is_done(@world) {
    expect @world.ants.steps < deadline
    @step()
  }
}

// Waits up to two minutes for a hold, and fails if the raft is still touching a stone 40 seconds
// after it first did. It returns when it first touched each one. `look` is called at every step.
pub fn Voyage.drift_to_bank(edit self, look: fn(World)) -> Map<Int, F64> {
  var touched = Map<Int, F64>()
  @wait_until(120, now => {
    look(now)
    if now.ants.steps % 6 == 1 {
      for stone in stones_nearby(now).filter(stone => touches(now, stone)) {
        expect now.time - touched.get_or_insert(stone.id, now.time) < 40
      }
    }

    now.raft.is_moored()
  })

  touched
}

pub fn Voyage.expect_landing(edit self) { @wait_until(400, is_in_one_tower) }

// ## Using the tools

// Presses for one step, and lifts again.
pub fn Voyage.tap(edit self, tool: Tool, uv: Vec2) {
  @hold(tool, uv)
  @step()
}

// The same, at a place in the world.
pub fn Voyage.tap_at(edit self, tool: Tool, place: Vec2) { @tap(tool, uv_of(@world, place)) }

// Keeps the pointer down and still. It stays down until a step is taken without it.
pub fn Voyage.hold(edit self, tool: Tool, uv: Vec2, steps: Int = 1) {
  for _ in 0..steps { @step(Pointer { uv, is_pressed: true, tool }) }
}

// Moves the pointer in a straight line, and leaves it down.
pub fn Voyage.drag(edit self, tool: Tool, from: Vec2, to: Vec2, steps: Int) {
  for k in 1..=steps { @hold(tool, from.mix(to, F32(k) / F32(steps))) }
}

// Presses, drags for half a second, and rests while the hand catches up.
pub fn Voyage.sweep(edit self, tool: Tool, from: Vec2, to: Vec2) {
  @hold(tool, from)
  @drag(tool, from, to, 30)
  @hold(tool, to, steps: 9)
}

// Leads the stem to a place in the world, however far the view has carried the pointer from it.
pub fn Voyage.hold_stem_at(edit self, place: Vec2) {
  lead = @world.stems.lead
  aim = if @world.hand.is_using(:grass) { place + (lead.slack - lead.pull) } else { place }
  @hold(:grass, uv_of(@world, aim))
}

// Draws the newest stem along, and lets go.
pub fn Voyage.tow(edit self, start: Vec2, velocity: Vec2, seconds: Int) {
  for k in 0..seconds * 60 { @hold_stem_at(start + velocity * (F32(k) / 60)) }
  @step()
}

pub fn Voyage.paint(edit self, ant: AntId) {
  place = @world.ants.bodies[ant].shown_at()
  @tap_at(:paint, place)
  expect @world.paint?.ant == ant
}

// Strokes of Stir that go through the raft again and again. Each takes `period` steps, starts
// `behind` the raft's middle, and is turned aside by the angle `slant`.
pub data Ram { period: Int, length: F32, behind: F32, slant: F32 = 0 }

pub fn Ram.centered(period: Int, length: F32) -> Ram { Ram { period, length, behind: length / 2 } }

// Takes one step of ramming the raft toward a place, or else toward the nearer bank.
pub fn Voyage.ram(edit self, ram: Ram, toward: Vec2? = none) {
  (middle, k) = (target_of(@world), @world.ants.steps % ram.period)
  way = toward.map(place => (place - middle).normalize_or_zero()) else river.landward(middle)
  along = ram.length * F32(k) / F32(ram.period) - ram.behind
  uv = uv_of(@world, middle + way.rotate(direction(ram.slant)) * along)
  @step(Pointer { uv, is_pressed: k != ram.period - 1, tool: :stir })
}
