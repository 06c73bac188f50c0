// The shape of the tower. It's seen from a little above, so its height runs up the screen.
import shading { Vec2, direction, rgb, sin, vec2 }
import ./blades { Blade }
import ./colony { YoungId }
import ./grips { ant_count }
import ./river

const full_height: F32 = 34
const full_radius: F32 = 8

// A circle on the ground looks this much flatter than it's wide.
const flattening: F32 = 0.6

// `size` runs from 0 to 1 as the colony arrives. `alarm` makes it tremble more.
pub data Tower { foot: Vec2, ground_height: F32 = 0, size: F32 = 0, alarm: F32 = 0, age: F32 = 0 }

// The ants go inland from where they landed, until the whole tower and its nursery will be dry.
pub fn Tower.near(landing: Vec2, level: F32) -> Tower {
  var tower = Tower { foot: landing }
  while river.height(tower.foot) < level + 13 or river.height(tower.nursery()) < level + 6 {
    tower.foot += river.landward(tower.foot)
  }

  Tower { ..tower, ground_height: river.height(tower.foot) }
}

// Once there's a tower, the raft only lands near it. One that's far inland still takes in a stretch
// of the bank.
pub fn is_in_range(foot: Vec2, landing: Vec2) -> Bool {
  (landing - foot).length() < max(34, river.height(foot) + 15)
}

// The size that suits this many ants.
pub fn size_for(count: Int) -> F32 { (F32(count) / F32(ant_count)).sqrt() }

// The place on its surface at `angle` around it and `storey` of the way up, as a point on the
// ground and a height above that. It flares toward the foot, so that each ant bears the same
// weight.
pub fn Tower.surface(self, storey: F32, angle: F32) -> (Vec2, F32) {
  lumps = 1 + 0.13 * sin(angle * 3 + storey * 9) + 0.14 * sin(storey * 21 + angle)
  radius = (full_radius * (1 - storey).powi(2) + 1.1) * (0.15 + @size * 0.85) * lumps
  around = direction(angle) * vec2(radius, radius * flattening)
  (@foot + around + vec2(@sway(storey), 0), storey * full_height * @size)
}

pub fn Tower.covers(self, at: Vec2) -> Bool {
  (at.x - @foot.x).abs() < full_radius and -5 < @foot.y - at.y < full_height * @size
}

// The top left and bottom right of its picture, from the seeds on its stalk down to its nursery.
pub fn Tower.corners(self) -> (Vec2, Vec2) {
  top = @stalk().tip.y - 2
  (vec2(@foot.x - full_radius - 4, min(top, @foot.y - 4)), @nursery() + vec2(full_radius + 2, 3.5))
}

// It leans slowly, and shivers quickly.
fn Tower.sway(self, storey: F32) -> F32 {
  lean = sin(@age * 0.9) * 1.3 + sin(@age * 2.1 - storey * 3) * 0.5
  shiver = sin(@age * 19 - storey * 11) * (0.09 + @alarm * 0.5) * (1.3 + sin(@age * 1.7))
  (lean * storey * (1 + @alarm) + shiver) * storey * @size
}

// The grass stalk that it's built around, which stands up as the ants brace it.
pub fn Tower.stalk(self) -> Blade {
  tip = @foot + vec2(@sway(1.15), -(full_height + 7.5) * @size)
  Blade {
    root: @foot,
    tip,
    width: 0.4,
    color: rgb(0.42, 0.6, 0.08),
    bow: @sway(1) * -0.25,
    lift: 0.5,
  }
}

fn Tower.nursery(self) -> Vec2 { @foot + vec2(1.5, 8) }

// The young are laid in a heap in front of it, in a sunflower's spiral.
pub fn Tower.bed_of(self, young: YoungId) -> Vec2 {
  @nursery() + direction(F32(young) * 2.4) * vec2(0.66, 0.33) * F32(young).sqrt()
}
