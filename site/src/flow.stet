// The water's motion: the river's own current, and whatever the viewer has stirred into it.
import shading { Vec2, exp }
import ./ants { no_faster_than, step_seconds, top_speed }
import ./river

const most_swirls = 40

// Water that moves at `velocity` through `at`, and curls back on both sides.
data Swirl { at: Vec2, velocity: Vec2, radius: F32 = 7 }

pub type Flow { swirls: List<Swirl> = [] }

pub fn Flow.new() -> Flow { Flow {} }

pub fn Flow.stir(edit self, at: Vec2, velocity: Vec2) {
  if @swirls.size == most_swirls { _ = @swirls.remove(0) }
  @swirls.push(Swirl { at, velocity })
}

// A swirl travels on, spreading and fading as it goes.
pub fn Flow.step(edit self) {
  for edit swirl in @swirls {
    swirl.at += (swirl.velocity + river.current(swirl.at)) * step_seconds
    swirl.velocity = swirl.velocity * (1 - 0.5 * step_seconds)
    swirl.radius += 1.3 * step_seconds
  }

  @swirls.retain(swirl => swirl.velocity.length() > 0.1)
}

// Just the part of the water's velocity that comes from stirring.
pub fn Flow.stirred(self, at: Vec2) -> Vec2 {
  var sum = Vec2.zero()
  for swirl in @swirls {
    away = (at - swirl.at) / swirl.radius
    if away.length_squared() > 7 { continue }
    curl = away.perpendicular() * (1.3 * swirl.velocity.cross(away))
    sum += (swirl.velocity + curl) * exp(-away.length_squared())
  }

  no_faster_than(top_speed, sum)
}
