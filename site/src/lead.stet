// Where the viewer is leading a stem. That's to the hand, until the ants have caught it. Then it
// goes by the hand's own movement alone, so the view can't snatch it from them.
import shading { Vec2 }
import ./ants { no_faster_than, step_seconds }
import ./camera { Camera }
import ./hand { Hand }

// The raft can be towed at this speed.
const gentle_speed: F32 = 3

// A caught stem eases through a jerk of up to this much of the window, such as an arrow key's.
const give: F32 = 0.035

// `slack` leads from `at` to the hand. `pull` is the part of that which the hand has moved by
// itself, and a caught stem has still to follow.
pub type Lead { pub readonly at: Vec2, slack: Vec2 = Vec2.zero(), pull: Vec2 = Vec2.zero() }

pub fn Lead.new(at: Vec2) -> Lead { Lead { at } }

// It catches up gently, after the ants have done with it or a close-up has dashed away.
pub fn Lead.follow(edit self, hand: Hand, camera: Camera) {
  @slack = eased(@slack + camera.glide * step_seconds)
  (@at, @pull) = (hand.at - @slack, Vec2.zero())
}

pub fn Lead.tow(edit self, hand: Hand, camera: Camera) {
  pull = @pull + hand.velocity * step_seconds

  // A view that closes in mustn't jerk it either.
  longest = max(camera.view().size.length() * give, @pull.length())
  @pull = no_faster_than(longest, eased(pull))
  @at += pull - @pull
  @slack = hand.at - @at
}

// What's left of a gap after one gentle step.
fn eased(gap: Vec2) -> Vec2 { gap - no_faster_than(gentle_speed * step_seconds, gap) }
