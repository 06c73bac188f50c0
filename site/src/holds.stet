// An ant of the hull that has caught hold of something: a bank or a stem for the moorings, or a
// stone for the scouts.
import shading { Vec2 }
import ./ants { Ants }
import ./grips { AntId }
import ./hull
import ./islets { Islets }
import ./stems { Stems }
import ./trail { Trail }

// A stem that's moving faster than this slips from the ants' hold.
const slipping_speed: F32 = 15

// If the ant is holding a stem, `at` is measured from the stem's tip.
pub data Hold { ant: AntId, at: Vec2, stem: Int? = none }

// Where the ants that use this hold will reach the ground, unless its stem has gone.
pub fn Hold.landing(self, stems: Stems) -> Vec2? {
  if @stem is some(id) { stems.find(id)?.root } else { @at }
}

pub fn Hold.velocity(self, stems: Stems) -> Vec2 {
  id = @stem else return Vec2.zero()
  stems.find(id)?.velocity else Vec2.zero()
}

pub fn Hold.slips(self, stems: Stems) -> Bool { @velocity(stems).length() > slipping_speed }

// Where it keeps its ant, unless its stem has gone.
fn Hold.place(self, stems: Stems) -> Vec2? {
  if @stem is some(id) { (try stems.find(id)).tip() + @at } else { @at }
}

// An ant also lets go rather than be drawn on to a stone.
pub fn Hold.is_lost(self, stems: Stems, islets: Islets) -> Bool {
  @slips(stems) or (@place(stems) is some(at) and islets.under(at) is not none)
}

// Puts its ant back where it's holding on, however the hull has pulled at it.
pub fn Hold.pin(self, edit ants: Ants, stems: Stems) {
  at = @place(stems) else return
  (ants.bodies[@ant].at, ants.bodies[@ant].velocity) = (at, @velocity(stems))
}

pub fn can_hold(ants: Ants, ant: AntId) -> Bool { ants.is_hull(ant) and ants.bodies[ant].daze == 0 }

// An ant that's holding on can't be pushed aside, so there's no hold for another that's in its way.
pub fn add_if_clear(edit holds: List<Hold>, hold: Hold, ants: Ants) {
  is_clear = holds.all(other => ants.offset(other.ant, hold.ant).length() >= hull.girth)
  if is_clear { holds.push(hold) }
}

pub fn trail_to(holds: [Hold], ants: Ants) -> Trail {
  Trail.to(holds.map(hold => hold.ant), ants.colony.grips)
}
