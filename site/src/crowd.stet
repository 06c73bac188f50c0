// Finds the ants that are near a place, without looking at all of them.
import shading { Vec2 }
import ./grips { AntId, ant_count }

// Nothing farther away than this is sure to be found.
pub const farthest: F32 = 2

// The cells repeat across the world, so each may also list ants that are far away.
const cells_across = 64

// Each cell's ants form a chain, from `first` through `next`.
pub type Crowd {
  first: List<AntId?> = List.filled(cells_across * cells_across, none),
  next: List<AntId?> = List.filled(ant_count, none),
  is_listed: List<Bool> = List.filled(ant_count, false),
  places: List<Vec2> = List.filled(ant_count, Vec2.zero()),
}

pub fn Crowd.new() -> Crowd { Crowd {} }

fn cell_at(at: Vec2, right: Int = 0, down: Int = 0) -> Int {
  column = (at.x / farthest).floor().to_int_clamped(-9999, 9999) + right
  row = (at.y / farthest).floor().to_int_clamped(-9999, 9999) + down
  row.floor_mod(cells_across) * cells_across + column.floor_mod(cells_across)
}

pub fn Crowd.clear(edit self) {
  @first.fill(none)
  @is_listed.fill(false)
}

// An ant that's been added already stays where it was.
pub fn Crowd.add(edit self, ant: AntId, at: Vec2) {
  if replace(edit @is_listed[ant], true) { return }
  cell = cell_at(at)
  (@next[ant], @places[ant]) = (@first[cell], at)
  @first[cell] = ant
}

pub fn Crowd.near(self, at: Vec2, radius: F32) -> List<AntId> {
  var found = List<AntId>()
  for k in 0..9 {
    var chain = @first[cell_at(at, k % 3 - 1, k / 3 - 1)]
    while chain is some(ant) {
      if (@places[ant] - at).length_squared() < radius * radius { found.push(ant) }
      chain = @next[ant]
    }
  }

  found
}
