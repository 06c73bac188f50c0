// Who is holding on to whom. A grip is always mutual, so it works as a link in the raft.

pub const ant_count = 1200

// An ant has six legs and its jaws to hold on with.
pub const most_grips = 7

pub type AntId = Int where 0 <= it < ant_count

pub type Grips { held: List<List<AntId>> } where held.size == ant_count
  // No ant holds itself, and whoever it holds is holding it too.
  claim every a: AntId, b: AntId {
    if @held[a].has(b) { a != b and @held[b].has(a) }
  }
  // No grip is listed twice, so no neighbor's support is counted twice.
  claim every a: AntId, b: AntId { @held[a].count(other => other == b) <= 1 }
  // No ant holds a crowd, which also limits the work of moving the hull.
  claim every a: AntId { @held[a].size <= most_grips }

pub fn Grips.new() -> Grips {
  claim every a: AntId, b: AntId { not result.holds(a, b) }

  Grips { held: List.filled(ant_count, List<AntId>()) }
}

pub fn Grips.of(self, ant: AntId) -> [AntId] { @held[ant] }

pub fn Grips.holds(self, a: AntId, b: AntId) -> Bool { @held[a].has(b) }

pub fn Grips.is_full(self, ant: AntId) -> Bool { @held[ant].size >= most_grips }

pub spec fn is_pair(x: AntId, y: AntId, a: AntId, b: AntId) -> Bool {
  (x == a and y == b) or (x == b and y == a)
}

// Two ants can take hold of each other if both have a grip to spare.
pub spec fn Grips.can_link(self, a: AntId, b: AntId) -> Bool {
  a != b and @of(a).size < most_grips and @of(b).size < most_grips
}

pub fn Grips.link(edit self, a: AntId, b: AntId) {
  claim every x: AntId, y: AntId {
    @holds(x, y) == ((old self).holds(x, y) or ((old self).can_link(a, b) and is_pair(x, y, a, b)))
  }

  if a == b or @holds(a, b) or @is_full(a) or @is_full(b) { return }
  @held[a].push(b)
  @held[b].push(a)
}

pub fn Grips.unlink(edit self, a: AntId, b: AntId) {
  claim every x: AntId, y: AntId {
    @holds(x, y) == ((old self).holds(x, y) and not is_pair(x, y, a, b))
  }

  @held[a].retain(other => other != b)
  @held[b].retain(other => other != a)
}

pub fn Grips.unlink_all(edit self, ant: AntId) {
  claim every x: AntId, y: AntId {
    @holds(x, y) == ((old self).holds(x, y) and x != ant and y != ant)
  }

  while @held[ant].last() is some(other) {
    invariant every x: AntId, y: AntId {
      if @holds(x, y) { (old self).holds(x, y) }
    }

    invariant every x: AntId, y: AntId {
      if (old self).holds(x, y) and x != ant and y != ant { @holds(x, y) }
    }

    @unlink(ant, other)
  }
}
