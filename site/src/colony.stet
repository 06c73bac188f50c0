// The colony's rules, in whole numbers. Other modules can only change a Colony through these
// methods, so the rules hold however the ants behave.
import ./grips { AntId, Grips, ant_count }

// How many riders one ant of the hull can keep above the water.
pub const capacity = 2

pub type Role = hull | riding(on: AntId) | swimming | ashore

// `loads` says how much each ant has on its back.
pub type Colony {
  pub readonly roles: List<Role>,
  pub readonly loads: List<Size>,
  pub readonly grips: Grips,
}
  // Every ant has exactly one role, so the total never changes.
  where roles.size == ant_count and loads.size == ant_count
  claim every ant: AntId { @loads[ant] == @roles.count(role => role == :riding(ant)) }
  // Only the hull bears riders, and no ant of it bears more than it can float.
  claim every ant: AntId {
    @loads[ant] <= (if @roles[ant] == :hull { capacity } else { 0 })
  }
  claim every a: AntId, b: AntId {
    if @grips.holds(a, b) { @roles[a] == :hull }
  }

pub fn Colony.new() -> Colony {
  Colony {
    roles: List.filled(ant_count, Role.ashore),
    loads: List.filled(ant_count, 0),
    grips: Grips(),
  }
}

pub data Census { hull: Int, riding: Int, swimming: Int, ashore: Int }

pub fn Colony.census(self) -> Census {
  claim result.hull + result.riding + result.swimming + result.ashore == ant_count

  Census {
    hull: @roles.count(role => role is :hull),
    riding: @roles.count(role => role is :riding(_)),
    swimming: @roles.count(role => role is :swimming),
    ashore: @roles.count(role => role is :ashore),
  }
}

// How many more riders this ant could bear.
pub fn Colony.room(self, ant: AntId) -> Int {
  if @roles[ant] == :hull { capacity - @loads[ant] } else { 0 }
}

// How many more riders the ants that it's holding could bear between them.
pub fn Colony.support(self, ant: AntId) -> Int { @grips.of(ant).sum(other => @room(other)) }

// Only ants of the hull hold on to each other, so this does nothing to any others.
pub fn Colony.link(edit self, a: AntId, b: AntId) {
  claim identical(self, Colony { ..old self, grips: @grips })

  if @roles[a] == :hull and @roles[b] == :hull { @grips.link(a, b) }
}

pub fn Colony.unlink(edit self, a: AntId, b: AntId) {
  claim identical(self, Colony { ..old self, grips: @grips })

  @grips.unlink(a, b)
}

// Gives an ant a new role. It's refused for an ant of the hull, which has to `leave_hull`, and for
// a ride on a back that has no room.
pub fn Colony.become(edit self, ant: AntId, role: Role) -> Bool {
  spec has_room = if role is :riding(host) { (old self).room(host) > 0 }
  claim result == ((old @roles)[ant] != :hull and has_room)
  claim if result { @roles == (old @roles).with_item_at(ant, role) }
  claim if not result { identical(self, old self) }
  claim identical(@grips, old @grips)

  if @roles[ant] == :hull { return false }
  if role is :riding(host) and @room(host) == 0 { return false }

  if @roles[ant] is :riding(host) { @loads[host] -= 1 }
  if role is :riding(host) { @loads[host] += 1 }
  @roles[ant] = role
  true
}

// An ant pulls free of the hull and is left swimming, but only if the ants that it's holding have
// room for all of its riders.
pub fn Colony.leave_hull(edit self, ant: AntId) -> Bool {
  claim result == ((old @roles)[ant] == :hull and (old self).support(ant) >= (old @loads)[ant])
  claim if result { @roles[ant] == :swimming } else { identical(self, old self) }

  // Nobody is dropped in the water. Its riders step to ants that it held, and the rest stay put.
  claim every other: AntId {
    if result and (old @roles)[other] == :riding(ant) {
      @roles[other] is :riding(host) and (old @grips).holds(ant, host)
    } else {
      other == ant or @roles[other] == (old @roles)[other]
    }
  }

  if @roles[ant] != :hull or @support(ant) < @loads[ant] { return false }

  while @roles.find(:riding(ant)) is some(rider) {
    host = @grips.of(ant).first_where(other => @room(other) > 0) else panic("there was support")
    _ = @become(rider, :riding(host))
  }

  @grips.unlink_all(ant)
  @roles[ant] = :swimming
  true
}
