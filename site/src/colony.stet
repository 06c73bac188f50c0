// The colony's rules, in whole numbers. Other modules can only change a Colony through these
// methods, so the rules hold however the ants behave.
import ./grips { AntId, Grips, ant_count, is_pair }
import ./laws

must not panic

pub const young_count = 72

// How many riders, adult or young, one ant of the hull can keep above the water.
pub const capacity = 2

pub type YoungId = Int where 0 <= it < young_count

pub type Role = hull | riding(on: AntId) | swimming | ashore

// A place on land, in hundredths of the world's unit.
pub data Spot { x: Int, y: Int }

// Where one of the young is. Nothing else records that, so it's also where it's drawn.
pub type Cradle = carried(by: AntId) | on_deck(on: AntId) | on_land(at: Spot)

// `loads` says how much each ant has on its back. It's unique so that no other module can get
// round the rules by putting back an earlier copy.
pub unique type Colony {
  pub readonly roles: List<Role>,
  pub readonly loads: List<Size>,
  pub readonly grips: Grips,
  pub readonly young: List<Cradle>,
}
  // Every ant has exactly one role, so the total never changes.
  where roles.size == ant_count and loads.size == ant_count and young.size == young_count
  claim every ant: AntId {
    @loads[ant]
      == @roles.count(role => role == :riding(ant))
        + @young.count(cradle => cradle == :on_deck(ant))
  }
  // Only the hull bears riders, and no ant of it bears more than it can float.
  claim every ant: AntId {
    @loads[ant] <= (if @roles[ant] == :hull { capacity } else { 0 })
  }
  claim every a: AntId, b: AntId {
    if @grips.holds(a, b) { @roles[a] == :hull }
  }
  // An adult carries one of the young at a time.
  claim every ant: AntId { @young.count(cradle => cradle == :carried(ant)) <= 1 }
  // These cover each way to change a colony, including any that's added later.
  claim every method { laws.leaves_with_support(old self, self) }
  claim every method { laws.keeps_riders_aboard(old self, self) }
  claim every method { laws.moves_young_by_hand(old self, self) }

// The colony begins ashore, with each of the young in the jaws of one of the first ants.
pub fn Colony.new() -> Colony {
  Colony {
    roles: List.filled(ant_count, Role.ashore),
    loads: List.filled(ant_count, 0),
    grips: Grips(),
    young: List.filled_by(young_count, k => Cradle.carried(k)),
  }
}

pub type Census {
  pub readonly hull: Int,
  pub readonly riding: Int,
  pub readonly swimming: Int,
  pub readonly ashore: Int,
}
  // No other module can make or adjust one, so this holds of whichever the page shows.
  claim @hull + @riding + @swimming + @ashore == ant_count

pub fn Colony.census(self) -> Census {
  Census {
    hull: @roles.count(role => role is :hull),
    riding: @roles.count(role => role is :riding(_)),
    swimming: @roles.count(role => role is :swimming),
    ashore: @roles.count(role => role is :ashore),
  }
}

// How many more riders this ant could bear.
pub fn Colony.room(self, ant: AntId) -> Int {
  claim result == (if @roles[ant] == :hull { 2 - laws.riders_on(self, ant) } else { 0 })

  if @roles[ant] == :hull { capacity - @loads[ant] } else { 0 }
}

// How many more riders the ants that it's holding could bear between them.
pub fn Colony.support(self, ant: AntId) -> Int { @grips.of(ant).sum(other => @room(other)) }

pub fn Colony.young_on(self, ant: AntId) -> YoungId? { YoungId.of(try @young.find(:on_deck(ant))) }

pub fn Colony.carried_by(self, ant: AntId) -> YoungId? {
  YoungId.of(try @young.find(:carried(ant)))
}

// Only ants of the hull hold on to each other, so this does nothing to any others.
pub fn Colony.link(edit self, a: AntId, b: AntId) {
  spec are_hull = (old @roles)[a] == :hull and (old @roles)[b] == :hull
  claim every x: AntId, y: AntId {
    @grips.holds(x, y)
      == ((old @grips).holds(x, y)
        or (are_hull and (old @grips).can_link(a, b) and is_pair(x, y, a, b)))
  }

  claim identical(self, Colony { ..old self, grips: @grips })

  if @roles[a] == :hull and @roles[b] == :hull { @grips.link(a, b) }
}

pub fn Colony.unlink(edit self, a: AntId, b: AntId) {
  claim every x: AntId, y: AntId {
    @grips.holds(x, y) == ((old @grips).holds(x, y) and not is_pair(x, y, a, b))
  }

  claim identical(self, Colony { ..old self, grips: @grips })

  @grips.unlink(a, b)
}

// Gives an ant a new role. It's refused for an ant of the hull, which has to `leave_hull`, and for
// a ride on a back that has no room.
pub fn Colony.become(edit self, ant: AntId, role: Role) -> Bool {
  spec has_room = if role is :riding(host) { (old self).room(host) > 0 }
  claim result == ((old @roles)[ant] != :hull and has_room)
  claim if result { @roles == (old @roles).with_item_at(ant, role) }
  claim if not result { identical(self, old self) }
  claim identical(@grips, old @grips) and @young == old @young

  if @roles[ant] == :hull { return false }
  if role is :riding(host) and @room(host) == 0 { return false }

  if @roles[ant] is :riding(host) { @loads[host] -= 1 }
  if role is :riding(host) { @loads[host] += 1 }
  @roles[ant] = role
  true
}

// An ant pulls free of the hull and is left swimming, but only if the ants that it's holding have
// room for all of its riders.
pub fn Colony.leave_hull(edit self, ant: AntId) -> Bool {
  claim result == laws.may_leave_hull(old self, ant)
  claim @young == old @young
  claim if result { @roles[ant] == :swimming } else { identical(self, old self) }

  // It lets go of every ant that it held, and all the other grips are kept.
  claim every a: AntId, b: AntId {
    if result {
      @grips.holds(a, b) == ((old @grips).holds(a, b) and a != ant and b != ant)
    }
  }

  // Nobody is dropped in the water. Its riders step to ants that it held, and the rest stay put.
  claim every other: AntId {
    if result and (old @roles)[other] == :riding(ant) {
      @roles[other] is :riding(host) and (old @grips).holds(ant, host)
    } else {
      other == ant or @roles[other] == (old @roles)[other]
    }
  }

  if @roles[ant] != :hull or @support(ant) < @loads[ant] { return false }
  if @young_on(ant) is not none { return false }

  while @roles.find(:riding(ant)) is some(rider) {
    invariant @support(ant) >= @loads[ant]

    spec before = self
    host = @grips.of(ant).first_where(other => @room(other) > 0) else panic("there was support")
    _ = @become(rider, :riding(host))
    proof one_place_is_taken(before, self, @grips.of(ant), host)
  }

  @grips.unlink_all(ant)
  @roles[ant] = :swimming
  true
}

// When a rider steps on to `host`, the room on a list of backs falls by one each time it's listed.
proof fn one_place_is_taken(before: Colony, after: Colony, backs: [AntId], host: AntId) {
  require every ant in backs { after.room(ant) == before.room(ant) - Int(ant == host) }
  claim backs.sum(ant => after.room(ant))
    == backs.sum(ant => before.room(ant)) - backs.count(ant => ant == host)

  if backs.size > 0 { one_place_is_taken(before, after, backs[1..], host) }
}

// An ant can reach its own back and the one that it's riding on, or the ground if it's ashore.
pub fn Colony.can_reach(self, ant: AntId, cradle: Cradle) -> Bool {
  claim result == laws.is_at(self, ant, cradle)

  match cradle {
    :on_deck(host) => host == ant or @roles[ant] == :riding(host)
    :on_land(_) => @roles[ant] == :ashore
    :carried(_) => false
  }
}

pub fn Colony.pick_up(edit self, ant: AntId, young: YoungId) -> Bool {
  spec has_free_jaws = not (old @young).has(:carried(ant))
  claim result == (has_free_jaws and (old self).can_reach(ant, (old @young)[young]))
  claim if result { @young == (old @young).with_item_at(young, :carried(ant)) }
  claim if not result { identical(self, old self) }
  claim @roles == old @roles and identical(@grips, old @grips)

  // Young are never taken from another ant's jaws, or from across the raft.
  claim if result {
    match (old @young)[young] {
      :carried(_) => false
      :on_deck(host) => host == ant or @roles[ant] == :riding(host)
      :on_land(_) => @roles[ant] == :ashore
    }
  }

  if @carried_by(ant) is not none or not @can_reach(ant, @young[young]) { return false }

  if @young[young] is :on_deck(host) { @loads[host] -= 1 }
  @young[young] = :carried(ant)
  true
}

// Lays down what an ant is carrying, if it can reach the place and there's room there.
pub fn Colony.put_down(edit self, ant: AntId, place: Cradle) -> Bool {
  spec has_room = if place is :on_deck(host) { (old self).room(host) > 0 }
  spec is_carrying = (old @young).has(:carried(ant))
  claim result == (is_carrying and (old self).can_reach(ant, place) and has_room)
  claim every k, before in old @young {
    @young[k] == (if result and before == :carried(ant) { place } else { before })
  }

  claim @roles == old @roles and identical(@grips, old @grips)

  // A swimmer never lets go of its young, and only an ant that's ashore leaves one on land.
  claim if @roles[ant] == :swimming { not result }
  claim if result and place is :on_land(_) { @roles[ant] == :ashore }

  young = @carried_by(ant) else return false
  if not @can_reach(ant, place) { return false }
  if place is :on_deck(host) {
    if @room(host) == 0 { return false }
    @loads[host] += 1
  }

  @young[young] = place
  true
}
