// The part of the colony that's ashore, and the tower that it builds.
import shading { Vec2, mix }
import ./ants { Ants, step_seconds }
import ./chores { Chore, carry_on, fall_in }
import ./colony { young_count }
import ./errands
import ./grips { AntId, ant_count }
import ./islets { Islet, Islets }
import ./river
import ./stems { Stems }
import ./tower { Tower, size_for }
import ./weather { Weather }

// An ant's chore means nothing unless it's ashore.
pub type Shore {
  pub readonly tower: Tower? = none,
  pub readonly chores: List<Chore> = List.filled(ant_count, Chore.marching),
}

pub fn Shore.new() -> Shore { Shore {} }

// Takes in an ant that has reached land, or a stem. The first one chooses where the tower will
// stand.
pub fn Shore.receive(
  edit self,
  edit ants: Ants,
  ant: AntId,
  landing: Vec2,
  stem: Int?,
  level: F32,
) {
  if not ants.become(ant, :ashore) { return }
  @chores[ant] = if stem is some(id) { :crossing(id, 1) } else { :marching }
  if stem is none { ants.bodies[ant].hop_to(landing) }
  ants.bodies[ant].arm = none
  if @tower is none { @tower = Tower.near(landing, level) }
}

// A rider climbs on to a stone. That's no landing, so it starts no tower.
pub fn Shore.receive_scout(edit self, edit ants: Ants, ant: AntId, islet: Islet) {
  if not ants.become(ant, :ashore) { return }
  @chores[ant] = :on_stone(errands.look_over(edit ants, islet))
  edit body = ants.bodies[ant]
  body.hop_to(islet.at + islet.outward(body.at) * (islet.radius * 0.9))
  body.arm = none
}

// Each scout runs for `place`, which is at the edge of its stone.
pub fn Shore.recall_scouts(edit self, ants: Ants, place: Vec2) {
  for ant, edit chore in @chores {
    if chore is :on_stone(:scouting(_)) { chore = :on_stone(:leaving(place - ants.bodies[ant].at)) }
  }
}

pub fn Shore.has_ants_on_stones(self, ants: Ants) -> Bool {
  for ant, chore in @chores {
    if chore is :on_stone(_) and ants.colony.roles[ant] is :ashore { return true }
  }

  false
}

pub fn Shore.has_ants_on_stem(self, stem: Int) -> Bool {
  @chores.any(chore => chore is :crossing(id, _) and id == stem)
}

// The tower shudders if it's touched.
pub fn Shore.jostle(edit self, at: Vec2) {
  if edit @tower is some(tower) and tower.covers(at) { tower.alarm = min(tower.alarm + 0.08, 1.6) }
}

pub fn Shore.step(edit self, edit ants: Ants, stems: Stems, weather: Weather, islets: Islets) {
  for ant, edit chore in @chores {
    if chore is :on_stone(errand) and ants.colony.roles[ant] is :ashore {
      chore = :on_stone(errands.carry_on(edit ants, ant, errand, islets))
    }
  }

  var tower = @tower else return
  if weather.is_raining() and ants.steps % 6 == 0 { @send_nurse(ants) }

  var builders = 0
  for ant in 0..ant_count {
    if ants.colony.roles[ant] is not :ashore { continue }
    @chores[ant] = carry_on(edit ants, ant, @chores[ant], tower, stems, weather, islets)
    if @chores[ant] is :climbing(..) | :bearing(..) { builders += 1 }
  }

  @float_marchers(edit ants, weather, islets)
  tower.age += step_seconds
  tower.size = mix(tower.size, size_for(builders), 0.03)
  tower.alarm = mix(tower.alarm, weather.gloom * 0.6, step_seconds)
  is_deserted = not ants.colony.roles.has(:ashore)
  @tower = if is_deserted { none } else { tower }
}

// A marcher that's out of its depth swims, unless the young on land need it to fetch them.
fn Shore.float_marchers(edit self, edit ants: Ants, weather: Weather, islets: Islets) {
  wading_depth: F32 = if weather.is_raining() { 0.5 } else { 2.5 }
  for ant in 0..ant_count {
    if ants.colony.roles[ant] is not :ashore or @chores[ant] is not :marching { continue }
    if river.height(ants.bodies[ant].at) >= weather.level - wading_depth { continue }
    if ants.colony.carried_by(ant) is not none or @has_spare_adult(ants) {
      @chores[ant] = fall_in(edit ants, ant, islets)
    }
  }
}

// Whether the adults on the ground outnumber the young that are lying there or in their jaws.
fn Shore.has_spare_adult(self, ants: Ants) -> Bool {
  var adults = 0
  for ant in 0..ant_count {
    if @is_on_ground(ants, ant) { adults += 1 }
  }

  young = ants.colony.young.count(
    cradle => cradle is :on_land(_) or (cradle is :carried(ant) and @is_on_ground(ants, ant))
  )
  adults > young
}

// An ant that's on a stem may yet fall in, and one that's on a stone soon will.
fn Shore.is_on_ground(self, ants: Ants, ant: AntId) -> Bool {
  ants.colony.roles[ant] is :ashore and @chores[ant] is not :crossing(..) | :on_stone(_)
}

// Sends the lowest free ant for one of the young that nobody is fetching yet.
fn Shore.send_nurse(edit self, ants: Ants) {
  for young in 0..young_count {
    if ants.colony.young[young] is not :on_land(_) or @chores.has(:fetching(young)) { continue }

    free = List.filled_by(ant_count, ant => ant).filter(ant => @is_free(ants, ant))
    if free.min_by(ant => ants.bodies[ant].height) is some(nurse) {
      @chores[nurse] = :fetching(young)
    }

    return
  }
}

fn Shore.is_free(self, ants: Ants, ant: AntId) -> Bool {
  @is_on_ground(ants, ant) and @chores[ant] is not :fetching(_) and ants.is_idle(ant)
}
