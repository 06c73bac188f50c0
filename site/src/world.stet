// Everything that moves. It needs no GPU, and scene.stet draws it.
import shading { Vec2 }
import ./ants { Ants, step_seconds }
import ./camera { Camera, Panels }
import ./colony { Colony }
import ./flow { Flow }
import ./grips { AntId }
import ./hand { Hand, Pointer }
import ./launch
import ./leaf { Leaf }
import ./paint { Paint }
import ./raft { Raft, Surroundings }
import ./river
import ./shore { Shore }
import ./stems { Stems }
import ./stones { Stones }
import ./surface { Surface }
import ./weather { Weather }

// The raft starts at this angle around the river.
const launch_angle: F32 = -0.55

pub type World {
  pub readonly ants: Ants,
  pub readonly raft: Raft,
  pub readonly shore: Shore = Shore(),
  pub readonly stems: Stems = Stems(),
  pub readonly stones: Stones,
  pub readonly weather: Weather = Weather(),
  pub readonly camera: Camera,
  pub readonly surface: Surface = Surface(),
  pub readonly hand: Hand = Hand(),
  pub readonly leaf: Leaf = Leaf {},
  pub readonly paint: Paint? = none,
  pub readonly time: F64 = 0.0,
  flow: Flow = Flow(),
}

pub fn World.new(seed: Int) -> World {
  claim Colony.new.calls.size <= 1  // So there's no spare one for a step to swap in.

  center = river.midstream(launch_angle)
  ants = launch.raft(seed, center)
  stones = Stones.scatter(seed, launch_angle, ants)
  World { ants, stones, raft: Raft(center), camera: Camera { center } }
}

// `aspect` is the window's width over its height.
pub fn World.set_view(edit self, aspect: F32, is_close_up: Bool, panels: Panels = Panels {}) {
  (@camera.aspect, @camera.is_close_up, @camera.panels) = (aspect, is_close_up, panels)
}

// Where the painted ant is drawn.
pub fn World.painted_at(self) -> Vec2? { @ants.bodies[(try @paint).ant].shown_at() }

pub fn World.start_rain(edit self) { @weather.start_rain() }

pub fn World.step(edit self, pointer: Pointer = Pointer {}) {
  // A colony can't be copied either, so a step can only change the one that the world began with.
  claim never uses Colony.new

  // So an ant's riders can always reach the backs that it leaves them to.
  claim never uses Colony.leave_hull except [Ants.leave_hull]

  // So no ant steps to a back that it can't reach.
  claim never uses Colony.become except [Ants.become, Ants.leave_hull, Ants.end_step]

  // Whatever the viewer does, an ant is only held or borne by ants that are near it.
  claim every a: AntId, b: AntId {
    if @ants.colony.grips.holds(a, b) { @ants.are_near(a, b) }
  }

  claim every ant: AntId {
    if @ants.colony.roles[ant] is :riding(host) { @ants.are_near(ant, host) }
  }

  // The paint stays on the same ant until the next press with Paint, and only that puts any on.
  spec is_dab = pointer.tool == :paint and (old @hand).is_new_press(pointer)
  claim if not is_dab { @paint?.ant == (old @paint)?.ant }

  // The painted ant's role and the census are both the colony's as the step began.
  claim if @paint is some(paint) { paint.role == (old @ants).colony.roles[paint.ant] }
  claim @ants.census == (old @ants).colony.census()

  @time += step_seconds
  @hand.follow(pointer, @camera.view())

  // The ants haven't moved yet, so they're still where the viewer saw them.
  if @hand.has_just_pressed and @hand.is_using(:paint) { @paint = Paint.dab(@ants, @hand.at) }
  @ants.begin_step()
  if edit @paint is some(paint) { paint.step(edit @ants) }
  @stems.step(@hand, @camera, @ants, @raft.moorings, @shore, @weather)
  @stones.step()
  @obey()
  @flow.step()
  @weather.step(@ants, @shore.tower)
  dry_stones = @stones.islets(@weather.level)
  @surface.step(@flow, dry_stones, @camera.view(), @ants.steps)
  @surface.rain(@weather.gloom, @camera.view(), @ants.steps)

  islets = dry_stones.felt_by(@ants)
  around = Surroundings { flow: @flow, islets, stems: @stems, weather: @weather }
  @raft.step(edit @ants, edit @shore, around)
  @shore.step(edit @ants, @stems, @weather, islets)

  // The raft did this partway through its step, but since then riders have walked and joined the
  // edge, and ants have taken to the water.
  dry_stones.keep_out(edit @ants)
  @ants.end_step()
  @camera.follow(@ants, @shore.tower, @raft.is_torn(@ants), painted: @painted_at())
}

// Works the tools, apart from Paint and Grass, which have had their turns.
fn World.obey(edit self) {
  @leaf.step(@hand, @hand.is_using(:leaf), edit @ants, edit @flow)
  if not @hand.is_pressed or @hand.is_using(:paint) { return }
  if @hand.has_just_pressed { @surface.splash(@hand.at, 11) }
  if @hand.has_just_pressed and @hand.is_using(:stone) { @drop_stone() }
  @shore.jostle(@hand.at)

  speed = @hand.velocity.length()
  if speed < 3 or @ants.steps % 4 != 0 { return }
  @surface.splash(@hand.at, 5 + min(speed, 100) / 20)
  if @hand.is_using(:stir) { @flow.stir(@hand.at, @hand.velocity * (9 / (speed + 45))) }
}

fn World.drop_stone(edit self) {
  if not @stones.drop(@hand.at, @ants) { return }
  for reach in [16, 22, 30] { @surface.splash(@hand.at, F32(reach)) }
}
