# The Raft Looks for Land

This is a small world to watch and play with in a browser. It shows how fire ants survive a flood by becoming their own boat.

Twelve hundred ants drift over a drowned meadow, with their 72 young heaped on top. Bright riders join the edge of the hull, while dark ants below pull free and climb up. Arms grow and shrink until one holds a bank, and the colony files ashore into a trembling tower. Then the rain comes back, the tower melts into a raft, and they set off again.

## Running it
It's written in Stet, and needs a browser that has WebGPU.

    stet run               # serves it at http://127.0.0.1:8080
    stet prove             # proves the claims
    stet test --scripts    # runs the tests, some of them in Chromium

Left alone, the colony lands in a couple of minutes. To bring it ashore sooner:

1. Open the page, and press 2 to choose Grass.
2. Click once on the raft, near its edge. A stem bends down, and the headline reads "They've caught your stem!"
3. Wait while they cross. In under a minute, it reads "Ashore, in a trembling tower."

This does the same without a browser, and prints `cross() => "Ashore, in a trembling tower."`:

```sh
stet eval site/src/news.stet <<'END'
import shading { vec2 }
import ./hand { Pointer }
fn cross() -> Text {
  var world = World.new(3)
  world.step(Pointer { uv: vec2(0.55, 0.45), is_pressed: true, tool: :grass })
  for _ in 0..60 * 60 { world.step() }
  News.of(world).headline
}
cross()
END
```

| Key | Tool | What it does |
|-|-|-|
| 1 | Stir | Drag through the water to push the raft, spin it or tear it from its hold. |
| 2 | Grass | Touch the water to offer a stem. Drag it gently to tow the raft, or fast to slip it free. |
| 3 | Leaf | Drag to cut the raft and spill its riders, or to knock ants off the tower. |
| 4 | Stone | Press to drop a stone in the raft's way. |
| 5 | Paint | Press to mark one ant. A line under the headline then says where it is. |
| R | Rain | Bring the flood now. |
| Z | Close-up | Look at the ants one by one. If one is painted, the view follows it. |

Every tool also works from the keyboard: aim with the arrows, and hold Space to press. A drag keeps the tool that it began with. With several fingers down, the newest one works the tool.

The rules below measure distance in *spacings*. A spacing is the usual gap between two ants of the hull. The world moves in steps, 60 to a second.

## What is proved
These rules hold whatever the viewer does.

**The colony** ([colony.stet](site/src/colony.stet), [laws.stet](site/src/laws.stet))

- Every ant is part of the hull, riding, swimming or ashore, and the four counts always add up to 1,200.
- An ant leaves the hull only if the ants that it's holding have room for all its riders, and none of the young is on its back. Those riders step to ants that it held. It lets go of all its grips, and no other grip or role changes.
- Every rider is on an ant of the hull, which bears two at most, adult or young.
- Grips are mutual, and join only ants of the hull. No ant holds more than seven others. Taking hold or letting go changes just that one grip, and lifting or laying down the young changes none.

**The young** (the same files)

- The young move only when an adult carries them. Each stays on the same back or spot of ground until an adult picks it up, and then in those jaws until that adult lays it down. Both may happen within one step. Young on deck do drift with the raft.
- An adult carries one at a time, and never lets go while it's swimming. It can reach only its own back, the one that it's riding, or the ground if it's ashore. That it's near that spot of ground is only tested.

**Distances** ([ants.stet](site/src/ants.stet), [world.stet](site/src/world.stet))

- After every step, ants that hold each other are under 5 spacings apart, and so are a rider and the back that bears it. That's because each step ends by parting any that are 4 apart, and such a rider falls in the water. The parting moves no ant, and keeps every other grip and rider.
- No rider steps, or is handed, to a back that's 4 spacings or more away. An ant stays in the hull if one of its riders is that far from an ant that it holds.

**The paint** ([paint.stet](site/src/paint.stet), world.stet)

- One ant at most is painted, and no step moves the paint unless it has a new press with Paint. Telling a new press from a drag is only tested. Rain and Close-up are switched on between steps, so the proof doesn't cover them.
- The ant that's chosen for a press is a nearest one, and one is chosen exactly when there's an adult within 2 spacings. That a press does paint it, going by where the pointer and the ants are drawn, is only tested.
- The painted ant's role is noted at the same moment as the tally is counted.

**The stems** ([stems.stet](site/src/stems.stet))

- Every stem grows from dry ground. Its root is always above the usual water, and above any flood as that is when the stem is offered.

It isn't proved that a step always ends and never panics, or that the ants ever choose to do anything.

## What is only tested

**The raft**

- Ants cycle between hull and deck, and arms grow and shrink, but the hull stays a sheet. More than 15 of its ants never stay within one spacing of one ant for longer than a second. Crowded ants push each other apart, and one that's badly squeezed climbs on deck if it may. Two seconds after a stem is dragged through it, the hull covers at least two thirds as much water for each ant as before.
- Only the leaf puts a rider in the water. It cuts where it's drawn and nowhere else, at any speed from one spacing a second up, even between two frames. A cut raft joins up again.
- The bank stops the raft. No ant of the hull, and no swimmer, stays for over two seconds on ground that's more than 2 spacings above the water.
- None of the young moves as much as 3 spacings in a step. So an ant ashore walks to one before lifting it, and neither a stem nor stirred water goes faster than 40 spacings a second. Water stirs more slowly where it's shallow, or driven at a stone.

**Finding land**

- Left alone, an arm holds a bank within 120 seconds of a search beginning. A search begins at the start, and again whenever the flood has gone down enough for landing. For 60 seconds it's left to luck. Then the arms reach for the nearer bank, and the hull eases into paddling after them, with no rush. After 80 it paddles harder, and pushes past any stone.
- Left alone, a raft that's holding a bank or a stem never goes 10 seconds without another ant getting ashore. If nobody has come for 8, an ant that's holding on climbs ashore itself.
- However the colony has been split or meddled with, it's in one tower within 400 seconds of the viewer's last touch, even if that was Rain. A raft that's far from the tower, or from its other pieces, follows the stream by the quicker way round. It paddles at up to 3 spacings a second, and goes round stones by the channel.

**The tower and the rain**

- The tower sways and shivers at its top, and stands still at its foot. Raindrops ring the water, and flecks follow the current.
- The rain comes by itself 24 seconds after every ant is ashore, or else after the tower has stood for 170. Both times start again whenever an ant is over 100 spacings from the tower.
- None of the young is left lying under the flood. A marching ant swims once it's out of its depth, unless that would leave fewer adults than young on land. The tower does stand in the flood, and a nurse wades from it to fetch the young.

**Stems**

- A stem is rooted beside the tower if there is one, however far off that is, and otherwise on the nearer bank. One that's offered over 40 spacings inland is rooted on the river's side of that.
- A stem lasts for 40 seconds, or for as long as the ants use it, but the rain beats it down in two. There are three at most. The oldest idle one gives way to a fourth, and if the ants are using all three, a touch pulls at the newest.
- An arm catches a stem on any side of the raft. Unless there's a flood, one that's tapped on the hull is caught within two seconds, and leads the ants to their tower. As it bends down, it goes after a hull that drifts from under it, and starts again from the tower if the first ant lands elsewhere just then. Other pieces of the raft come to it from up to 55 spacings, and any that are farther off paddle for the tower.
- An ant on a stem counts as ashore, and so does one that falls from it on to the ground. Only the leaf or the rain knocks one off.
- In open water, a pointer that crosses the window at up to 3 spacings a second tows the raft, even by an arm, and any arm that's holding a bank lets go. A caught stem eases through an arrow key's jump, so the keyboard tows too, at about one press a second. A faster stem lags behind the pointer, and above 15 spacings a second it slips free. It can be led over land or a stone, but the ants let go of it at the water's edge.
- While the ants are holding or crossing a held stem, it moves only as the pointer moves across the window, and never with the view. So its tip may sit well off the pointer, or leave a close-up. Before and after that, it may drift with the view. It goes back to the pointer, and follows a close-up, at only 3 spacings a second.

**Stones**

- The seed places a stone in every 40 to 80 spacings of the river. Each is 8 to 16 across and rises 3 to 8 above the usual water. It's at least 6 from the banks, leaves a channel of 35 on one side, and starts clear of the raft.
- A dropped stone is 10 across and 5 high, and acts like the others, but sinks after 40 seconds. There are three at most, and a fourth makes the oldest sink. Nothing drops within 3 spacings of an ant, a bank or another stone, even a drowned one, and the hint then says why.
- No ant of the hull, and no swimmer, is ever more than one spacing inside the dry part of a stone. The current, its flecks and swimmers go round it, and stirring steers the raft clear. Left alone, the raft slides by, wraps round or tears and joins up below within 40 seconds of first touching, unless it's holding a bank or a stem.
- The flood shrinks a stone, and then covers it. The raft floats over a covered stone, and one that comes up under the raft parts it gently.
- A stone is never home. An arm that touches a dry one holds it, and 5 to 30 scouts climb up, look about and come back. They count as ashore meanwhile. The raft lets go within 12 seconds, and doesn't try that stone again in this search. No tower is built there, and none of the young is laid there. An ant that's left on a stone, or falls there from a stem, takes to the water within 5 seconds.
- The ants don't scout in a flood, while there's a tower, after 60 seconds of a search, or with a stem nearby. Any of those cuts a visit short. Holding a stone neither ends a search nor restarts it. A stone that's met before the raft is clear of the last is passed over.

**Paint**

- The painted ant has a blue spot, and a ring that shows even when other ants cover it. The line says of it just what the tally counts it as. A press with no adult near takes the paint off. Dragging does nothing more, and Paint makes no ripple and doesn't shake the tower.
- An ant that's painted in the hull climbs on deck, once for each press, and takes along any of the young that's on its back. It waits until its neighbors have room for it and its riders. On a calm raft, one that's halfway to the edge is riding within two seconds, but on the packed deck of a landing it can take much longer. If it was the only ant holding a bank, a stem or a stone, the raft may lose that hold.

**The page**

- The view keeps a torn raft's pieces in sight, and the whole tower and its stalk clear of the panels, except in a close-up. It takes a few seconds to go over to a new tower. A close-up follows the painted ant smoothly, and keeps it clear of the panels.
- The panels leave that room in windows down to 640 by 280 and 568 by 320 pixels, even with the hint and the painted ant's line showing. They're slimmer in a window that's 416 high or less. A tool's hint fades after 12 seconds.
- Tests read back the tally and most of the headlines. They also find the raft, the tower, the stems, the leaf, the stones, the paint, the meadow and the weather in the picture.
- A drag through the raft, or meeting a stone, takes at most three times the work of a calm raft, leaving out the drawing. [test/work.stet](test/work.stet) counts that.

The page has only been run on a software GPU, so its frame rate on a real one hasn't been measured.

## The code
It's all in site/src. Start with world.stet, which moves everything, and scene.stet, which draws it. The ants move on the CPU. There are no images, since each shape is cut out of a quad by its shader.

| Part | Modules |
|-|-|
| The rules | colony, grips, laws |
| The ants' bodies, and finding their way | ants, crowd, trail |
| Afloat | raft, which ties together hull, deck, treadmill, arms, brood, swimmers, bank and steering, and launch for the first raft |
| Holding on | moorings for a bank or a stem, scouts for a stone, and holds for what they share |
| Ashore | shore, chores, tower, and errands for ants on a stone |
| The place | river, flow, weather, surface, stones, and islets for their dry parts |
| The viewer | strokes, hand, stems, leaf, paint, camera |
| Drawing | water, meadow, boulders, blades, figures, anatomy, tower_shade, sky |
| The page | app, orders for the keys and labels, panels, news |

The colony's rules bind any code that you add. The one way round those for leaving the hull and moving the young is a plain function in colony.stet, so add methods there instead.

A module's tests are beside it. landing.tests and reunion.tests span several modules, and workload.tests has the voyages that test/work.stet measures. The helpers that tests share are in site/src/testing:

| File | What it's for |
|-|-|
| voyage | A test drives a world through a `Voyage`, which waits and works the tools. |
| watch | Every step of a Voyage is checked against these rules. |
| survey | These are the questions that tests ask about a world. |
| trouble, splits | These meddle at random, and split the colony. |
| tabs, pixels | These work the page, and read its picture. |

The page uses Stet's look, icons, shortcuts and tooltips. It leaves out extra/zoomable and extra/gestures, because the camera follows the colony and a drag belongs to the tools. It leaves out toasts too, because the headline says how things stand and shouldn't go away.
