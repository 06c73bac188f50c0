# The Raft Looks for Land

Twelve hundred fire ants drift over a drowned meadow as their own boat, with their young heaped on top. Bright walkers join the edge, while dark ants below pull free and climb up. The raft flows round stones, and is fooled by them. Arms grow and shrink until one holds a bank, and the colony files ashore into a trembling tower. Then the rain comes back, the tower melts into a raft, and they set off again. Left alone, a voyage usually takes about two and a half minutes.

| Key | Tool | What it does |
|-|-|-|
| 1 | Stir | Drag through the water to push the raft, spin it or tear it from its hold. Shallow water stirs more slowly, and so does water that's driven at a stone. |
| 2 | Grass | Touch the water to bend a stem down from the bank, or from beside the tower if there is one. No distance is too far. An arm reaches for it, and the colony crosses. Drag gently to tow them, as far as the water's edge. A stem that's dragged fast lags behind the pointer, and slips from their hold. There are three at most. The oldest idle one gives way to a fourth, and if the ants are using all three, a touch pulls at the newest. |
| 3 | Leaf | Cut the raft and spill its riders, or knock ants off the tower. They find each other again. |
| 4 | Stone | Press to drop a stone, 10 spacings across and 5 high. It acts like the others, but sinks after 40 seconds. There are three at most, and a fourth makes the oldest sink. Nothing drops within 3 spacings of an ant, a bank or another stone, and the hint then says why. A drowned bank or a covered stone counts too. |
| 5 | Paint | Press to paint the adult that's drawn nearest, within 2 spacings. It gets a blue spot and a ring, and a line under the headline says where it is. One that's painted in the hull climbs on deck, as soon as there's room. A press with no adult that near takes the paint off. Dragging does nothing more. |
| Arrows, Space | | Aim the tool with the arrows, and hold Space to press. |
| R | Rain | Bring the flood now. |
| Z | Close-up | Look at the ants one by one. If one is painted, the view follows it. |

A drag keeps the tool that it began with. With several fingers down, the newest one works the tool.

It's written in Stet, and needs a browser that has WebGPU.

    stet run               # serves it at http://127.0.0.1:8080
    stet prove             # proves the claims
    stet test --scripts    # runs the tests, some of them in Chromium

## The rules
A spacing is the usual gap between two ants of the hull.

### Proved
These hold whatever the viewer does.

**The colony,** in [colony.stet](site/src/colony.stet) and [laws.stet](site/src/laws.stet):

- **Every ant is part of the hull, riding, swimming or ashore,** and the four counts always add up to 1,200.
- **An ant leaves the hull only if the ants that it's holding have room for all its riders.** Those riders then step to ants that it held. It lets go of all its grips, and no other grip or role changes. An ant that has one of the young on its back can't leave.
- Every rider is on an ant of the hull, and none of those bears more than two riders, adult or young.
- Grips are mutual, and join only ants of the hull. No ant holds more than seven others. Taking hold or letting go changes just that one grip, and lifting or laying down the young changes none.
- **Young move only when an adult carries them.** Each of the 72 stays on the same back, or the same spot of ground, until an adult picks it up. It then stays in those jaws until that adult lays it down. Young on deck do drift with the raft.
- An adult carries one of the young at a time, and never lets go while it's swimming. It can reach only its own back, the one that it's riding, or the ground if it's ashore. That it's near that spot of ground is only tested.

**Distances,** in [ants.stet](site/src/ants.stet) and [world.stet](site/src/world.stet). The world moves in steps, 60 to a second.

- **An ant is only held or borne by ants that are near it.** After every step, ants that hold each other are under 5 spacings apart, and so are a rider and the back that bears it.
- That's because each step ends by parting any that have been pulled 4 apart, and such a rider falls in the water. The parting moves no ant, and keeps every other grip and rider. That riders don't fall in at other times is only tested.
- No rider steps, or is handed, to a back that's 4 spacings or more away. An ant stays in the hull if one of its riders is that far from an ant that it holds.

**The paint,** in [paint.stet](site/src/paint.stet) and world.stet:

- **One ant at most is painted, and the paint stays on that same ant until the next press with Paint.** That's proved of each step, wherever the ant goes and whichever tool is used. Telling a new press from a drag is only tested. Rain and Close-up are switched on between steps, so the proof doesn't cover that.
- The ant that's chosen for a press is a nearest one, and one is chosen exactly when there's an adult within 2 spacings. That a press does paint it, going by where the pointer and the ants are drawn, is only tested.
- The painted ant's role is noted at the same moment as the tally is counted.

**The stems,** in [stems.stet](site/src/stems.stet):

- **Every stem grows from dry ground.** Its root is always above the usual water, and in a flood it's above the water as that is when the stem is offered. That the root is by the tower is only tested.

The proofs stop there. That each count is under the right label, and that the line has the right words, are only tested. So are the drawing, the rest of the motion, and that the ants ever choose to do anything. It isn't proved that a step always ends and never panics.

If you add code, the colony's rules bind it too. The one way round the rules for leaving the hull and moving the young is a plain function in colony.stet, so add methods there instead.

### Only tested
- **No rider is dropped.** Only the leaf puts a rider in the water, and only the leaf or the rain knocks an ant off a stem.
- **A marching ant swims once it's out of its depth,** unless that would leave fewer adults than young on land. The tower does stand in the flood, and a nurse wades from it to fetch the young.
- **The leaf cuts where it's drawn, and nowhere else,** at any speed from one spacing a second up. A stroke that falls between two frames still counts, and every tool works from the keyboard.
- **The bank stops the raft.** No ant of the hull, and no swimmer, stays for longer than two seconds on dry ground, which is more than 2 spacings above the water as it is then. That holds when the raft is towed, stirred or cut, as the tower melts, and as the flood goes down. A stem can be led over land, but the ants let go of it at the water's edge.
- **The hull stays a sheet.** More than 15 of its ants never stay within one spacing of one ant for longer than a second, through dragged stems, ramming against a bank or a stone, ten minutes of rain, or random gestures with any tool. Crowded ants push each other apart, and one that's badly squeezed climbs on deck if it may leave the hull. Two seconds after a stem is dragged through it, the hull covers at least two thirds as much water for each ant as before.
- **A drag through the raft, or meeting a stone, takes at most three times the work of a calm raft.** [test/work.stet](test/work.stet) counts the work of each of eight seconds, for ten drags and four meetings. The worst drag takes about 1.2 times, and stirring the raft on to a stone about 1.5. That leaves out the drawing.
- **The young never jump:** none moves as much as 3 spacings in a step. So an ant ashore walks to one before lifting it, and neither a stem nor stirred water goes faster than 40 spacings a second. None is left lying under the flood.
- **The view's own movement never takes a stem from the ants.** While they're holding or crossing it, a held stem moves only as the pointer moves across the window. So its tip may sit well off the pointer, and may leave a close-up. Once they've done with it, it goes back to the pointer at 3 spacings a second.
- In open water, a pointer that crosses the window at up to 3 spacings a second tows the raft, even by an arm, and any arm that's holding a bank lets go. A caught stem eases through a jump as long as an arrow key's, so the keyboard tows too, at about one press a second. Above 15 spacings a second, the stem slips free. An ant on a stem counts as ashore, and so does one that falls from it on to the ground.
- **A stem that's tapped on the hull is caught within two seconds, unless there's a flood, and leads the ants to their tower,** however far off that is. So Grass never refuses for distance. As it bends down, a stem goes after a hull that drifts from under it, and starts again from the tower if the first ant lands elsewhere just then. Other pieces of the raft come to it from up to 55 spacings, and any that are farther off paddle for the tower.
- Arms grow and shrink, a cut raft joins up again, and a stem on any side is caught.
- **Left alone, an arm holds a bank within 120 seconds of a search beginning.** A search begins at the start, and again whenever the flood has gone down enough for landing. For 60 seconds it's left to luck. Then the arms reach for the nearer bank, and the hull eases into paddling after them, with no jump or rush. After 80 it paddles harder, and pushes past any stone. The tests try this on over 20 voyages. It was also tried by hand on 480, which were three on each of seeds 0 to 159, and the longest search took 99 seconds.
- **The whole colony reaches a tower,** on each of 16 voyages with no help, and also after a flood, a drag, a flick or a spell of random meddling. Of those 480 voyages, half were ashore within 95 seconds, nine in ten within 120, and all within 165.
- **However the colony has been split, it's in one tower within 400 seconds of the viewer's last touch,** even if that was Rain. A raft that's far from the tower, or from its other pieces, follows the stream by the quicker way round. It paddles at up to 3 spacings a second, and goes round stones by the channel. The rain doesn't come by itself while any ant is over 100 spacings from the tower. A stem that's offered over 40 spacings inland is rooted on the river's side of that, so that no tower needs a long flood to melt it. It was also tried by hand on 300 sessions of random meddling, and the slowest colony took 261 seconds.
- **Left alone, a raft that's holding a bank or a stem never goes 10 seconds without another ant getting ashore.** If nobody has come for 8, an ant that's holding on climbs ashore itself. The tests try last remnants of many shapes, with young and riders on any backs, and long rafts with bare decks.
- **Stones stand all round the river,** one to every 40 to 80 spacings, placed by the seed. They're 8 to 16 spacings across, and rise 3 to 8 above the usual water. Each is at least 6 from the banks, leaves a channel of 35 on one side, and starts clear of the raft. The current and its flecks part round them.
- **No ant of the hull, and no swimmer, is ever more than one spacing inside the dry part of a stone,** whatever the viewer or the weather does. Each step ends by moving any such ant off, and the tests check that after every step that they watch.
- **The raft gets past a stone.** It slides by, wraps round it, or tears and joins up below. Left alone, it's clear within 40 seconds of first touching, unless it's holding a bank or a stem. In those 480 voyages, the longest took 29. Swimmers go round, and stirring steers the raft clear. A stem may be led over a stone, but the raft doesn't follow it there.
- **A stone is never home.** An arm that touches a dry one holds it, and 5 to 30 scouts climb up, look about and come back. They count as ashore meanwhile. The raft lets go within 12 seconds, and doesn't try that stone again in this search. No tower is built on a stone, and none of the young is laid there. An ant that's left on one, or falls there from a stem, takes to the water within 5 seconds. On each of seeds 0 to 15, the raft meets a stone in its first minute and scouts climb one, and it holds a bank after 27 to 75 seconds.
- **A bank or a stem comes first.** The ants don't scout in a flood, while there's a tower, or after 60 seconds of a search. Any of those cuts a visit short, however few have climbed, and so does a stem that's offered nearby. Holding a stone neither ends a search nor restarts it. A stone that's met before the raft is clear of the last is passed over, so that both are cleared in time.
- **The flood shrinks a stone, and then covers it.** The raft floats over a covered stone, and one that comes up under the raft parts it gently.
- **The line says of the painted ant just what the tally counts it as.** Paint makes no ripple, and doesn't shake the tower.
- **An ant that's painted in the hull climbs on deck, once for each press.** The rules for leaving the hull come first. So it waits until the ants that it's holding have room for it and its riders, and it takes along any of the young that's on its back. On a calm raft, one that's halfway to the edge is riding within two seconds. On the packed deck of a landing, waits of up to 31 seconds were seen. If it was the only ant holding a bank, a stem or a stone, the raft may lose that hold.
- **The view** keeps a torn raft's pieces in sight, and the whole tower and its stalk clear of the panels, except in a close-up. That holds in windows down to 640 by 280 and 568 by 320 pixels, even with the hint and the painted ant's line showing. The panels are slimmer in a window that's 416 high or less. The view takes a few seconds to go over to a new tower. A close-up follows the painted ant smoothly, and keeps it clear of the panels, whichever tool flings it about. A held stem that isn't caught yet follows that movement of the view at only 3 spacings a second, so it can trail the pointer.
- The tower sways and shivers at its top and stands still at its foot. Raindrops ring the water, and flecks follow the current.
- The picture shows the raft, its riders, arms and young, the swaying tower and its shadow, the stem, a towed raft stopping at the bank, the leaf, rings, raindrops, flecks, the meadow and the rising water. It shows a stone's wet rim, shadow and wake, the scouts on it, a covered stone, and dropped ones splashing and sinking. It shows the painted ant's spot, and its ring even when other ants cover it. The tally and most of the headlines are read back.

It has only been run on a software GPU, so its frame rate on a real one hasn't been measured.

## The code
It's all in site/src. Start with world.stet, which moves everything, and scene.stet, which draws it. The ants move on the CPU. There are no images, since each shape is cut out of a quad by its shader.

| Part | Modules |
|-|-|
| The rules | colony, grips, laws |
| The ants' bodies, and finding their way | ants, crowd, trail |
| Afloat | raft, which ties together hull, deck, treadmill, arms, brood, swimmers, bank, moorings, homing and scouts, and launch for the first raft |
| Ashore | shore, chores, tower, and errands for ants on a stone |
| The place | river, flow, weather, surface, stones, and islets for their dry parts |
| The viewer | strokes, hand, stems, lead for where a held stem goes, leaf, paint, camera |
| Drawing | water, meadow, boulders, blades, figures, anatomy, tower_shade, sky |
| The page | app, panels, news |

The page uses Stet's look, icons, shortcuts and tooltips. It leaves out extra/zoomable and extra/gestures, because the camera follows the colony and a drag belongs to the tools. It leaves out toasts too, because the headline says how things stand and shouldn't go away.
