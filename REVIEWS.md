# Reviews

## 2027-01-09, at 07fc598

### Bugs, worst first

**1. A raft that's stirred far from its tower sits against a bank, and the colony stays split for up to 20 minutes.**

- Input: wait until 100 ants are ashore. Stir the rest downstream, with one stroke a second for a minute. Then leave it alone. The test below does that, in world.tests, and fails.
- Right answer: README.md says that the whole colony reaches a tower after a drag or a spell of meddling, and the tests allow 400 seconds for that. SPEC.md has arms reaching until one holds a bank, and the colony climbing ashore.
- What it did: on seed 16, a raft of 877 ants stayed in one spot by the inner bank for two minutes, with no ant landing, while the headline read "The rest paddle for the bank." The other 323 or so built five towers on the far side of the ring, and each was flooded out. All 1,200 were first ashore together 1,181 seconds after the last stroke.
- Of seeds 0 to 23, it took over 400 seconds on 19 after 60 strokes, on 9 after 45, on 1 after 30, and on none after 20. Every one did land in the end.

```stet
test "a raft that's stirred far from its tower still lands" {
  set_time_limit(20m)
  var world = World.new(16)
  while world.shore.tower is none or world.ants.census.ashore < 100 { world.step() }
  for _ in 0..60 {
    at = world.ants.bodies[world.ants.nearest_hull(center_of(world)) else break].at
    inward = river.landward(at) * (if river.height(at) > -25 { 1 } else { 0.2 })
    way = (river.downstream(at).normalize_or_zero() - inward).normalize_or_zero()
    for k in 0..60 {
      uv = uv_of(world, at + way * (F32(k) * 1.5 - 15)).map(v => v.clamp(0, 1))
      world.step(Pointer { uv, is_pressed: k < 30 })
    }
  }

  run_until(edit world, 400, now => now.ants.census.ashore == ant_count)
}
```

**2. In a short window, the tally covers the top of the tower.** This is a small one.

- Input: in app.tests, `open_to_paint()`, paint the rider at (340, 240), and press with Grass at (480, 250). Resize to 640 by 280, as a small phone is on its side. Look ten seconds after the headline reads "Ashore, in a trembling tower."
- Right answer: README.md says that the view keeps the tower clear of the panels, except in a close-up.
- What it did: the tower's tip and the seeds on its stalk were behind the tally, which reaches down to row 136. In a world test with that window, up to 13 ants were covered, or 56 with the hint showing. At 568 by 320 the seeds were covered, but no ant of the finished tower.

### For the owner to decide
README.md names each of these gaps. This is what they come to.

- **During a landing, a painted ant of the hull is often slow to climb on deck.** The ticket says that it pulls free, but SPEC.md's rule on support comes first. At moments in the middle of seed 3's landings, 6 to 13 of 30 waited over two seconds, and the longest 29. The line reads "Your ant is in the hull." all that time, with nothing to say why. A few never rode, and went straight ashore or into the water.
- **Paint can cost the colony its landing.** I painted the first ant to hold a bank, on seeds 0 to 15. On 13 the raft lost its hold for a while, and on 4 of those nobody was ashore 20 seconds later.
- **While a close-up follows the painted ant, a held stem can leave the window.** README.md says only that it trails the pointer, and the ticket says that the other tools don't change. With the pointer held still for a minute in a window 1000 by 625, the tip was up to 1,060 pixels from it. In 17 of 24 runs it was out of the window for a second or more, and in one for 18 seconds.

### What else I tried
None of this showed a further bug.

- The ticket's case 2 on 5,813 ants, over 40 seeds. Over the whole hull, about one in 400 isn't read as riding within two seconds.
- 240 sessions of 40 random gestures, with every tool, rain and close-ups, in three windows, begun at any time in a voyage. I watched the young, riders, stems, heaps, ants aground or left on stones, the view and the landing.
- 686 voyages left alone, on 100 new seeds. Every tower had all 1,200 ants, the longest search took 91 seconds, and the longest meeting with a stone 31.
- Stems rooted far inland, which bring floods of up to 85 spacings. In one of 72 tries, the colony wasn't all ashore within 400 seconds. I didn't follow that up.
- The proved rules on roles, loads, grips, nearness, the young and the paint, checked at each step of a Wasm build through 480 gestures.
- In Chromium: keys after Rain is disabled, a drag that ends on the toolbar, painting by keyboard, losing the GPU with an ant painted, and the toolbar at widths from 320 to 720.

## 2027-01-09, a second look, at e7f37a2
The tests below go in world.tests, and each fails. Run them with `--optimized`.

### Bugs, worst first

**1. A stem that's held still, or dragged gently, is snatched from the ants a few seconds after they catch it.**

- Input: in app.tests, `open_world()`, choose Grass, and press at (500, 160). Keep the button down, and don't move the pointer. Nothing is painted, and Close-up is off. Holding Space on the raft does the same.
- Right answer: the ants keep their hold. README.md says "Drag gently to tow them", that a stem slips when it's dragged fast, and that one drawn away at 3 spacings a second keeps its hold.
- What it did: the headline read "They've caught your stem!" for two seconds, and then "The rest paddle for the bank." As the view went over to the tower, the stem was carried off the raft and up on to the meadow. The count ashore stayed at 63 for 12 seconds. With a tap at the same spot, they kept their hold, and 566 had crossed after 20 seconds.
- I pressed on eight sides of the raft, five seconds into each of seeds 0 to 15, and watched for 10 seconds after the catch. The last column leaves out any stem that had come within 2 spacings of a bank or a stone.

| The pointer | Lost the hold, of 128 | In open water |
|-|-|-|
| Tapped and lifted | 1 | 1 |
| Held still | 127 | 100, half of them within 2.5 seconds |
| Drawn away across the window at 1 spacing a second | 128 | 105 |
| The same at 3 a second | 128 | 109 |

The test of gentle towing passes, but its pointer is aimed afresh at a place in the world at every step, which a viewer's isn't.

```stet
test "a stem that's held still keeps its hold" {
  var world = World.new(each(0..4))
  run(edit world, 5)
  pointer = Pointer { uv: vec2(0.6, 0.35), is_pressed: true, tool: :grass }
  while not world.raft.is_moored() { world.step(pointer) }
  for _ in 0..5 * 60 {
    world.step(pointer)
    expect world.raft.is_moored()
  }
}
```

**2. Far from the tower, the ants ignore a stem, and it may grow out of the middle of the river.**

- Input: wait until 100 ants are ashore, stir the rest downstream with 25 strokes, and tap Grass on the middle of the raft. This begins like the last review's first bug, and a stem is what a viewer would try next.
- Right answer: README.md says that Grass bends a stem down from the bank, that an arm reaches for it, and that the colony crosses.
- What it did: on seed 3, the stem's root was in water 40 spacings deep, and no ant took hold in the stem's 40 seconds. Of seeds 0 to 9, the stem was ignored on 8. Five of those were rooted in the river, and three on a bank, one of them with the raft only 94 spacings from the tower. After 2, 4, 6 or 10 strokes, every stem was caught within a second.

```stet
test "a stem that's offered far from the tower grows from a bank, and is caught" {
  set_time_limit(20m)
  var world = World.new(3)
  while world.shore.tower is none or world.ants.census.ashore < 100 { world.step() }
  for _ in 0..25 {
    at = center_of(world)
    inward = river.landward(at) * (if river.height(at) > -25 { 0.7 } else { 0 })
    way = (river.downstream(at).normalize_or_zero() - inward).normalize_or_zero()
    from = uv_of(world, at - way * 15).map(v => v.clamp(0, 1))
    to = uv_of(world, at + way * 30).map(v => v.clamp(0, 1))
    for k in 0..60 {
      world.step(Pointer { uv: from.mix(to, min(F32(k) / 30, 1)), is_pressed: k < 30 })
    }
  }

  run(edit world, 2)
  tap(edit world, uv_of(world, center_of(world)), :grass)
  expect river.height(world.stems.all[0].root) > 0
  run_until(edit world, 40, now => now.raft.moorings.holds.any(hold => hold.stem == 1))
}
```

**3. Left alone, the last of a raft can hold the bank and never climb it.** This is rare: I saw it once in 2,125 voyages.

- Input: leave seed 1026 alone for 53 minutes, until its twentieth landing.
- Right answer: README.md says that the whole colony reaches a tower, and SPEC.md that it climbs ashore once an arm holds.
- What it did: 1,180 ants landed. The other 20, with two of the young, stayed in the hull with a hold on the bank for over two minutes, and none climbed. The headline read "An arm holds! They climb ashore." until the rain came and melted the tower.

```stet
test "the last ants of a raft climb ashore" {
  set_time_limit(20m)
  var world = World.new(1026)
  while world.time < 3180 { world.step() }
  while not world.weather.is_raining() { world.step() }
  expect world.ants.census.ashore == ant_count
}
```

### What else I tried
The long runs used a native build of the world's modules, with their shaders left out.

- All million seeds that the page can choose. Each starts, and places its 18 stones.
- An hour left alone on each of 36 seeds, which made 775 voyages, and the first voyage on 1,350 more. Apart from bug 3, every tower had all 1,200 ants. The longest search took about 103 seconds, and the slowest colony was ashore after 205. In the hour-long runs, each visit to a stone that wasn't cut short had 12 to 23 scouts.
- 1,600 crossings of a tapped stem, half of them with a stroke of the leaf partway. None stalled.
- 330 sessions of 20 gestures, up to 11 seconds each: circles, scribbles, slow drags, pinching the raft, ringing it with stones and flurries of stems, with rain and close-ups, in four shapes of window. I watched the young, riders, stems, heaps, ants aground or left on stones, the view and the landing. The one thing seen was a heap of up to 28 ants as a tower melted, which lasted just over the second that README.md allows. In 400 other melts, none lasted much over a quarter of a second, so I haven't counted it.
- Half a minute of scribbling with the leaf, at any time in a voyage, on 20 seeds. Each colony then landed within 133 seconds.
- In Chromium: a tab that's hidden for ten minutes in a landing, a window that's shrunk to one pixel each way and restored, a window 1400 by 300, and R pressed twice.
