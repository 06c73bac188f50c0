# Reviews

## 2027-01-09, at 07fc598

### Bugs, worst first

**1. A raft that's stirred far from its tower sits against a bank, and the colony stays split for up to 20 minutes.**

- Input: wait until 100 ants are ashore. Stir the rest downstream, with one stroke a second for a minute. Then leave it alone. The test below does that, in world.tests, and fails.
- Right answer: README.md says that the whole colony reaches a tower after a drag or a spell of meddling, and the tests allow 400 seconds for that. SPEC.md has arms reaching until one holds a bank, and the colony climbing ashore.
- What it did: on seed 16, a raft of 877 ants stayed in one spot by the inner bank for two minutes, with no ant landing, while the headline read "The rest paddle for the bank." The other 323 or so built five towers on the far side of the ring, and each was flooded out. All 1,200 were first ashore together 1,181 seconds after the last stroke.
- Of seeds 0 to 23, it took over 400 seconds on 19 after 60 strokes, on 9 after 45, on 1 after 30, and on none after 20. Every one did land in the end.

```stet
test "a raft that's stirred far from its tower still lands" {
  set_time_limit(20m)
  var world = World.new(16)
  while world.shore.tower is none or world.ants.census.ashore < 100 { world.step() }
  for _ in 0..60 {
    at = world.ants.bodies[world.ants.nearest_hull(center_of(world)) else break].at
    inward = river.landward(at) * (if river.height(at) > -25 { 1 } else { 0.2 })
    way = (river.downstream(at).normalize_or_zero() - inward).normalize_or_zero()
    for k in 0..60 {
      uv = uv_of(world, at + way * (F32(k) * 1.5 - 15)).map(v => v.clamp(0, 1))
      world.step(Pointer { uv, is_pressed: k < 30 })
    }
  }

  run_until(edit world, 400, now => now.ants.census.ashore == ant_count)
}
```

**2. In a short window, the tally covers the top of the tower.** This is a small one.

- Input: in app.tests, `open_to_paint()`, paint the rider at (340, 240), and press with Grass at (480, 250). Resize to 640 by 280, as a small phone is on its side. Look ten seconds after the headline reads "Ashore, in a trembling tower."
- Right answer: README.md says that the view keeps the tower clear of the panels, except in a close-up.
- What it did: the tower's tip and the seeds on its stalk were behind the tally, which reaches down to row 136. In a world test with that window, up to 13 ants were covered, or 56 with the hint showing. At 568 by 320 the seeds were covered, but no ant of the finished tower.

### For the owner to decide
README.md names each of these gaps. This is what they come to.

- **During a landing, a painted ant of the hull is often slow to climb on deck.** The ticket says that it pulls free, but SPEC.md's rule on support comes first. At moments in the middle of seed 3's landings, 6 to 13 of 30 waited over two seconds, and the longest 29. The line reads "Your ant is in the hull." all that time, with nothing to say why. A few never rode, and went straight ashore or into the water.
- **Paint can cost the colony its landing.** I painted the first ant to hold a bank, on seeds 0 to 15. On 13 the raft lost its hold for a while, and on 4 of those nobody was ashore 20 seconds later.
- **While a close-up follows the painted ant, a held stem can leave the window.** README.md says only that it trails the pointer, and the ticket says that the other tools don't change. With the pointer held still for a minute in a window 1000 by 625, the tip was up to 1,060 pixels from it. In 17 of 24 runs it was out of the window for a second or more, and in one for 18 seconds.

### What else I tried
None of this showed a further bug.

- The ticket's case 2 on 5,813 ants, over 40 seeds. Over the whole hull, about one in 400 isn't read as riding within two seconds.
- 240 sessions of 40 random gestures, with every tool, rain and close-ups, in three windows, begun at any time in a voyage. I watched the young, riders, stems, heaps, ants aground or left on stones, the view and the landing.
- 686 voyages left alone, on 100 new seeds. Every tower had all 1,200 ants, the longest search took 91 seconds, and the longest meeting with a stone 31.
- Stems rooted far inland, which bring floods of up to 85 spacings. In one of 72 tries, the colony wasn't all ashore within 400 seconds. I didn't follow that up.
- The proved rules on roles, loads, grips, nearness, the young and the paint, checked at each step of a Wasm build through 480 gestures.
- In Chromium: keys after Rain is disabled, a drag that ends on the toolbar, painting by keyboard, losing the GPU with an ant painted, and the toolbar at widths from 320 to 720.
