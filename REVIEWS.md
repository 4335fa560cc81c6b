# Reviews

## 2027-01-08, at 41e5248

**Tried on the page,** in Chromium with a software GPU: racks of up to six seas, as far as Sea 15, on four sizes of screen; keeping, discarding, zooming and lining up across new seas; keeping with the table open, and while paused just after a poke; double clicks on "Discard" and "Start over"; Escape after a discard; letting go of a pour outside the sea; and 120 random steps. The rack's orders, levels, totals and counts of grains were right wherever I read them, and nothing panicked.

**Tried in the simulation alone:** an hour of autopilot on each of three seas; the whole hold poured in one place and then poked; second pokes 3 to 22 s after the first; small heaps; and pouring 25 to 85 s after a poke. I didn't try a real GPU, or a table of more than 19 rows.

### Bugs

1. **A load that's poured after the water has cleared is labeled as the last slide's, and that slide runs again.**
   - *Input:* Load the page, turn the autopilot off, core at 5.50 km and press "Poke it loose". Wait 45 s. The page says "The water has cleared", and invites you to "hold in the water to pour another load". Hold still at 5.50 km, about a fifth of the way up from the floor, for 5 s, and wait 30 s. In a page test, that's `open_sea()` and the point (110, 58.7).
   - *Right answer:* The new grains are Poured, and Slide 4's story stays as it was. README.md said that "a poured grain that no slide has moved is shown as Poured", which an earlier ticket requires (b05e724), and SPEC.md links each band to the slide that laid it. Slide 4 is spent by then: it has 338 grains of mud adrift, and its water is doing 3 cm/s at that place and at most 22 cm/s anywhere along the floor. With no poke first, a pour there gives one band, "Poured: 2.04 m" (that run moved the pointer, as below).
   - *What it did:* The headline goes back to "Slide 4 is running", at up to 1.7 m/s, with no poke. Of the 11,030 grains that were poured, its story says "It also swept up 8,090 poured grains", and its count of scoured grains goes from 1,159 to 1,983. The core gets 30 new bands, 15 of them "Slide 4", including the top one.
   - *Also:* Moving the pointer 0.5 km to each side while pouring, about once every 2 s, makes it 10,219 grains and 3.1 m/s, and 1.38 m of the core's new 1.53 m is "Slide 4". In the simulation alone, that pour 65 s after the poke, with just 5 grains adrift in the whole sea, gave Slide 4 another 8,420. It varies with the time and place, and many pours get few or none. "Load the shelf" got none in three tries.

### For the owner to decide

- **A quick second slide can lose nearly all of its bed to the first.** Press "Poke it loose", and again 4 s later. Slide 5 breaks loose with 837 grains, and 79 end up with its name. README.md's limit of "up to a fifth" is of both slides' grains together, and doesn't prepare a student for that.
- **The heap from one click can't be poked.** One click in the water at 8 km lays about 600 grains, up to 39 cm thick, and the hint offers only a core anywhere on them. Holding for a second makes a heap that can be poked. README.md gave only the limit of 100 grains.
- **Discarding a core takes one press, with no warning and no undo.** That matters more now, since a core from an earlier sea can't be taken again.
- **Two seas' cores can't be lined up on a slide of each.** It works as README.md says under "Each sea has its own slides". But lined up on the sandy run's Slide 4, the muddy run's core is leveled at its bedrock, and the two Slide 4s are in different rows of the table. Comparing those runs is what the ticket set out to allow.
