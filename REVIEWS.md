# Reviews

Bugs 1 and 2 have been mended since, and the owner has settled the questions under both reviews. README.md says what holds today.

## 2027-01-08, at 41e5248

**Tried on the page,** in Chromium with a software GPU: racks of up to six seas, as far as Sea 15, on four sizes of screen; keeping, discarding, zooming and lining up across new seas; keeping with the table open, and while paused just after a poke; double clicks on "Discard" and "Start over"; Escape after a discard; letting go of a pour outside the sea; and 120 random steps. The rack's orders, levels, totals and counts of grains were right wherever I read them, and nothing panicked.

**Tried in the simulation alone:** an hour of autopilot on each of three seas; the whole hold poured in one place and then poked; second pokes 3 to 22 s after the first; small heaps; and pouring 25 to 85 s after a poke. I didn't try a real GPU, or a table of more than 19 rows.

### Bugs

1. **A load that's poured after the water has cleared is labeled as the last slide's, and that slide runs again.**
   - *Input:* Load the page, turn the autopilot off, core at 5.50 km and press "Poke it loose". Wait 45 s. The page says "The water has cleared", and invites you to "hold in the water to pour another load". Hold still at 5.50 km, about a fifth of the way up from the floor, for 5 s, and wait 30 s. In a page test, that's `open_sea()` and the point (110, 58.7).
   - *Right answer:* The new grains are Poured, and Slide 4's story stays as it was. README.md said that "a poured grain that no slide has moved is shown as Poured", which an earlier ticket requires (b05e724), and SPEC.md links each band to the slide that laid it. Slide 4 is spent by then: it has 338 grains of mud adrift, and its water is doing 3 cm/s at that place and at most 22 cm/s anywhere along the floor. With no poke first, a pour there gives one band, "Poured: 2.04 m" (that run moved the pointer, as below).
   - *What it did:* The headline goes back to "Slide 4 is running", at up to 1.7 m/s, with no poke. Of the 11,030 grains that were poured, its story says "It also swept up 8,090 poured grains", and its count of scoured grains goes from 1,159 to 1,983. The core gets 30 new bands, 15 of them "Slide 4", including the top one.
   - *Also:* Moving the pointer 0.5 km to each side while pouring, about once every 2 s, makes it 10,219 grains and 3.1 m/s, and 1.38 m of the core's new 1.53 m is "Slide 4". In the simulation alone, that pour 65 s after the poke, with just 5 grains adrift in the whole sea, gave Slide 4 another 8,420. It varies with the time and place, and many pours get few or none. "Load the shelf" got none in three tries.

### For the owner to decide

- **A quick second slide can lose nearly all of its bed to the first.** Press "Poke it loose", and again 4 s later. Slide 5 breaks loose with 837 grains, and 79 end up with its name. README.md's limit of "up to a fifth" is of both slides' grains together, and doesn't prepare a student for that.
- **The heap from one click can't be poked.** One click in the water at 8 km lays about 600 grains, up to 39 cm thick, and the hint offers only a core anywhere on them. Holding for a second makes a heap that can be poked. README.md gave only the limit of 100 grains.
- **Discarding a core takes one press, with no warning and no undo.** That matters more now, since a core from an earlier sea can't be taken again.
- **Two seas' cores can't be lined up on a slide of each.** It works as README.md says under "Each sea has its own slides". But lined up on the sandy run's Slide 4, the muddy run's core is leveled at its bedrock, and the two Slide 4s are in different rows of the table. Comparing those runs is what the ticket set out to allow.

## 2027-01-08, second review, at 160abb2

The code is the same as above, so bug 1 is still open, and the numbering goes on from it.

**Tried on the page,** in Chromium with a software GPU: cores of up to 247 bands, and a full rack of such cores on a touch screen; 28 minutes of autopilot, with cores of up to 27.82 m and a table of 35 rows; windows from 320 by 568 to 1440 by 2400, that last at double density and fully zoomed; "Line up on" by keyboard, and as its choices come and go; a band that's scoured away under the pointer; a second mouse button during a pour; stirring; and a mix with nothing in it. Nothing panicked, and I found nothing wrong in the rack.

**Tried in the simulation alone:** slides of mud, sand or gravel alone; poking a heap at each of ten places in the basins and on the ridges; pouring for 200 s at either end of the sea and in its middle; and dragging the corer to and fro under a slide's last mud, which scoured nothing. I didn't try a real GPU, another browser or a screen reader.

### Bugs

2. **On a laptop, a chosen band's title and story go off the top of the window if its slide has many bands in the core.**
   - *Input:* Use a window of 1366 by 650, with the rack closed. Load the page, turn the autopilot off, core at 5.50 km and press "Poke it loose". After 20 s, hold still at 5.50 km, a little over the floor, for 10 s, and wait 40 s. Choose any band of Slide 4. In a page test, that's `open_sea()`, the point (110, 62) and Enter on `.band:nth-last-of-type(4)`, and the core has 193 bands.
   - *Right answer:* "Slide 4" and its story can be read. SPEC.md links each band to its slide, and README.md says to click a band to "read its story". It allows for cores of over two hundred bands, and says that "a long list of bands under a story scrolls within the notebook", as it does on a phone.
   - *What it did:* All that shows is the end of the list, "1 cm, mud, over 1 cm, mud, over…", down the whole left third of the sea and over the shelf. The title is 253 px above the top of the window, and all of the story is above it too. Scrolling doesn't bring them back. The title is 550 px above the top at 1100 by 640, 540 px at 1024 by 768, and 113 px at 1440 by 790. At 1920 by 950 this core's just fits, but one of 247 bands didn't.
   - *Also:* Pouring 14 s after the poke did the same. Opening the rack brings the story back. Two pokes, or "Load the shelf" during a slide, gave no slide more than 30 bands in a core in the simulation.

### For the owner to decide

- **Stirring alone can make a spent slide run and scour again.** Poke the shelf, and wait 45 s for "The water has cleared". With no button down, circle the pointer just over the floor at 5.50 km for 10 s, in circles 1.4 km wide that take 0.7 s each. The headline goes back to "Slide 4 is running", and its story's count of scoured grains goes from 1,159 to 2,009. Slower circles scoured little or nothing. It's akin to bug 1, but needs no pouring, so try it when that's mended.
- **A click in the water pours short of the place.** On a fresh page, one click at 8.00 km lays a heap whose top is near 7.50 km. The core at 8.00 km gets 9 cm, and the one at 7.60 km gets 32.
- **A click in the water cancels the rest of "Load the shelf", and nothing says so.** With a click 1 s after the button, 1,160 grains leave the ship in all, where the two would have poured 10,600. With all three sliders at 0, the button does nothing, and nothing says why.
- **A label can leave out the gravel at a band's base.** The first heap's core, at 1.70 km, starts with gravel and is three rounds of gravel, sand and mud, but reads "4.71 m, sand up to mud". Sea 2's Slide 3 at 8.00 km has a plain layer of gravel at its base, and reads "80 cm, sand up to mud". A label names the commonest size in the lowest fifth, which README.md doesn't say.
