# Avalanches Under the Sea

A slice through the sea, from a shelf down to a deep basin, written in Stet and drawn by WebGPU. A heap of gravel, sand and mud sits at the shelf's edge. Poke it, and it turns into a cloud that's heavier than the sea. That rushes down the slope, scours the bottom, billows over the ridges and settles, coarse grains first. Slide after slide builds striped beds, which you can core and read.

    stet run     # serves it at http://127.0.0.1:8080
    stet prove   # proves the rules
    stet test    # takes fifteen to thirty minutes, since the page's tests draw in software

## What you can do

- **Click a heap** that was poured, to poke it loose. Where fewer than 100 grains could come loose, the hint offers a core, and a click cores.
- **Hold in the water** to have the ship pour there. It starts as it draws near, and follows the pointer. The three sliders set the mix.
- **Click in the water,** for under half a second, to pour a scoop of 600 grains, or more if the ship is there before you let go. The ship waits until it's over the place, so in calm water the heap is thickest within 0.15 km of the click, unless the grains roll off a slope or a ridge. A click in the water replaces a load that's still pouring.
- **Click the floor** to pull up a core, or drag along it to watch the beds thicken and thin. The core follows its column, so you can see a passing slide strip its top and lay a new band. It takes no grains away.
- **Read a band's label,** such as "94 cm, gravel up to mud". Its first size is the commonest in the band's lowest 5 cm, or in its lowest fifth, rounded up, if that's less. Its last is the commonest in the highest fifth, rounded up. The coarser wins a tie at either end, and a size that's at both is named once.
- **Point at a band,** or click it, to light up that slide's whole bed, read its story and replay the paths of some of its grains. Escape lets go.
- **Keep a core** in the rack, to set up to six side by side and tie their beds. See "The rack", below.
- **Start a new sea,** with a fresh floor and a full hold. Seas are numbered from 1, and the picture's corner says which is showing.
- **Move through the water** to stir it, which makes the plankton glow.
- **Just watch.** On autopilot, a student loads, pokes and cores whenever you leave the sea alone. The ship's hold lasts for some forty slides.

While one pointer is pressed on the sea, the sea ignores all others. On a phone, either way up, the sea and the notebook stay in view while the controls, the core and the rack scroll.

A chosen band's title and story stay in view, and clear of the shelf. If the list of bands under them is too long for its room, it scrolls by itself, by pointer or keyboard, and Tab reaches it just before "Load the shelf". Only such a list takes a click that would otherwise go through to the sea.

The buttons and sliders load, poke and core from the keyboard too, and all of the rack works from it. In a kept core, Home and End skip to the top and bottom bands. Nothing is kept after a reload, which starts at Sea 1.

## When a slide is spent

A slide is *spent* once it has finished breaking loose and has at most 700 grains adrift. That's judged between the sea's steps, and the first slide gets there about 37 s after its poke. A spent slide never again sweeps up or scours a grain, and no headline says that it's running. Its last grains still land.

Until then, it can take from a pour. It sweeps up any poured grain that's churned at over 0.6 m/s where its current is over the floor, even if the pouring or the pointer did the churning. It can also scour those that have landed. Both kinds then count as its own grains adrift, so a pour can keep a fading slide going, and most of the load can end up with that slide's name.

## The rack

- **Keeping.** "Keep this core" copies the core that's showing, even bare rock, and takes no grains. The copy gets the first free letter from A to F, and a marker on the sea, over a scale of kilometers. Its time is by the sea's clock, as a story's is. Only a person keeps or discards one, and a discard can't be undone. "New sea" leaves the rack as it is, and six is the limit for all seas together. Only the cores of the sea that's showing have markers.
- **Reading.** The cores stand by sea, the oldest first, and then in order of distance, the earlier first at one place. Each is headed by its sea, and all are to one scale. Zoom in and scroll to read any band, even one of 1 cm. Every core, today's too, has a ruler of depth below its top. Point at a kept band or choose it, and its slide lights up wherever it lies, and the story ends with what that core has of it. Discarding that core lets go of the band.
- **Ties.** A slide's main band in a core is its thickest, and the lowest of equals. A ribbon ties a slide's main bands in neighboring cores, and poured bands are never tied. Ties are taken in order of their thinner end, thickest first and then newest first, and one that would cross an earlier one is left out. Where a neighbor has none of the slide, the ribbon tapers out, unless that neighbor was kept before the slide was spent.
- **Lining up.** "Line up on" offers each slide that a kept core has, and levels the bases of its main bands. A core without it is leveled at the top of the highest main band of any older slide, or else at its own base. The tops are level again once no kept core has that slide.
- **The table** gives each core's total for each slide, newest first, then for Poured, and then its length. A column is headed by its core's letter, sea and distance. With no such bands it reads "None", or "Not yet" if the core was kept before the slide was spent. A spent slide's last mud can still reach a place that read "None".

**Each sea has its own slides.** Every sea numbers them from 1, but Slide 2 of Sea 1 didn't lay Slide 2 of Sea 2, and a tie has to join bands of the same slide. So:

- No tie or taper is drawn between cores of different seas.
- The table and "Line up on" list each sea's slides apart, the newest sea first, and name the sea once the rack has cores from more than one. A slide's entry for a core of another sea reads "Other sea". Poured is one row for all seas.
- When the rack is lined up on a slide, a core of another sea is leveled at its own base, since none of its slides counts as older.
- A band lights up only its own sea's beds, even if it's Poured. One from an earlier sea tells its story as that stood when the sea was left, under a title such as "Slide 2 of Sea 1". It lights nothing in the sea that's showing, and has no paths to replay.

The sea keeps running while the rack is open. On a wide screen it shrinks to make room, and the story moves out beside it. Closing the rack forgets its zoom, but not what it's lined up on.

## Its rules

These are proved, apart from what each says under *Where it stops*. They're about the grains, the rack, and the *report*, which is the set of figures that the page is handed several times a second. Finding what's under the pointer, and getting the right figures onto the screen, are only tested.

Grains can only be moved through site/src/rules/sediment.stet, and on the page, only a step of the sea can lift one.

**The count of each size never changes** (rules/sediment.stet, page/report.stet).

- The hold, the water and the bed always have 80,000 grains of gravel, 170,000 of sand and 150,000 of mud between them. At most 36,000 are in the water.
- Only pouring changes the hold. A grain that's lifted goes into the water, and one that lands goes on top of a column.
- The report has the true count for each place.
- A poke skips none of the grains that it set out to take from a column, unless a current has taken them first.
- *Where it stops:* that a poke and a load are both finished after waiting for room in the water is only tested.

**A current scours only the exposed grain, and only when it's fast enough** (rules/sediment.stet, `Sea.step`).

- That takes 1.1 m/s for sand, 1.4 for mud, which is sticky, and 1.9 for gravel. Nothing under the grain or beside it changes.
- With no poke under way, a step lifts grains only by scouring. Each column keeps all that it had, or all but a top grain that the water over it is fast enough for.
- A poke also takes grains from the top, but needs no speed. A step never starts one by itself.
- *Where it stops:* working out the water's speed is only tested, as are a poke's reach, its depth of 7.2 m and its coming to an end. So is that a fast current does scour, since only the water of a slide that isn't spent tries, and only now and then, and it spares hollows.

**Beyond 3 km, a poke never takes a grain from under the load** (sea/slide.stet, `Sea.poke`, `Sea.step`).

- In each column out there, a poke goes no deeper than the lowest poured grain that has at most 40 cm of slides' grains over it, in all. A column with no such grain gives nothing. Up to 3 km out, a poke bites into any bed, so that the shelf stays clear.
- That level is fixed when the poke is made. Until the poke is over, only scouring can take what's under it, so the current that it starts can still wear the old beds.
- A click where the hint offers a poke starts a slide, unless one is breaking loose already.
- *Where it stops:* that a poke does take the whole load, within its reach and depth, is only tested. So is just where the hint offers one. It doesn't on a heap that's under 40 cm thick, such as one click pours.

**A core has just the grains that survive in its column, in the order that they landed** (rules/core.stet, page/report.stet, page/reading.stet).

- No grain lies under one that landed before it, and taking a core moves none.
- The report's core is the whole of the chosen column, as it is then.
- Each band has one label, and they run from the top down. A label names its band's slide, gives a centimeter for each of its grains, and is placed by how many grains lie under it.
- A label's sizes are those that "Read a band's label" gives. So a band that begins with 3 cm of gravel always reads "gravel" first.
- "In this core" lists all of the chosen slide's bands and no others, from the top down.
- *Where it stops:* the scale that a core is drawn to is only tested.

**Each band is linked to the slide that laid it** (rules/core.stet, sea/water.stet, sea/sea.stet). What's proved is how grains get a slide's mark. Where slides mingle, that may not be the slide that carried them (see "Limits").

- A band's grains are all marked with the slide that it names, or all as poured, and neighboring bands differ.
- A grain that's shaken loose travels with the poke's slide, and one that's scoured with the slide whose current is over its column. As a slide's grain lands, it's marked with the slide whose current is there, or if there's none, with its own.
- A poured grain that no slide has moved should be shown as Poured. It's proved to stay so unless it's shaken loose, or a slide that isn't spent scours it or sweeps it up at a churn of over 0.6 m/s. That slide needn't have done the churning (see "When a slide is spent").
- Scouring never marks a grain as poured, and nor does landing, if a slide brought it.
- A slide's bed never grows once it has finished breaking loose, its last grain has landed and its current has faded. That can be over half a minute after the page says that the water has cleared.
- Every slide that a band names has one story in the report. A new slide's story counts one grain each time that it shakes one loose or scours one, even if it has lifted that grain before.
- If a slide never shares the water with another, the counts in its story add up to at least the grains that bear its mark. They include the poured grains that it swept up.
- *Where it stops:* which of two mingling slides has the current over a column is only tested. So are which slide a churned grain joins, and that it's counted no more than once. So are how far a grain skids as it lands, the figures for slides 1 to 3, a story's wording, and the paths that are replayed.

**Once a slide is spent, it stays spent, and its story never changes** (`Sea.step`, sea/survey.stet, sea/phase.stet).

- No step of the sea revives it or changes its figures, and nor does anything that a person or the autopilot does, such as pouring, stirring or poking. So it sweeps up nothing and scours nothing.
- The slide that a headline says is running is never a spent one.
- *Where it stops:* that a slide does come to be spent is only tested, and so is that it still sweeps and scours until then. Its bed can still grow, by its own last grains and by any of another slide's that land under its current.

**A kept core is exactly what its column held when it was kept, through any number of new seas** (rules/rack.stet, page/report.stet, page/station.stet).

- Keeping adds one exact copy of a core, with the first free letter, after the cores of earlier seas and those of its own that are no farther out. It's only refused when all six letters are taken, and then nothing changes.
- "Keep this core" keeps the latest report's core, with that report's sea and spent slides. Those are just the slides that were spent when the report's core was taken.
- Keeping, discarding and lining up change no other kept core, and discarding removes just the one with that letter. No other code can edit a kept core.
- Accepting "New sea" adds one to the sea's number, and that step leaves the rack just as it was, with its letters, times and lining up.
- *Where it stops:* that the cores then stay in the rack, while the new sea is made and run, is only tested. So is the time that a core is given. So is that a new sea starts the same whatever is in the rack. So are which cores have markers, what a band lights up, and the stories of an earlier sea's bands.

**A tie joins two bands of the same slide, and no two ties cross** (rules/correlation.stet).

- Every slide in a core has a main band, and a tie joins one slide's main bands, in two cores of one sea. Of any two ties in a gap, one is wholly under the other at both ends.
- A possible tie is only left out if it crosses one that was taken, and whose thinner end is thicker, or as thick and newer.
- A main band tapers exactly when the neighbor is of the same sea, has none of its slide, and was kept once that was spent.
- A core's level is where "Lining up" says, or at its base if the slide is another sea's, and the rack is only ever lined up on a slide that a kept core has.
- *Where it stops:* drawing the ribbons and the cores at those levels is only tested, and so is where a taper points.

**Each column of the table adds up to its core's length** (rules/totals.stet).

- It has one row for each slide that a kept core has, newest first, and then one for Poured if any has that.
- An entry is the total of its row's bands. It's "Other sea" exactly if the slide and the core are of different seas. Otherwise, with no bands, it's "Not yet" exactly if the core was kept before the slide was spent. So a slide only reads "None" if it was spent.
- *Where it stops:* putting the entries into words, and the row of lengths under them, are only tested.

**The headline names** the slide that's breaking loose, or else the one with the most grains adrift, and the newer on a tie (page/report.stet).

**The hold counts as empty** exactly when it has no grains, no slide is breaking loose or rushing, and no load is on the shelf (sea/phase.stet).

- The water only counts as clear with at most 1,400 grains adrift, and as full with over 34,000.
- The ship only counts as pouring if the water has room, and its mix has a size that's aboard.
- *Where it stops:* that clear water, full water and pouring do get announced is only tested, as is just when a slide counts as rushing. So is finding a load on the shelf, which is looked for only at 1.70 km.

The proofs say nothing of a call that panics. Any index or sum that the compiler can't show to be safe is checked at run time.

These are only tested too:

- Cloudy water sinks and runs downhill, and a slide crosses the ridges. Each size sinks at its own rate. Gravel lands before sand, and sand before mud, so most of a mixed bed is finer on top.
- What the ship, the student and the pointer do, including where a click's heap lands, and that rough play leaves the grains in the sea.
- All that the page draws and says. site/src/app.tests opens it with a GPU, and looks in the picture for the water, rock, beds, cloud, grains, ship, core, replay and wildlife. It reads a long list of bands, with its story, in over sixty sizes of window. page/rack_panel.tests does so for the rack, with its zoom, rulers and markers, on six screens, and page/station.tests for a rack of several seas. That GPU is in software, so the frame rate on a real one hasn't been measured.

## Limits

- Where two slides mingle, the one whose current is over a column gets the credit for what either lays there. The first to arrive keeps the column until it's outnumbered about two to one near the floor. So with pokes 9 to 16 seconds apart, up to a fifth of the grains are credited to the slide that didn't lift them, and its bed can have more grains than its story counts. A quick second slide, such as one that's poked 4 s after the first, can lose nearly all of its bed to the first. On autopilot it's under one grain in a thousand.
- Only a pointer can stir, or pour and poke away from the shelf.
- A kept core's labels need their room, so a laptop shows about three cores at once and a phone one, and the rack scrolls sideways. Only kept cores can be zoomed.
- In a window that's over 1,000 pixels wide and under 480 high, the page may have to be scrolled to show all of the sea, and the story with it.
- Pause may stop a replay's sparks.

## Liberties that it takes

- Sizes and speeds are chosen to be watched, and aren't to one scale. The plankton, fish and whale are scenery, and so are the cloud's finest wisps.
- Slides 1 to 3 and the first heap are laid by formula when a sea is made, from grains in the hold. They have no paths to replay.
- A core can have dozens of thin bands where two slides keep trading the lead, and over two hundred where a heap is poured under a settling slide.
- With over 34,800 grains adrift, a poke and the ship wait for some to land. The ship won't pour over the shallowest floor, so a load for a shelf that's heaped to the waves is cut short, and the rest stays aboard.
- Poured grains weigh almost nothing until a slide takes them, so that a load stays where it's put.
- The deep floor sinks under its beds, as real basins do, but within a minute. So the oldest beds go off the bottom of the picture in time, though a core still has them.

## The code

It's in site/src, and each folder uses only those above it.

| Folder | What it has | Start with |
|-|-|-|
| rules/ | Where every grain is, how a core is read, and the rack with its ties and totals | sediment.stet |
| sea/ | The simulation, on the CPU: the flow, the grains in it, the ship and the student | sea.stet, then flow.stet |
| picture/ | The shaders | painter.stet |
| page/ | The page's state and views | station.stet |

The page uses Stet's look, icons, dialog and tabs, extra/data_table for the rack's table, and extra/zoomable's buttons. It leaves out extra/data_table for the counts, which are three sums that each sit under their own slider, and for a core's labels, which have to line up with its bands. It leaves out widgets/tooltips, since the hint follows the pointer within one canvas. It leaves out extra/zoomable's frame, since a drag on the sea already pours or cores, and the rack has to stretch in depth alone while its labels keep their size. It leaves out extra/panes, since the sea, the story and the rack are arranged differently on each shape of screen. Its only key for the whole page is Escape, so it has no need of widgets/shortcuts.
