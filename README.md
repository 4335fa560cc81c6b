# Avalanches Under the Sea

This program shows a geology student how underwater avalanches, called *slides*, build the striped beds of the deep sea floor, and how to read those beds in a core.

It draws a slice through the sea, from a shelf down to a deep basin. A heap of gravel, sand and mud sits at the shelf's edge. When you poke it, it turns into a cloud that's heavier than the sea. The cloud runs down the slope, scours the bottom, billows over the ridges and settles, coarse grains first. So each slide leaves a bed that's coarse at its base and fine on top.

## Try it

You need Stet, and a browser that has WebGPU. Run this in the project's folder, and open http://127.0.0.1:8080.

    stet run

1. Switch off **Autopilot**, under the sea. It pokes the heap by itself after five seconds, so if it beats you to it, reload the page.
2. Press **Poke it loose**. The notebook, in the sea's corner, says "Slide 4 is running", since three slides ran before you came.
3. Wait about 40 seconds, until the notebook says "The water has cleared".
4. Look at the core on the right. It's a narrow column of the floor, from 8.00 km out, with one *band* for each slide. Its new top band is Slide 4, and reads "24 cm, gravel up to mud". Red gravel landed first, then yellow sand, and purple mud came last.
5. Click that band. Slide 4's whole bed lights up in the sea, and the notebook tells its story, which ends "In this core: 24 cm, gravel up to mud."

Moving the pointer through the sea stirs the water, so your figures may differ a little. Next, click the floor somewhere else to see how the bed changes, or press **Load the shelf** and poke again.

## What's proved, and what's only tested

A rule that's *proved* has been shown by the compiler to hold whatever you do. One that's *tested* has only been tried on examples.

- It's proved that no grain is ever made or lost, and that a current lifts only the top grain of the floor, and only when it's fast enough for that grain.
- It's proved that a core has just the grains that survive at its place, in the order that they landed, and that each band's grains all bear the mark of the slide that it names. Where two slides mingle, one can get the credit for the other's grains.
- It's proved that a core that you keep in the rack is an exact copy, that the rack only ties bands of the same slide, and that its table adds up.
- How the water flows and the grains sink is only tested, and so is all that the page draws and says. Sizes and speeds are chosen to be watched, and aren't to one scale.

The rest of this page has the exact rules and limits, to look up as you need them, and then [the code](#the-code).

## Using the sea

What the ship, the autopilot and the pointer do is only tested, as is finding what's under the pointer.

- **Click a heap** that was poured, to poke it loose. Where fewer than 100 grains could come loose, the hint offers a core, and a click cores.
- **Hold in the water** to have the ship pour there. It starts as it draws near, and follows the pointer. The three sliders set the mix.
- **Click in the water,** for under half a second, to pour a scoop of 600 grains, or more if the ship is there before you let go. The ship waits until it's over the place, so in calm water the heap is thickest within 0.15 km of the click, unless the grains roll off a slope or a ridge. A click in the water replaces a load that's still pouring.
- **Click the floor** to pull up a core, or drag along it to watch the beds thicken and thin. The core follows its column, so you can see a passing slide strip its top and lay a new band.
- **Point at a band,** or click it, to light up that slide's whole bed, read its story and replay the paths of some of its grains. Escape lets go.
- **Keep a core** in the rack, to set it beside others and tie their beds.
- **Start a new sea,** with a fresh floor and a full hold. Seas are numbered from 1, and the picture's corner says which is showing. Nothing is kept after a reload, which starts at Sea 1.
- **Move through the water** to stir it, which makes the plankton glow.
- **Just watch.** On autopilot, a student loads, pokes and cores whenever you leave the sea alone. The ship's hold lasts for some forty slides.

While one pointer is pressed on the sea, the sea ignores all others. The buttons and sliders load, poke and core from the keyboard too, and all of the rack works from it. In a kept core, Home and End skip to the top and bottom bands.

A chosen band's title and story stay in view, and clear of the shelf. If the list of bands under them is too long for its room, it scrolls by itself, by pointer or keyboard, and Tab reaches it just before "Load the shelf". Only such a list takes a click that would otherwise go through to the sea. On a phone, either way up, the sea and the notebook stay in view while the controls, the core and the rack scroll.

## The sea's rules

Here and under "The rack's rules", each rule in bold is proved, with its list, apart from what's under *Where it stops*. The other paragraphs aren't proved. The proofs say nothing of a call that panics, and any index or sum that the compiler can't show to be safe is checked at run time.

The floor is a row of *columns*, in which each grain is a centimeter thick. The sea moves in *steps*, thirty to a second. The *report* is the set of figures that the page is handed several times a second, and getting the right ones from there onto the screen is only tested.

### Grains and currents

**The count of each size never changes** (rules/sediment.stet, page/report.stet).

- Grains can only be moved through rules/sediment.stet, and on the page, only a step of the sea can lift one.
- The hold, the water and the bed always have 80,000 grains of gravel, 170,000 of sand and 150,000 of mud between them. At most 36,000 are in the water.
- Only pouring changes the hold. A grain that's lifted goes into the water, and one that lands goes on top of a column.
- The report has the true count for each place.
- A poke skips none of the grains that it set out to take from a column, unless a current has taken them first.
- *Where it stops:* with over 34,800 grains adrift, a poke and the ship wait for some to land. That a poke and a load are both finished after that wait is only tested.

**A current scours only the exposed grain, and only when it's fast enough** (rules/sediment.stet, `Sea.step`).

- That takes 1.1 m/s for sand, 1.4 for mud, which is sticky, and 1.9 for gravel. Nothing under the grain or beside it changes.
- With no poke under way, a step lifts grains only by scouring. Each column keeps all that it had, or all but a top grain that the water over it is fast enough for.
- A poke also takes grains from the top, but needs no speed. A step never starts one by itself.
- *Where it stops:* working out the water's speed is only tested, as are a poke's reach, its depth of 7.2 m and its coming to an end. So is that a fast current does scour, since only a slide's water tries, and only now and then, and it spares hollows.

It's only tested that cloudy water sinks and runs downhill, that a slide crosses the ridges, and that rough play leaves the grains in the sea. So is that each size sinks at its own rate. Gravel lands before sand, and sand before mud, so most of a mixed bed is finer on top.

### Pokes

**Beyond 3 km, a poke never takes a grain from under the load** (sea/slide.stet, `Sea.poke`, `Sea.step`).

- In each column out there, a poke goes no deeper than the lowest poured grain that has at most 40 cm of slides' grains over it, in all. A column with no such grain gives nothing. Up to 3 km out, a poke bites into any bed, so that the shelf stays clear.
- That level is fixed when the poke is made. Until the poke is over, only scouring can take what's under it, so the current that it starts can still wear the old beds.
- A click where the hint offers a poke starts a slide, unless one is breaking loose already.
- *Where it stops:* that a poke does take the whole load, within its reach and depth, is only tested. So is just where the hint offers one. It doesn't on a heap that's under 40 cm thick, such as one click pours.

### Cores and their labels

**A core has just the grains that survive in its column, in the order that they landed** (rules/core.stet, page/report.stet, page/reading.stet).

- No grain lies under one that landed before it, and taking a core moves none.
- The report's core is the whole of the chosen column, as it is then.
- Each band has one label, and they run from the top down. A label names its band's slide, gives a centimeter for each of its grains, and is placed by how many grains lie under it.
- In a label such as "94 cm, gravel up to mud", the first size is the commonest in the band's lowest 5 cm, or in its lowest fifth, rounded up, if that's less. The last is the commonest in the highest fifth, rounded up. The coarser wins a tie at either end, and a size that's at both is named once. So a band that begins with 3 cm of gravel always reads "gravel" first.
- "In this core" lists all of the chosen slide's bands and no others, from the top down.
- *Where it stops:* the scale that a core is drawn to is only tested.

### Which slide gets the credit

**Each band is linked to the slide that laid it** (rules/core.stet, sea/water.stet, sea/sea.stet).

- A band's grains are all marked with the slide that it names, or all as poured, and neighboring bands differ.
- A grain that's shaken loose travels with the poke's slide, and one that's scoured with the slide whose current is over its column. As a slide's grain lands, it's marked with the slide whose current is there, or if there's none, with its own.
- A poured grain that no slide has moved should be shown as Poured. It's proved to stay so unless it's shaken loose, or a slide scours it or *sweeps it up*, which takes a churn of over 0.6 m/s.
- Scouring never marks a grain as poured, and nor does landing, if a slide brought it.
- A slide's bed never grows once it has left the water: it has finished breaking loose, its last grain has landed and its current has faded. That can be over half a minute after the page says that the water has cleared.
- Every slide that a band names has one story in the report. A new slide's story counts one grain each time that it shakes one loose or scours one, even if it has lifted that grain before.
- If a slide never shares the water with another, the counts in its story add up to at least the grains that bear its mark. They include the poured grains that it swept up.
- *Where it stops:* what's proved is how grains get a slide's mark, which may not be that of the slide that carried them. Which of two mingling slides has the current over a column is only tested. So are which slide a churned grain joins, and that it's counted no more than once. So are how far a grain skids as it lands, the figures for slides 1 to 3, a story's wording, and the paths that are replayed.

Where two slides mingle, the first to arrive keeps a column until it's outnumbered about two to one near the floor. So with pokes 9 to 16 seconds apart, up to a fifth of the grains are credited to the slide that didn't lift them, and its bed can have more grains than its story counts. A quick second slide, such as one that's poked 4 s after the first, can lose nearly all of its bed to the first. On autopilot it's under one grain in a thousand. A core can have dozens of thin bands where two slides keep trading the lead, and over two hundred where a heap is poured under a settling slide.

### When a slide is spent

A slide is *spent* once it has finished breaking loose and has at most 700 grains adrift. That's judged between the sea's steps, and the first slide gets there about 37 s after its poke.

**Once a slide is spent, it stays spent, and its story never changes** (sea/spent.stet, `Sea.step`, sea/survey.stet, sea/phase.stet).

- No step of the sea revives it or changes its figures, and nor does anything that a person or the autopilot does, such as pouring, stirring or poking. So it sweeps up nothing and scours nothing.
- No headline says that it's running.
- *Where it stops:* that a slide does come to be spent is only tested, and so is that it still sweeps and scours until then. Its bed can still grow, by its own last grains and by any of another slide's that land under its current.

Until it's spent, a slide can take from a pour. It sweeps up any poured grain that's churned fast enough where its current is over the floor, even if the pouring or the pointer did the churning. It can also scour those that have landed. Both kinds then count as its own grains adrift, so a pour can keep a fading slide going, and most of the load can end up with that slide's name.

### The headline

**The headline names** the slide that's breaking loose, or else the one with the most grains adrift, and the newer on a tie (page/report.stet).

**The hold counts as empty** exactly when it has no grains, no slide is breaking loose or running, and no heap is on the shelf (sea/phase.stet).

- The water only counts as clear with at most 1,400 grains adrift, and as full with over 34,000.
- The ship only counts as pouring if the water has room, and its mix has a size that's aboard.
- *Where it stops:* that clear water, full water and pouring do get announced is only tested, as is just when a slide counts as running. So is finding a heap on the shelf, which is looked for only at 1.70 km.

## The rack's rules

### Keeping and reading cores

**A kept core is exactly what its column held when it was kept, through any number of new seas** (rules/rack.stet, page/report.stet, page/station.stet).

- "Keep this core" copies the latest report's core, even bare rock, with that report's sea and spent slides. Those are just the slides that were spent when the report's core was taken.
- The copy gets the first free letter from A to F. The rack only refuses it when all six are taken, by cores of any sea, and then nothing changes.
- The cores stand by sea, the oldest first, and then in order of distance, the earlier first at one place.
- Keeping, discarding and lining up change no other kept core, and discarding removes just the one with that letter. No other code can edit a kept core.
- Accepting "New sea" adds one to the sea's number, and that step leaves the rack just as it was, with its letters, times and lining up.
- *Where it stops:* that the cores then stay in the rack, while the new sea is made and run, is only tested. So is the time that a core is given. So is that a new sea starts the same whatever is in the rack. So are which cores have markers, what a band lights up, and the stories of an earlier sea's bands.

Keeping takes no grains. Only a person keeps or discards a core, and a discard can't be undone. A core's time is by the sea's clock, as a story's is. The sea that's showing has a marker for each of its own cores and no others, over a scale of kilometers.

Each core is headed by its sea, and all are to one scale. Zoom in and scroll to read any band, even one of 1 cm. Every core, today's too, has a ruler of depth below its top. Point at a kept band or choose it, and its slide lights up wherever it lies, and the story ends with what that core has of it. Discarding that core lets go of the band.

The sea keeps running while the rack is open. On a wide screen it shrinks to make room, and the story moves out beside it. Closing the rack forgets its zoom, but not what it's lined up on.

### Ties and lining up

These rules, and the table's, are for the cores of one sea. "Cores from several seas" has the rest.

**A tie joins two bands of the same slide, and no two ties cross** (rules/correlation.stet).

- Every slide in a core has a *main band*, which is its thickest, and the lowest of equals. A tie is a ribbon between one slide's main bands in neighboring cores, so poured bands are never tied. Of any two ties in a gap, one is wholly under the other at both ends.
- Ties are taken in order of their thinner end, thickest first and then newest first. One is only left out if it crosses one that was taken before it.
- A main band's ribbon tapers out exactly when the neighbor has none of its slide, and was kept once that was spent.
- Lining up on a slide levels the bases of its main bands. A core without it is leveled at the top of the highest main band of any older slide, or else at its own base.
- The rack can be lined up on just the slides that a kept core has, and the tops are level again once none has that slide.
- *Where it stops:* offering those slides under "Line up on" is only tested. So is drawing the ribbons and the cores at those levels, and where a taper points.

### The table

**Each column of the table adds up to its core's length** (rules/totals.stet).

- It has one row for each slide that a kept core has, newest first, and then one for Poured if any has that.
- An entry is the total of its row's bands. With no bands, it's "Not yet" exactly if the core was kept before the slide was spent, and otherwise "None".
- *Where it stops:* putting the entries into words, and the row of lengths under them, are only tested.

A column is headed by its core's letter, sea and distance. A spent slide's last mud can still reach a place that read "None".

### Cores from several seas

Every sea numbers its slides from 1, but Slide 2 of Sea 1 didn't lay Slide 2 of Sea 2.

**Each sea has its own slides** (rules/correlation.stet, rules/totals.stet).

- There's no tie or taper between cores of different seas.
- When the rack is lined up on a slide, a core of another sea is leveled at its own base, since none of its slides counts as older.
- The table and "Line up on" list each sea's slides apart, the newest sea first. An entry is "Other sea" exactly if the slide and the core are of different seas. Poured is one row for all seas.
- *Where it stops:* as for the ties and the table, showing these is only tested.

Both lists name a slide's sea once the rack has cores from more than one. A band lights up only its own sea's beds, even if it's Poured. One from an earlier sea tells its story as that stood when the sea was left, under a title such as "Slide 2 of Sea 1". It lights nothing in the sea that's showing, and has no paths to replay.

## Limits

- Only a pointer can stir, or pour and poke away from the shelf.
- A kept core's labels need their room, so a laptop shows about three cores at once and a phone one, and the rack scrolls sideways. Only kept cores can be zoomed.
- In a window that's over 1,000 pixels wide and under 480 high, the page may have to be scrolled to show all of the sea, and the story with it.
- Pause may stop a replay's sparks.

## Liberties that it takes

- The plankton, fish and whale are scenery, and so are the cloud's finest wisps.
- Slides 1 to 3 and the first heap are laid by formula when a sea is made, from grains in the hold. They have no paths to replay.
- The ship won't pour over the shallowest floor, so a load for a shelf that's heaped to the waves is cut short, and the rest stays aboard.
- Poured grains weigh almost nothing until a slide takes them, so that a load stays where it's put.
- The deep floor sinks under its beds, as real basins do, but within a minute. So the oldest beds go off the bottom of the picture in time, though a core still has them.

## The code

    stet prove   # proves the rules
    stet test    # takes ten to thirty minutes, since the page's tests draw in software

The code is in site/src, and each folder uses only those above it in this table.

| Folder | What it has | Start with |
|-|-|-|
| rules/ | Where every grain is, how a core is read, and the rack with its ties and totals | sediment.stet |
| sea/ | The simulation, on the CPU: the flow, the grains in it, the ship and the student | sea.stet, then flow.stet |
| picture/ | The shaders | painter.stet |
| page/ | The page's state and views | station.stet |

A claim often repeats a number that the code has a named constant for, and a spec function or a slow model often looks like the code that it checks. Keep them apart, so that a slip in one can't change both.

The tests of x.stet are beside it in x.tests, and helpers that several files share are in the helpers.tests of rules/, sea/ or page/. These tests are about more than one module:

| Tests | Their subject |
|-|-|
| app.tests | The example under "Try it", and fitting a phone |
| page/picture.tests | The water, rock, beds, cloud, grains, ship and wildlife, as they're drawn |
| page/notebook_layout.tests | Reading a story and a long list of bands, in over sixty sizes of window |
| page/new_sea.tests | Starting a new sea, and a rack of several seas |
| page/lost_gpu.tests | Having no GPU, or losing it |
| page/report.tests | Whole runs, whose figures change if grains land anywhere else |

The page's tests open it with a GPU that's in software, so the frame rate on a real one hasn't been measured. They look in the picture for the core and the replay too, and try the rack on six screens.

The page uses Stet's look, icons, dialog and tabs, extra/data_table for the rack's table, and extra/zoomable's buttons. It leaves out extra/data_table for the counts, which are three sums that each sit under their own slider, and for a core's labels, which have to line up with its bands. It leaves out widgets/tooltips, since the hint follows the pointer within one canvas. It leaves out extra/zoomable's frame, since a drag on the sea already pours or cores, and the rack has to stretch in depth alone while its labels keep their size. It leaves out extra/panes, since the sea, the story and the rack are arranged differently on each shape of screen. Its only key for the whole page is Escape, so it has no need of widgets/shortcuts.
