# Avalanches Under the Sea

A slice through the sea, from a shelf down to a deep basin, written in Stet and drawn by WebGPU. A heap of gravel, sand and mud sits at the shelf's edge. Poke it, and it turns into a cloud that's heavier than the sea. That rushes down the slope, scours the bottom, billows over the ridges and settles, coarse grains first. Slide after slide builds striped beds, which you can core and read.

    stet run     # serves it at http://127.0.0.1:8080
    stet prove   # proves the rules
    stet test    # takes a few minutes, since the page's tests draw in software

## What you can do

- **Click a heap** that was poured, to poke it loose.
- **Hold in the water** to have the ship pour there. The three sliders set the mix.
- **Click the floor** to pull up a core, or drag along it to watch the beds thicken and thin. The core follows its column, so you can see a passing slide strip its top and lay a new band. It takes no grains away.
- **Point at a band,** or click it, to light up that slide's whole bed, read its story and replay the paths of some of its grains. Escape lets go.
- **Move through the water** to stir it, which makes the plankton glow.
- **Just watch.** On autopilot, a student loads, pokes and cores whenever you leave the sea alone. The ship's hold lasts for some forty slides.

The buttons and sliders load, poke and core from the keyboard too. Nothing is kept after a reload.

## Its rules

These are proved, in site/src/rules. No other code can add, remove or resize a grain except through those files.

- **The count of each size never changes.** The hold, the water and the bed always have 80,000 grains of gravel, 170,000 of sand and 150,000 of mud between them. The census that the page is given has the true count for each place.
- **A current scours only the exposed grain of a column,** and does so exactly when the speed that it's given is enough for that size: 1.1 m/s for sand, 1.4 for mud, which is sticky, and 1.9 for gravel. Nothing under it or beside it changes. Working out that speed is only tested. A poke also takes grains from the top, but needs no speed.
- **A core has just the grains that survive in its column, in the order that they landed.** A grain always lands on top, and never lies under one that landed before it.
- **Each band's grains are all marked with the slide that the band names,** and neighboring bands name different ones. Choosing which slide to mark a grain with is only tested.

These are only tested:

- Cloudy water sinks and runs downhill, and a slide crosses the ridges. Gravel lands before sand, and sand before mud, so most of a mixed bed is finer on top.
- What the ship, the student and the pointer do, and that rough play leaves the grains in the sea.
- All that the page draws and says. site/src/app.tests opens it with a GPU, and looks in the picture for the water, rock, beds, cloud, grains, ship, core, replay and wildlife. That GPU is in software, so the frame rate on a real one hasn't been measured.

## Liberties that it takes

- Sizes and speeds are chosen to be watched, and aren't to one scale. The plankton, fish and whale are scenery, and so are the cloud's finest wisps.
- Slides 1 to 3 and the first heap are laid by formula when a sea is made, from grains in the hold. They have no paths to replay.
- Where two slides mingle, a grain is credited to the one that's thicker over its column.
- Poured grains weigh almost nothing until a slide takes them, so that a load stays where it's put.
- The deep floor sinks under its beds, as real basins do, but within a minute. So the oldest beds go off the bottom of the picture in time, though a core still has them.

## The code

It's in site/src, and each folder uses only those above it.

| Folder | What it has | Start with |
|-|-|-|
| rules/ | Where every grain is, and how a core is read, with the claims | sediment.stet |
| sea/ | The simulation, on the CPU: the flow, the grains in it, the ship and the student | sea.stet, then flow.stet |
| picture/ | The shaders | painter.stet |
| page/ | The page's state and views | station.stet |

The page uses Stet's look, icons and dialog. It leaves out extra/data_table, since the counts are three sums that each sit under their own slider, and the core's labels have to line up with its bands. It leaves out widgets/tooltips, since the hint follows the pointer within one canvas, and extra/zoomable, since a drag already pours or cores. Its only key is Escape, so it has no need of widgets/shortcuts.
