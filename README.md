# Woodlouse Blanket Fort

Seventy-two woodlice live in a pen of toy blocks on a sunny floor, with two identical scraps of gingham. Each one only rests longer where it's dark and damp, and where others touch its sides. Yet in a minute or two they've usually crowded under one cloth and left the other all but empty, because their own breath makes it the better shelter. Hunger sends them out for crumbs, and thirst to the dew on a few cold coins. A day lasts six minutes, and ends with fairy lights.

How little does it take to make the whole crowd move? The notebook keeps a diary of what you tried.

- **Lift** a cloth, and some of the sleepers curl up in fright. Carry it over the fence to put it away.
- **Slide** one along the floor, or **Join** cloths with buttons so that they move as one.
- **Drape** another scrap, drop a **Crumb**, or **Drip** some water.
- **Watch** one woodlouse. Point at a cloth to see through it, and scroll or pinch to look closer. Press `?` for the keys.

It's written in Stet, and needs a browser that has WebGPU.

    stet run      # serves it at http://127.0.0.1:8080. Add ?seed=7 for the same start each time
    stet prove    # proves the claims
    stet test     # runs the tests, which takes a few minutes

## Its rules

### The water always adds up
**Proved.** The water in bodies, cloth, air and puddles always equals the amount supplied, to the picoliter, and no store holds less than none. Once the world has begun, only a drip changes the amount supplied, and by exactly one drop. The notebook's four figures are each within a microliter of the truth, and add up to its total. Drinking never overfills a body.

**Only tested.** Where the water goes: breath dampens a shelter, puddles spread, dry and soak into cloth, dew returns to the coins, and a cloth that's put away leaves its water behind. So are the sorting of the stores into the four kinds, and the page's printing of the figures.

### Neighbors never make a woodlouse dry faster or leave sooner
**Proved.** In the same spot, more touching neighbors never mean faster drying. Take two woodlice that start alike, and rest through the same light, damp and rolls of the dice, for any length of time: the one that has at least as many neighbors at every moment never gets up first. Each of the first five neighbors lengthens the average rest, and slows drying unless the air is saturated. More shade or damp never speeds drying or shortens the average rest. Hunger ends any rest. At each tick, a woodlouse's body dries by just what these rules say, and a sleeper wakes just when they say, given its roll.

**Only tested.** The counting of who touches whom, and that a sleeper is never shoved out of its place.

### None can sense a shelter from across the room
**Proved.** What a woodlouse senses of the floor depends only on the patches within two of its own, which is about one body length. The functions that make up its mind take nothing but those senses, its neighbor count, its own state and a roll of the dice.

**Only tested.** That the world brings no news from afar to those patches. Damp fades within a few body lengths of a hem, and a lone woodlouse walks the very same path with a sodden shelter across the room as with none.

### The notebook never mistakes one cloth for another
**Proved.** Each cloth that's draped gets a serial number that no cloth had before it. The diary never says that the crowd followed a cloth unless the count finds the crowd under the very piece that it had before, and the crowd's cloth only ever changes to one that it's found under. Each count credits a piece only with woodlice that it lies over, so a piece that hasn't been draped has none.

**Only tested.** That a cloth keeps its number, which places it lies over, which cloth the count finds the crowd under, and when another becomes the crowd's. So are the letters in an entry, "the old B", and the carrying of the counts to the chart, the list and the tags. The diary and the chart are compared with an onlooker's own record, through random turns of draping, swapping, sliding and lifting.

### Also tested
- One of the twin cloths wins the crowd, and not always the same one. Now and then two crowds hold out against each other for several minutes.
- A quick peek doesn't move a settled crowd. Taking its cloth away does, and so does airing it while wetting the other.
- Every woodlouse eats and drinks in the course of two days, and stays in the pen.
- The picture has its floor, fence, woodlice, cloths, buttons, crumbs, coins, puddles, damp and fairy lights in the right places. Nothing about the shaders is proved, and they've only been run on a software GPU.

## Choices that the brief left open
- No woodlouse dies. One that dries out curls up until a drip or the night's dew revives it.
- There are at most 8 cloths, 40 crumbs and 24 drops. **Start again** refills the dropper.
- A lifted cloth gives no shelter. Two layers are darker than one.
- The woodlice feel the window's light and the shadows of its bars. The leaves' shadows, the fairy lights and the see-through lens are only for the viewer.
- A crowd has settled when half of the woodlice rest together and no more than eight rest elsewhere. It has moved when it settles some five body lengths or more from where it last did.

## How the notebook tells cloths apart
- A cloth is one piece, from when it's draped until it's put away. A scrap that's given a free letter is another cloth, even if it has the same pattern.
- The crowd's cloth is the one that the last entry says it settled under. But if that cloth no longer lies over the place where the crowd settled, and the crowd is settled under another without having moved, that other becomes its cloth. This makes no entry, and what you've tried goes on being counted.
- When the crowd moves, it has "followed" only if it's under its own cloth still. Otherwise it has "moved from" that cloth to the one that it's now under.
- A cloth that has been put away is "the old B" if another has its letter when the entry is written, and otherwise plain "B". An entry keeps its words.
- A cloth's line on the chart shows nobody under it for the time before it was draped.
- A cloth that's held in the air lies over nothing. Where cloths overlap, a woodlouse counts as under the lowest, and a crowd as under the cloth with the highest count. So a crowd that's led onto a lower cloth has "moved", even with its own still on top.

## The code
It's all in site/src, and world.stet is the place to start.

| | |
|-|-|
| rules/ | The water, the senses and a woodlouse's mind, in whole numbers, with most of the proofs |
| room/ | Bodies, cloths, air, puddles, crumbs and the diary. It all runs on the CPU |
| draw/ | The shaders. There are no images, and picture.stet has the order of the passes |
| page/ | The frame loop, the tools and the notebook |

The page uses Stet's look, icons, dialog, toasts, shortcuts and gestures. It leaves out extra/zoomable, which scales markup, since the shaders redraw the floor at each zoom. It leaves out extra/data_table, since the notebook's short lists are legends with nothing to sort or filter, and tooltips, since the chosen tool's hint is always in view where there's room.
