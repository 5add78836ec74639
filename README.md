# Woodlouse Blanket Fort

Seventy-two woodlice live in a pen of toy blocks on a sunny floor, with two identical scraps of gingham. Each one only rests longer where it's dark and damp, and where others touch its sides. Yet in a minute or two they've usually crowded under one cloth and left the other all but empty, because their own breath makes it the better shelter. Hunger sends them out for crumbs, and thirst to the dew on a few cold coins. A day lasts six minutes, and ends with fairy lights.

How little does it take to make the whole crowd move? The notebook keeps a diary of what you tried, and **Try again** takes you back to the same crowd, to see if less will do.

- **Lift** a cloth, and by day some of the sleepers curl up in fright. Carry it over the fence to put it away.
- **Slide** one along the floor, or **Join** cloths with buttons so that they move as one.
- **Drape** another scrap, drop a **Crumb**, or **Drip** some water.
- **Watch** one woodlouse. Point at a cloth to see through it, and scroll or pinch to look closer. Press `?` for the keys.
- **Name** a cloth by pressing its pattern in the notebook, and the diary calls it that from then on.

It's written in Stet, and needs a browser that has WebGPU.

    stet run      # serves it at http://127.0.0.1:8080. Add ?seed=7 for the same start each time
    stet prove    # proves the claims
    stet test     # runs the tests, which takes a few minutes

## Its rules

### The water always adds up
**Proved.** The water in bodies, cloth, air and puddles always equals the amount supplied, to the picoliter, and no store holds less than none. Once the world has begun, only a drip changes the amount supplied, and by exactly one drop, though going back returns it to what it was along with the rest of the room. The notebook's four figures are each within a microliter of what the stores of that kind hold, and add up to its total. A body loses water only by drying, into the air where it lies. It gains water only while it's drinking or parched. It then takes only from the puddle that it's in or from the night air, and is never overfilled.

**Only tested.** Where the rest of the water goes: breath dampens a shelter, puddles spread, dry and soak into cloth, dew returns to the coins, and a cloth that's put away leaves its water behind. So is the page's printing of the figures.

### Neighbors never make a woodlouse dry faster or leave sooner
**Proved.** In the same spot, more touching neighbors never mean faster drying. Take two woodlice that start alike, and rest through the same light, damp and rolls of the dice, for any length of time: the one that has at least as many neighbors at every moment never gets up first. Each of the first five neighbors lengthens the average rest, and slows drying unless the air is saturated. More shade or damp never speeds drying or shortens the average rest. Hunger ends any rest, and a full woodlouse never eats.

Over a whole step of the world, each body dries by just what these rules say, and a sleeper wakes just when they say, given a roll that's made without looking at it. Nothing else dries or wakes it: not jostling, being climbed on or another's meal, and not a child's deed, except through its senses. No crowd ever shoves a sleeper out of its place.

**Only tested.** That the dice are fair, and the counting of who touches whom. The count is compared with a slow measuring of every pair, for the shortest and longest woodlice at a range of distances and angles, and in random heaps. Bodies touch across a gap of 0.8 units, where a grown one is five long, but two that are nearly parallel can be missed if the gap is over 0.73.

### None can sense a shelter from across the room
**Proved.** Put a woodlouse in two rooms that are alike within two patches of its own, which is about one body length. With the same neighbors and dice, it dries, decides and steers just the same in both, whatever it's after and whatever lies farther off. Nothing else moves or turns it but its walking and jostling, which depend on the woodlice and the fence alone. Each patch tells only of the light and cloth over it, its own air and puddle, and the smell of crumbs, and none is covered unless a cloth lies over it.

**Only tested.** Which patch a place is in, which places a cloth lies over and the count of layers there, how far a smell carries, and that a woodlouse does turn toward what it's after. So is how far the air carries news. Damp fades within a few body lengths of a hem, and a lone woodlouse, hungry, thirsty or neither, walks the very same path when a sodden shelter across the room is put somewhere else.

A far cloth can still change a path by chance. Its water dries into the air of the whole room, which one sodden cloth makes at most one percent damper, and comes back as dew on the coins. And a crumb that can't land on it leaves the dice at another roll. Neither says where the cloth is.

### The notebook never mistakes one cloth for another
**Proved.** The notebook knows each cloth by a hidden number, and a scrap that's draped gets a new one, even if it takes an old letter. Going back returns the cloths, their numbers, the chart and the diary together, so none of them has a scrap from a try that you left. Each count, including those for the list and the tags, credits a cloth only with woodlice that it lies over.

A crowd is only ever found under a cloth that some sleeper is under, and the crowd's cloth only ever changes to one that the crowd is found under. The diary records "followed" only if the crowd is under that very cloth still, and the cloth has moved since the last entry, or since it became the crowd's.

**Only tested.** That a cloth keeps its number, which places it lies over, the measuring of how far its corners have gone, which of those cloths the count finds the crowd under, where the crowd lies, and when another becomes the crowd's. So are the words and letters in an entry, "the old B", the chart, and the printing of the list and the tags. The diary and the chart are compared with an onlooker's own record, through random turns of draping, swapping, sliding, lifting and leading the crowd on. That includes whether the crowd had help.

**Names that only look alike aren't told apart,** such as "Den" and "den", or a Latin "A" and a Greek one. Nor is a name that copies the diary's own words, such as "cloth B" or "Den (A)". That cloths with the very same name are told apart is only tested, for every way of giving three cloths seven tricky names.

### Going back leaves no trace
**Proved.** An entry's start is the room just as it was before the first counted deed after that entry, and it never changes. Going back gives that room again, down to the dice, except that nothing is in hand, and it puts no cloth away. The room then stays as it is until a deed is counted or you press Just watch. Apart from that wait, keeping tries makes no difference to what happens in the room. A try that has ended is never rewritten, and going back to an entry keeps its tries and earlier ones.

**Only tested.** Which deeds are counted, when a try ends, its deeds, measures, time and words, its listing under the right entry, and that the page empties the hand, keeps the tool and the switches and announces nothing again. Through random deeds and goings back, the room is compared with one that replays only the deeds that were kept.

### The star goes to the least
**Proved.** Among one entry's tries that moved the crowd with the same set of tools, just one has a star. It's the one that took the least, or the earliest if there's a tie. No other try has one. "Trying again", below, says what counts as less.

**Only tested.** The measures that are compared, drawing the star, and the sentence that explains it.

### A shift is one that the cloth made
**Proved.** While a hold goes on within a try, its shift never shrinks. It only grows to a distance that the held spot has really reached from the hold's starting place, so moving the hand adds nothing until the cloth goes with it.

**Only tested.** Noting that starting place, where the held spot is, that the shift does reach the farthest, and the adding up and rounding. Through random lifts, slides and quilts, a try's shift is compared with an onlooker's record of where the cloths went.

### A name is only a name
**Proved.** Naming a cloth changes its name and nothing else. Whatever you do afterward, the room and the tries go just as they would with other names or with none, so no woodlouse, measure or star is affected. A cloth begins with no name, and only you can change it. Going back keeps the name of every cloth that had been draped by that start. A scrap that was draped later is gone, and so is its name. An entry's headline never changes once it's written.

**Only tested.** That each entry gets a headline with the right names in it, the box with its keys and its twelve characters, that Start again clears the names, and their printing in the list, the tags and the toast. Through random deeds, namings and goings back, the names and headlines are compared with an onlooker's own list. The box has only been tried in Chromium, and not with a phone's own keyboard.

### Start again and Try again never clear a try without asking
**Proved.** No button, key or timer can run Start again, or go back past the latest start, until a question has been answered yes. Going back to the latest start loses no try that has ended.

**Only tested.** That the try it ends is listed, the questions' words, that "Keep playing" has the focus and Escape means the same, and that the world goes on behind them while the keys use no tool.

**Some things do go without a question.** Going back to the latest start undoes all that has happened since, including entries, scraps and those scraps' names. The diary shows only its latest 50 entries, with their tries. And nothing is saved, so a reload clears everything.

### A held key is one press
**Proved.** A press of one of the listed keys uses the tool at most once, and its repeats never use it, flip a switch or go back.

**Only tested.** That using the tool once is one deed, that releasing a key does nothing, and which keys do repeat. Every key in the list is held down, and so are Enter, Space, Tab and Escape.

### Also tested
- One of the twin cloths wins the crowd, and not always the same one. About one time in twenty, two crowds hold out against each other for five minutes or more.
- A heap is one crowd, and lies where its sleepers do, for random heaps under random scraps, with stragglers and walkers under a far cloth.
- A quick peek doesn't move a settled crowd. Taking its cloth away does, and so does airing it while wetting the other.
- Every woodlouse eats and drinks in the course of two days, and stays in the pen.
- A lifted cloth can always be put back or carried off, and a quilt that's let go comes to rest.
- Every key in the list does something. An arrow or X leaves the hand in sight, through random zooms and drags in three shapes of window.
- On a phone, a tap uses the tool, a drag or a pinch that holds no cloth moves the view, a cloth stays with the finger that holds it, and an interrupted touch lets go. After two dozen random pinches, the notebook reads just as in a room that nobody touched. The fingers are simulated, so the wait hasn't been tried on a real phone.
- The chart's labels, marks and dashed lines are where they should be, and no time has a space at which a line can break. In five shapes of window, "Ready for try 2." and "Blue is damp air." are clear of the bars and of a toast.
- A watched woodlouse's card is whole and clear of him in each corner of the pen and of the view, at three zooms in four shapes of window.
- The picture has its floor, fence, woodlice, cloths, buttons, crumbs, coins, puddles, damp and fairy lights in the right places. Nothing about the shaders is proved, and they've only been run on a software GPU.

## Choices that the brief left open
- No woodlouse dies. One that dries out curls up until a drip or the night's dew revives it.
- There are at most 8 cloths, 40 crumbs and 24 drops. **Start again**, once you've answered "Clear it all", refills the dropper, and picks a new start even if the address has a seed.
- A wanderer that's on another's back walks on until it has floor to lie down on. So a crush can put off the start of a rest, though it never ends one. That isn't leaving sooner, since the rule is about a rest that has begun.
- A cloth that's let go where it was lifted is never put away, even by a hem that lies on the fence.
- A quick drag can twist a quilt so that its buttons don't all close. It may wriggle in the hand, but lies still two seconds after it's let go.
- A lifted cloth gives no shelter. Two layers are darker than one.
- The woodlice feel the window's light and the shadows of its bars. The leaves' shadows, the fairy lights and the see-through lens are only for the viewer.

## Where the crowd is
- **The heap is all the sleepers within 28 units of their median place,** whatever cloths are over them. That's some five body lengths, and the median place has half of the sleepers to its left and half above it.
- Of the cloths over the heap, the crowd is under the one with the highest count. Its middle is the average place of all who sleep under that cloth, and of those in the heap who sleep under another. A heap with no cloth over it is no crowd.
- A crowd has settled when half of the woodlice rest within 28 units of its middle, and no more than eight rest elsewhere. It has moved when it settles 28 units or more from where it last did.
- **That rule has a limit,** since it goes by distance and not by who touches whom. A heap that's strung out over much more than eleven body lengths, as it could be along a quilt, hasn't settled until it draws together. And two huddles that are close enough count as one heap, even with bare floor between them.

## Trying again
- The first deed that's counted after a diary entry begins that entry's try 1, and the room just before that deed is the entry's start. A try ends at the next entry, or when you go back. What's done before the first entry is no try.
- An entry's **Try again** goes back to its start, and the one in the top bar, or T, to the latest start. The whole room returns, with its chart, diary and luck. The view, the tool, the switches, the cloths' names and the woodlouse that's being watched stay. No entry is announced again.
- Your hand is emptied, which never puts a cloth away. One that was in hand at the start is set down, and floats back into the pen once the room moves.
- That entry's tries and earlier ones are kept. If later entries have tries, it asks before it clears them, and the world goes on behind the question. Start again clears them all.
- The room then stands still until a deed that's counted, or **Just watch**, begins the next try. Until then a refused deed changes nothing, not even the luck, and going back again adds no try. Going back from a phone's notebook shuts it. A toast that's already showing runs its time.
- A try lists its deeds, the room's time spent holding cloths, how far they were shifted, and how many were put away. Each total is rounded once, to the nearest, and left out if that's zero. Its time runs from the start, even if it began with Just watch.
- A hold's shift is the farthest that the spot you're holding on the cloth gets from where it was when you took hold, at five units to a body length. So bringing a cloth back doesn't lessen it, and it stops growing when the fence stops the cloth. A try's holds add up, but one that puts its cloth away counts no shift. A quilt is shifted once, but each of its cloths counts as put away.
- A hold that began before the try is measured from where that spot was at the start, and one that outlasts it up to its end, even if the hand is over the fence by then.
- Among an entry's tries that moved the crowd with the same set of tools, the least has a star: fewest deeds, then fewest cloths put away, shortest shift and shortest hold, as printed, and then the earliest. Using no tool is a set too.
- While any try in the diary has a star, the diary says once, "A star marks the least it took with those tools."

## Naming the cloths
- In "Who's where", a cloth's pattern is a button that opens a box for its name. Enter or leaving the box keeps what's typed, and so does shutting a phone's notebook. Escape doesn't, and shuts only the box. Meanwhile the room goes on, and the keys only type.
- The box takes at most 12 characters as a reader counts them, so an emoji is one. Spaces at the ends are dropped, the rest is shown as typed, and an empty box takes the name away. Two cloths may have the same name.
- The list shows the name in place of the pattern. The tag shows it between the letter and the count, and slides sideways to stay between the panels while its hem is there.
- An entry and its toast use the names that the cloths had when it was written, in place of "cloth B", "B" or "the old B". It keeps those words, even when you go back to it.
- There, a name is followed by its cloth's letter in brackets if another cloth, in the room or in that entry, has that very name or has it for a letter. A letter is as it would be with no name, as in "moved from Castle (the old B) to Castle (B)". So "the old B" is that cloth's letter for both purposes.
- Naming is no deed. It isn't counted or marked, begins no try, and changes nothing in the room.
- A name belongs to the cloth and not to its letter. It stays when you go back, even if the cloth had been put away, and so does taking a name away.
- A cloth begins with no name. That includes a scrap that's draped again after going back, since the one from the try that was left is gone, and its name with it. Start again clears them all.

## Reading the picture
- The chart is labeled with counts, and with the room's minutes since it began. It has a mark for each second in which the diary counted a deed, so just letting go makes none.
- A cloth that's put away keeps its line, dashed, until that scrolls off. The line ends at the first count after the cloth went, which finds nobody.
- While See through is on, the page says "Blue is damp air." That and "Ready for try 2." lie over the edge of the picture, so they never move the view, and the keyboard's hand is drawn over them.
- No time is broken across lines, in the notebook or in a toast.
- While a watched woodlouse is between the panels, so is his whole card. It hangs below him, or above him where there's no room below, and slides sideways to fit.

## Fingers and keys
- With Lift or Slide, a finger that lands on a cloth waits for a quarter of a second of real time, or until it's dragged or leaves, and then takes hold where it landed. If a second finger lands anywhere on the picture during that wait, the two are a pinch. A touch that's interrupted during the wait does nothing. A mouse, a pen and the keys take hold at once.
- **That rule has a limit,** since nothing can tell for sure what a first finger means. If the second lands after the wait, or the first has already been dragged, the first holds the cloth and the second does nothing. So a slow pinch still lifts or slides a cloth, and can carry it over the fence.
- A pinch changes only the view. So if the keys are holding a cloth, a finger doesn't make them let go until it taps or takes hold.
- A key that's held down is one press, and releasing it does nothing. So a cloth that X took stays in hand until X is pressed again. Only the arrows, + and - repeat, and so does typing in a name's box.
- The browser keeps a few ways of its own. Space presses a button once, as it's released, and the keys that scroll go on scrolling. Tab also repeats between a question's two buttons, since the page hears no key there.
- After an arrow key or X, the middle of the keyboard's hand is between the panels. The view keeps its zoom, and moves only when the hand would touch the edge of that space or be beyond it.
- A click or a touch on the picture hides that hand, unless it's keeping a cloth, and it then starts again from the middle of the view. One that the wheel has only left out of sight keeps its place, and the next arrow or X brings the view back to it.

## How the notebook tells cloths apart
- A cloth is one piece, from when it's draped until it's put away. A scrap that's given a free letter is another cloth, even if it has the same pattern.
- The crowd's cloth is the one that the last entry says it settled under. But if that cloth no longer lies over the place where the crowd settled, and the crowd is settled under another without having moved, that other becomes its cloth. This makes no entry, and what you've tried goes on being counted.
- When the crowd moves and is under its own cloth still, it has "followed" if that cloth has moved too, and otherwise it has "shuffled along under" it. Under any other cloth, it has "moved from" its own to that one.
- A cloth has moved if some corner is more than five units from where it lay at the last entry, or when it became the crowd's cloth, if that was later. So one that's turned on the spot may have moved, and one that's taken away and put back hasn't.
- A lift or a slide that's still going on when an entry is written counts toward the next one too, if the hand moves on. Just letting go doesn't count.
- A cloth that has been put away, and has no name, is "the old B" if another has its letter when the entry is written, and otherwise plain "B". An entry keeps its words.
- A cloth's line on the chart shows nobody under it for the time before it was draped.
- A cloth that's held in the air lies over nothing. Where cloths overlap, a woodlouse counts as under the lowest, and the crowd's cloth goes by those counts. So a crowd that's led onto a lower cloth has "moved", even with its own still on top.

## Known limits
- Once the view has been dragged, + can push what you're looking at out of sight.
- A click on the next cloth's button can be lost while a very wide name is being typed.
- Like refusals stack their toasts.
- The first and last tools are partly off a window of 320 by 568, or 740 by 280.

## The code
It's all in site/src, and world.stet is the place to start. sitting.stet wraps a world with its names, starts and tries.

| | |
|-|-|
| rules/ | The water, the senses and a woodlouse's mind, in whole numbers |
| room/ | Bodies, cloths, air, puddles, crumbs, the diary, the cloths' names and a try's words. It all runs on the CPU. turns.stet says all that a tick may do to a woodlouse, and twins.stet has the proofs that compare two |
| draw/ | The shaders. There are no images, and picture.stet has the order of the passes |
| page/ | The frame loop, the tools and the notebook |

The page uses Stet's look, icons, dialog, toasts, shortcuts and gestures. It leaves out extra/zoomable, which scales markup, since the shaders redraw the floor at each zoom. It leaves out extra/data_table, since the notebook's short lists are legends with nothing to sort or filter, and tooltips, since the chosen tool's hint is always in view where there's room. It leaves out widgets/floating, which would keep a woodlouse's card in the window but not between the panels. It leaves out extra/undo too, which steps back one change at a time, since a start is gone back to by its entry, and again and again.
