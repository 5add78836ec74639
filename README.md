# Woodlouse Blanket Fort

This is a small world for a child to experiment on. Seventy-two woodlice live in a pen on a sunny floor, with two identical scraps of gingham. Each one only rests longer where it's dark and damp, and where others touch its sides. Yet in a minute or two they've usually crowded under one cloth and left the other all but empty, because their own breath makes it the better shelter.

The game is to find out how little it takes to make the whole crowd move. You can **Lift** or **Slide** a cloth, **Join** cloths with buttons so that they move as one, **Drape** another scrap, drop a **Crumb**, **Drip** some water, or **Watch** one woodlouse. The notebook keeps a diary of what you tried, and **Try again** takes you back to the same crowd, to see if less will do.

## Running it
The program is a web page written in Stet, and needs a browser that has WebGPU.

    stet run      # serves it at http://127.0.0.1:8080
    stet prove    # proves the claims
    stet test     # runs the tests, which takes about a quarter of an hour

Point at a cloth to see through it, scroll or pinch to look closer, and press `?` for the keys. A seed in the address gives the same start each time, as in this example.

1. Run `stet run`, open http://127.0.0.1:8080/?seed=14 and press **Hurry**.
2. Wait some 16 seconds, until the diary says "The crowd chose cloth B. It took 1 min 3 s, with no help."
3. Lift is already the tool. Drag cloth B over the fence and let go, which puts it away.
4. In about a minute or less, the diary says "The crowd moved from B to A." Your try is listed under the first entry, with a star.
5. Press **Try again**. B is back with its crowd, and the page says "Ready for try 2." The room stands still until you do something, so see if just holding B up for a while will do.

## What's proved, and what's only tested
The compiler proves the three promises in [SPEC.md](SPEC.md): the water always adds up, neighbors never make a woodlouse dry faster or leave sooner, and none can sense a shelter from across the room. It also proves that no cloth is credited with woodlice that aren't under it, that going back restores the room, that the star goes to the least, and that a name changes nothing else. The rules below that are marked **Proved** say just how far each proof goes.

The other rules are only tested. That includes the geometry that the proofs start from, such as who touches whom and which places a cloth lies over, and all that the page prints and draws. Random play is compared with onlookers that keep their own records of the diary, the chart, the shifts and the names, and with a room that replays only the deeds that were kept. The page is tested in Chromium with a software GPU and simulated fingers, and has never been tried on a real GPU or phone.

## The rules
Distances are in the floor's units. A body length is five, and the pen is 160 by 100.

### Water
- **Proved.** The water in bodies, cloth, air and puddles always equals the amount supplied, to the picoliter, and no store holds less than none. Only a drip adds to that amount, and by exactly one drop, though going back returns it to what it was. The notebook's four figures are each within a microliter of the truth, and add up to its total.
- **Proved.** A body loses water only by drying, into the air where it lies. It gains water only while it's drinking or parched, from the puddle that it's in or from the night air, and is never overfilled.
- Breath dampens a shelter. Puddles spread, dry and soak into cloth, dew returns to a few cold coins, and a cloth that's put away leaves its water behind.

### The woodlice
- **Proved.** In the same spot, more touching neighbors never mean faster drying. Of two woodlice that start alike and rest through the same light, damp and dice, the one that always has at least as many neighbors never gets up first. Each of the first five neighbors lengthens the average rest, and slows drying unless the air is saturated. More shade or damp never speeds drying or shortens the average rest. Hunger ends any rest, and a full woodlouse never eats.
- **Proved.** Nothing but these rules dries a woodlouse or wakes it, given a roll that's made without looking at it, so a child only affects it through its senses. No crowd ever shoves a sleeper out of its place. That the dice are fair is only tested.
- **Proved.** In two rooms that are alike within two patches of it, or about one body length, a woodlouse with the same neighbors and dice dries, decides and steers just the same. Nothing else moves it but its walking and jostling, which depend on the woodlice and the fence alone. A patch tells only of the light and cloth over it, its own air and puddle, and the smell of crumbs, and none is covered unless a cloth lies over it. How far smell and damp carry is only tested.
- Damp fades within a few body lengths of a hem. A far cloth can still change a path by chance, since a sodden one makes the whole room up to one percent damper and adds to the dew, and a crumb that can't land on it leaves the dice at another roll. None of that says where the cloth is.
- Bodies touch across a gap of 0.8 units, though two that are nearly parallel can be missed if it's over 0.73. A wanderer that's on another's back walks on until it has floor to lie on, so a crush can put off the start of a rest.
- Hunger sends them out for crumbs, and thirst to the dew. None leaves the pen and none dies, but one that dries out curls up until a drip or the night's dew revives it.
- A day lasts six minutes, and ends with fairy lights. The woodlice feel the window's light and the shadows of its bars. The leaves' shadows, the fairy lights and the see-through lens are only for the viewer.

### The cloths
- There are at most 8 cloths, 40 crumbs and 24 drops.
- Two layers are darker than one. A lifted cloth lies over nothing, and by day some of the sleepers that it bares curl up in fright.
- A cloth that's lifted over the fence and let go is put away. One that's let go where it was lifted never is, even by a hem that lies on the fence.
- A quick drag can twist a quilt so that its buttons don't all close. It may wriggle in the hand, but lies still two seconds after it's let go.
- **Proved.** Each scrap that's draped gets a new hidden number, by which the notebook knows it, even if it takes an old letter. That it then keeps its number is only tested.

### Where the crowd is
- **Proved.** A count credits a cloth only with woodlice that it lies over, and a crowd is only ever found under a cloth that some sleeper is under. Where cloths overlap, a woodlouse counts as under the lowest, which is only tested.
- The heap is all the sleepers within 28 units of their median place, whatever cloths are over them. The median place has half of the sleepers to its left, and half above it.
- Of the cloths over the heap, the crowd is under the one with the highest count, and a heap with none over it is no crowd. The crowd's middle is the average place of all who sleep under that cloth, and of those in the heap who sleep under another.
- A crowd has settled when half of the woodlice rest within 28 units of its middle, and no more than eight rest elsewhere. It has moved when it settles 28 units or more from where it last did.
- The crowd's cloth is the one that it settled under at the last entry. But if that no longer lies over the place where the crowd settled, and the crowd is settled under another without having moved, the other becomes its cloth. That makes no entry, and your deeds go on being counted.
- Either twin can win the crowd, and about one time in twenty, two crowds hold out against each other for five minutes or more. A quick peek doesn't move a settled crowd. Taking its cloth away does, and so does airing it while wetting the other.

### The diary
- An entry is written when the crowd first settles, and whenever it has moved. The diary keeps the latest 50, with their tries.
- A crowd that moves and is under its own cloth still has "followed" if that cloth has moved too, and has otherwise "shuffled along under" it. Under any other, it has "moved from" its own, even if that's still on top.
- A cloth has moved if some corner is more than five units from where it lay at the last entry, or when it became the crowd's, if that was later. So one that's turned on the spot may have moved, and one that's taken away and put back hasn't.
- **Proved.** The diary records "followed" only of the crowd's very own cloth, and only if that has moved. The crowd's cloth only ever changes to one that the crowd is found under. An entry's words never change once they're written. Measuring the corners and choosing the words are only tested.
- A cloth that has been put away is "the old B" if another has its letter when the entry is written, and is otherwise plain "B".
- Letting go is never counted as a deed. A lift or a slide that's still going on when an entry is written counts toward the next one too, if the hand moves on.

### Tries
- The first deed that's counted after an entry begins that entry's try 1, so what's done before the first entry is no try. A try ends at the next entry, or when you go back.
- A try lists its deeds, the room's time spent holding cloths, how far they were shifted, and how many were put away. Each total is rounded once, to the nearest, and left out if that's zero. Its time runs from the start, even if it began with Just watch.
- A hold's shift is the farthest that the spot you're holding on the cloth gets from where it was when you took hold. A try's holds add up, but one that puts its cloth away counts no shift. A quilt is shifted once, though each of its cloths counts as put away.
- **Proved.** While a hold goes on, its shift never shrinks, and only grows to a distance that the held spot has really reached. So it doesn't go on growing when the fence stops the cloth. Finding that spot and where it began, reaching the farthest, and the adding up are only tested.
- A hold that began before the try is measured from the start, and one that outlasts it up to its end, even if the hand is over the fence by then.
- **Proved.** Among an entry's tries that moved the crowd with the same set of tools, just one has a star, and no other try does. It has the fewest deeds, then the fewest cloths put away, the shortest shift and the shortest hold, as they're printed, and is then the earliest. Using no tool is a set too. The measures that it compares are only tested.
- While any try in the diary has a star, the diary says once what a star means.

### Going back and starting again
- An entry's **Try again** goes back to its start, and the one in the top bar, or T, to the latest start.
- **Proved.** An entry's start is the room just before its try 1, and never changes. Going back gives that room again, with its chart, diary and dice, but with nothing in hand and no cloth put away. The room then stays just as it is until a deed is counted or you press **Just watch**. Apart from that wait, keeping tries makes no difference to the room. A try that has ended is never rewritten, and going back to an entry keeps its tries and earlier ones. Which deeds are counted, and when a try ends, are only tested.
- The view, the tool, the switches and the watched woodlouse don't go back, and no entry is announced again. A cloth that was in hand at the start floats back into the pen once the room moves. Going back again while the room stands still adds no try, and going back from a phone's notebook shuts it.
- **Start again** clears the cloths, the names, the diary and its tries, refills the dropper, and picks a new room even if the address has a seed.
- **Proved.** No button, key or timer can start again, or go back past the latest start and so clear later tries, until a question has been answered yes.
- At such a question, "Keep playing" has the focus, and Escape means the same. The world goes on behind it, and the keys use no tool.
- Going back to the latest start doesn't ask, though it undoes the entries and scraps since then. Nothing is saved, so a reload clears everything.

### Names
- In "Who's where", a cloth's pattern is a button that opens a box for its name. Enter or leaving the box keeps what's typed, and so does shutting a phone's notebook. Escape doesn't, and shuts only the box. Meanwhile the room goes on, and the keys only type.
- The box takes at most 12 characters as a reader counts them, so an emoji is one. Spaces at the ends are dropped, the rest is shown as typed, and an empty box takes the name away. Two cloths may have the same name.
- **Proved.** Naming is no deed, and the room and the tries go just as they would with other names or with none. A cloth begins with no name, and only you can change it. Going back leaves alone the name of every cloth that had been draped by that start, even one that was put away. A later scrap's name goes with it.
- The list shows a name in place of the pattern. The tag shows it between the letter and the count, and slides sideways to stay between the panels while its hem is there.
- An entry and its toast use the names that the cloths had when it was written. A name is followed by its letter in brackets if another cloth, in the room or in that entry, has that very name or has it for a letter. For both purposes "the old B" is a letter, as in "moved from Castle (the old B) to Castle (B)".

### Fingers and keys
- A tap uses the tool. A pinch, or a drag that holds no cloth, changes only the view. A cloth stays with the finger that holds it, and an interrupted touch lets go.
- With Lift or Slide, a finger that lands on a cloth waits for a quarter of a second of real time, or until it's dragged or leaves, and then takes hold where it landed. If a second finger lands on the picture during that wait, the two are a pinch, and if the touch is interrupted, it does nothing. A mouse, a pen and the keys take hold at once.
- If the keys are holding a cloth, a finger doesn't make them let go until it taps or takes hold.
- **Proved.** A press of one of the listed keys uses the tool at most once, and its repeats never use it, flip a switch or go back.
- Releasing a key does nothing, so a cloth that X took stays in hand until X is pressed again. The only keys that repeat are the arrows, + and -, those that type a name or scroll, and Tab between a question's two buttons. Space presses a button once, as it's released.
- After an arrow key or X, the middle of the keyboard's hand is between the panels. The view keeps its zoom, and moves only when the hand would touch the edge of that space or be beyond it.
- A click or a touch on the picture hides that hand, unless it's keeping a cloth, and it then starts again from the middle of the view. One that the wheel has only left out of sight keeps its place.

### Reading the page
- The chart is labeled with counts, and with the room's minutes since it began. It has a mark for each second in which a deed was counted.
- A cloth's line shows nobody for the time before it was draped. Once it's put away, the line is dashed until it scrolls off, and ends at the next count, which finds nobody.
- While See through is on, the page says "Blue is damp air." That and "Ready for try 2." lie over the edge of the picture, clear of the bars and of a toast. They never move the view, and the keyboard's hand is drawn over them.
- No time is broken across lines, in the notebook or in a toast.
- While a watched woodlouse is between the panels, so is his whole card. It hangs below him, or above him where there's no room below, and slides sideways to fit.

## Known limits
- Once the view has been dragged, + can push what you're looking at out of sight.
- A click on the next cloth's button can be lost while a very wide name is being typed.
- Like refusals stack their toasts.
- The first and last tools are partly off a window of 320 by 568, or 740 by 280.
- The heap goes by distance, and not by who touches whom. One that's strung out over much more than eleven body lengths hasn't settled until it draws together, and two huddles that are close enough count as one.
- A second finger does nothing if it lands after the first one's wait, or after that has been dragged. So a slow pinch still lifts or slides a cloth, and can carry it over the fence.
- Names that only look alike get no brackets, such as "Den" and "den", or a Latin "A" and a Greek one. Nor does one that copies the diary's own words, such as "cloth B" or "Den (A)".

## The code
It's all in site/src, and world.stet is the place to start. sitting.stet wraps a world with its starts, tries and names, and app.stet lays out the page.

| Folder | What's in it |
|-|-|
| rules/ | The water, the senses and a woodlouse's mind, in whole numbers. |
| room/ | Bodies, cloths, air, puddles and crumbs, which all run on the CPU. turns.stet says all that a tick may do to a woodlouse, and twins.stet has the proofs that compare two. crowd.stet finds the crowd, diary.stet judges its moves, effort.stet counts deeds, and wording.stet puts an entry into words. |
| sitting/ | The meter that measures a try, the logbook that keeps each entry's words, and what only a sitting's proofs use. |
| draw/ | The shaders. There are no images, and picture.stet has the order of the passes. |
| page/ | The frame loop in play.stet, the notebook, and the tags and card in pins.stet. pointer.stet and keyed_hand.stet use tools.stet and share hand.stet, and going_back.stet has the questions. |
| testing/ | The helpers that the tests share. The tests themselves lie beside the code. |

The page uses Stet's look, icons, dialog, toasts, shortcuts and gestures. It leaves out extra/zoomable, which scales markup, since the shaders redraw the floor at each zoom. It leaves out extra/data_table, since the notebook's short lists have nothing to sort or filter, and tooltips, since the tool's hint is in view where there's room. It leaves out widgets/floating, which would keep a card in the window but not between the panels, and extra/undo, which steps back one change at a time and not to a start.
