# Reviews

## 2027-01-09, at dcd4b9c
I read the rules, the page and the claims, and played the page in Chromium by mouse, fingers and keys, in seven shapes of window. For names I tried emoji, accents, Hebrew, invisible characters, a huge paste and an input method, and left the box in the middle of a word, by Tab, by the backdrop and by turning a tablet. I typed while toasts came and went, let go of cloths over the panels, and went back with eight named cloths. Off the page I ran 5,000 random deeds, waits, namings and goings back, a diary of 52 entries, and an hour each of four rooms: untouched, bare, with the coins covered, and flooded. Nothing panicked, and the water added up whenever I looked. I had no real phone or GPU.

### Bugs
**1. Holding X down is counted as many deeds.**
- *Input.* With seed 14 at 1200 by 700, let the crowd choose B, and press the right arrow ten times. With Lift, whose hint is "Hold a cloth to lift it", hold X down for a second and a half, and release it. In a test that's `key_down("x")`, 30 of `key_repeat("x")` and `key_up("x")`.
- *Right answer.* "You've tried 1 lift so far." She pressed once and lifted once. The diary is there to say how little it took, and stars go first by the number of deeds.
- *What it did.* It said "You've tried 16 lifts so far." and "Try 1: 16 lifts, held 2 s." The cloth is dropped and taken again at each repeat of the key, so it's chance whether she ends up holding it: after 30 repeats she was, and after 31 she wasn't. The same one press with Drip used all 24 drops, and with Drape all six scraps. Holding H likewise turns Hurry on and off at each repeat.

**2. After a very wide name, a click on the next cloth's button is lost.** This one is small, since the name is kept and a second click works.
- *Input.* At 1200 by 700, open A's box and type twelve 🏰, or "WWWWWWWWWWWW". Without pressing Enter, click the middle of B's "Gingham", with the button down for 80 ms.
- *Right answer.* A keeps its name and B's box opens, as happens after "Castle" or "WOODLOUSE HQ".
- *What it did.* B's row jumped down 19 pixels during the click, and its box didn't open. So what she types next goes to the room's keys, where T goes back.

### For the owner to decide
1. **Should a scrap get its name back when it's draped again?** After the first entry, drape a scrap, name it, press T and drape again. It has the same letter and pattern, but no name. That follows "A cloth begins with no name", but a child who's trying out a new fort types its name at every try, against "She shouldn't have to type a name twice".
2. **Should one stray T be able to clear a fort?** A try lasts until the crowd moves, however much she builds. I draped six scraps and named them, and T took them all with no question and no way back. That's as the ticket for Try again asked, but it came before there were names to lose.
3. **Should the diary tell apart cloths that have the same name?** With seed 14 at 103 s, name B "Castle", put it away, drape a scrap at (80, 75) and name that "Castle" too. The diary says "The crowd moved from Castle to Castle." Name B "A" and lift it for 20 s instead, and it says "The crowd moved from A to A."
4. **Should the diary keep more than 50 entries?** At the 51st, the first goes without a word, along with its tries, its star and its Try again. Sliding the crowd's cloth to and fro got there in 48 minutes of the room's time, or 12 with Hurry.
5. **Should a reload lose everything?** The room, the diary, the tries and the names all go, since nothing is saved.

**The gate failed once after this review,** with no code changed. "a full box turns away what's typed in its middle…" in naming.tests stopped with "waited 30000 ms for load", as it opened the page. The cause wasn't found. The whole gate then passed on a clean clone, and so did 40 more runs of that test. Opening the page also passed on a fifth of one core, so a slow machine alone doesn't seem to explain it. The test is unchanged.

## 2027-01-09, a second look, at aa55acf
I looked where the review above didn't, and mostly at whether the diary is right about the crowd. I compared its entries with my own measure of where the sleepers lay, in 160 rooms of 20 minutes with random lifts, slides and scraps, and in over a thousand layouts of the cloths with seed 14. In Chromium I tried Watch, the zoom keys, 19 sizes of window, dark mode, 12 odd seeds, repeated refusals, a double click on Just watch, keys behind the list of keys and the notebook, Caps Lock, the number pad and French keys. Nothing panicked. I had no real phone or GPU. The code hasn't changed since the two bugs above were found, so they're still open.

### Bugs
**1. The diary misses a move, or tells it minutes late, when the crowd lies across two cloths.** It happened in only a few of the layouts, all with cloths that overlap, as they must to be joined.
- *Input.* With seed 14 at 103 s, take A by its middle with Slide, move the hand at once to (80, 5), and let go after 2 s. Do the same with B, to (95, 45), and wait.
- *Right answer.* An entry by 220 s, so that the try reads "Moved in 1 min 57 s." or less. By then 51 sleepers lie in one heap under the two cloths, and only 7 rest elsewhere. Its middle is near (93, 28), almost seven body lengths from (124, 43), where they chose B. README.md says that a crowd has settled when half rest together and no more than eight elsewhere, and has moved at some five body lengths.
- *What it did.* At 220 s the try was "Still going." The entry came at 568 s, and the try read "Moved in 7 min 45 s." A child who goes back before then is told "Not moved", and gets no star.
- *Another input.* Slide A to (110, 55) and B to (80, 55) in the same way. At 971 s, 58 of the 59 sleepers lie in one heap around (92, 56), seven body lengths from where they were. The try was "Still going.", and there was no entry by 1,007 s, when I stopped.

**2. The card of a watched woodlouse is cut off near the bottom fence.** This one and the next are small.
- *Input.* With seed 1 at 1200 by 700, choose Watch at once and click Gorse, at (134, 94).
- *Right answer.* The whole card shows, since it's how she follows his day.
- *What it did.* The tool bar hid its Hunger meter. At 844 by 390, the lower half of the card was below the window.

**3. "Look closer" takes away what she's looking at, once the view has been dragged.**
- *Input.* With seed 14 at 1200 by 700, press + twice. With Watch, drag from pixel (900, 150) to (420, 330), which brings B's top hem to the middle of the view. Press + twice more, without using an arrow or X.
- *Right answer.* The middle of the view grows and stays in sight.
- *What it did.* What was in the middle went behind the notebook. B's tag went from pixel (385, 285) to (871, 7), behind the top bar.

### For the owner to decide
1. **Should a slide there and back count as no shift?** README.md says that a shift is the straight line from taking hold to letting go, so the star can go to the try that did far more. Off the page, with seed 14 at 103 s, sliding B to (119, 80) gave "1 slide, held 2 s, shifted 6 body lengths." On another try I dragged B to (60, 50) over 1 s, held it for 10 s and dragged it back over 1 s, which is 24 body lengths. That read "1 slide, held 12 s. Moved in 1 min 9 s.", and took the star.
2. **Should a shift go on growing after the fence has stopped the cloth?** Sliding B toward (190, 50) moves it four body lengths, and reads "shifted 14 body lengths". Sliding it to (119, 100) or to (119, 110) leaves it in the very same place, and reads 10 or 12.
3. **Should the same refusal show three times over?** At 390 by 800, three taps on bare floor with Join stack three copies of one toast. For a few seconds they cover much of cloth A, and the notebook's Close button if that's opened.
4. **Should the tools fit the smallest windows?** At 320 by 568, Slide and Watch each lose 14 of their 48 pixels off the sides. At 740 by 280, as on a phone held sideways with the browser's bars showing, each loses 27 of its 46, and Watch loses its label.
