# Reviews

## 2027-01-09, at dcd4b9c
I read the rules, the page and the claims, and played the page in Chromium by mouse, fingers and keys, in seven shapes of window. For names I tried emoji, accents, Hebrew, invisible characters, a huge paste and an input method, and left the box in the middle of a word, by Tab, by the backdrop and by turning a tablet. I typed while toasts came and went, let go of cloths over the panels, and went back with eight named cloths. Off the page I ran 5,000 random deeds, waits, namings and goings back, a diary of 52 entries, and an hour each of four rooms: untouched, bare, with the coins covered, and flooded. Nothing panicked, and the water added up whenever I looked. I had no real phone or GPU.

### Bugs
**1. Holding X down is counted as many deeds.**
- *Input.* With seed 14 at 1200 by 700, let the crowd choose B, and press the right arrow ten times. With Lift, whose hint is "Hold a cloth to lift it", hold X down for a second and a half, and release it. In a test that's `key_down("x")`, 30 of `key_repeat("x")` and `key_up("x")`.
- *Right answer.* "You've tried 1 lift so far." She pressed once and lifted once. The diary is there to say how little it took, and stars go first by the number of deeds.
- *What it did.* It said "You've tried 16 lifts so far." and "Try 1: 16 lifts, held 2 s." The cloth is dropped and taken again at each repeat of the key, so it's chance whether she ends up holding it: after 30 repeats she was, and after 31 she wasn't. The same one press with Drip used all 24 drops, and with Drape all six scraps. Holding H likewise turns Hurry on and off at each repeat.

**2. After a very wide name, a click on the next cloth's button is lost.** This one is small, since the name is kept and a second click works.
- *Input.* At 1200 by 700, open A's box and type twelve 🏰, or "WWWWWWWWWWWW". Without pressing Enter, click the middle of B's "Gingham", with the button down for 80 ms.
- *Right answer.* A keeps its name and B's box opens, as happens after "Castle" or "WOODLOUSE HQ".
- *What it did.* B's row jumped down 19 pixels during the click, and its box didn't open. So what she types next goes to the room's keys, where T goes back.

### For the owner to decide
1. **Should a scrap get its name back when it's draped again?** After the first entry, drape a scrap, name it, press T and drape again. It has the same letter and pattern, but no name. That follows "A cloth begins with no name", but a child who's trying out a new fort types its name at every try, against "She shouldn't have to type a name twice".
2. **Should one stray T be able to clear a fort?** A try lasts until the crowd moves, however much she builds. I draped six scraps and named them, and T took them all with no question and no way back. That's as the ticket for Try again asked, but it came before there were names to lose.
3. **Should the diary tell apart cloths that have the same name?** With seed 14 at 103 s, name B "Castle", put it away, drape a scrap at (80, 75) and name that "Castle" too. The diary says "The crowd moved from Castle to Castle." Name B "A" and lift it for 20 s instead, and it says "The crowd moved from A to A."
4. **Should the diary keep more than 50 entries?** At the 51st, the first goes without a word, along with its tries, its star and its Try again. Sliding the crowd's cloth to and fro got there in 48 minutes of the room's time, or 12 with Hurry.
5. **Should a reload lose everything?** The room, the diary, the tries and the names all go, since nothing is saved.

**The gate failed once after this review,** with no code changed. "a full box turns away what's typed in its middle…" in naming.tests stopped with "waited 30000 ms for load", as it opened the page. The cause wasn't found. The whole gate then passed on a clean clone, and so did 40 more runs of that test. Opening the page also passed on a fifth of one core, so a slow machine alone doesn't seem to explain it. The test is unchanged.
