# Reviews

## 2027-01-09, at 6523c5d

I played the release build in Chromium, by mouse, keys and touch. Moves are written as in TICKET.md.

- The ticket's seven cases.
- 196 random visits, of about 7,500 moves, with presses and undos, over all six parties and both seasons. Each move was compared with a second version of the rules, written for this review. Sight, walls, paths, doubts, beats, labours, saves and laurels never differed.
- Back, Forward and the keys while "Start over" is asking; a reload; two tabs; full storage; a forged save, one cut short, and one of 20,000 moves; a killed browser; and phone sizes.
- A random search for a visit under par, which found none.

I found no bug in the three rules of SPEC.md, or in "Put everything back". I found two small ones elsewhere.

### Bugs

**1. A move in one tab can erase a move of the other season in another tab.**

- Input: open ordinary VI in one tab and lean VI in another, both at step 0. Click "Walk on" in the first, and shift E1-F1 in the second within 3 ms of that. I timed the clicks by script. A player can only meet it by chance, by playing in one tab while the other is walking on.
- Right: both moves are kept. README.md says "Playing one season never changes the other's saved visits or laurels."
- Seen: in 34 of 48 tries, the shift or the step was missing from the saved guest book. At 5 to 15 ms apart, none of 36 was. With "Walk on" clicked in both tabs at once, where each should take eight steps, they ended at steps 7 and 1 in one try, and 0 and 8 in another.

**2. The minotaur says that a click would wall up a doorway, when every such click is refused.**

- Input: lean I. 1: A1-B1, D1-E1. Take one more step.
- Right: advice that can be followed. Both stones are in use, so no doorway can be walled up until one goes back.
- Seen: "In 2 steps, Philon will reach the exit with no story. A click on a dark doorway would wall it up." I clicked all nine dark doorways, and each gave "Both my stones are in use". He says it with no labour left, too: in ordinary I, after 1: A1-B1, D1-E1, a click on C3-C4 gives "Two labours a step is my limit."

### For the owner to decide

- **A crash can lose a visit that's already won** (README.md, Limits). I won ordinary I, and killed the browser two seconds later. It reopened at step 1 with no best visit, and so no laurels.
- **A change to a labyrinth can take away saved laurels** (README.md, Limits). In a copy with one more wall in I, at B3-C3, a saved three-laurel visit had none. The tests caught that, but they hold only a few of the ways to win.
- **Holding Z erases a whole visit without asking,** and there's no redo, though "Start over" asks first. The best visit is kept.
- **A damaged save shows an empty guest book, and the player isn't told.** With its last five characters cut off, all six wins were gone. The old text stays in the browser's storage, but the page offers no way back to it.
- **The ordinary season's tip on labours says "Putting one back is free."** That holds only until the next step: in ordinary I, 0: D1-E1, 1: D1-E1 costs a labour each time. The lean season's tip says so, which makes the seasons seem to differ.

## 2027-01-09, at a0e701e

I looked where the review above didn't, in the release build in Chromium. I didn't try its findings again, and the code hasn't changed since.

- The minotaur's advice, and the wording of the letters and the diary, read against the rules.
- What the labyrinth shows, in 67 random visits with undos and rehearsals. The screen was always the same after a reload. About 4,300 rooms and passages had the colour, countdown and red outline that a second version of the rules gave them.
- All twelve solutions by clicks or taps, at three sizes of screen, watching for controls that move as the minotaur's words grow.
- Going Back to a cached page after playing in another tab, Back from "Try again", a site served from a subfolder, and blocked storage.
- Tips while the visit moves on, the focus when a button goes away, Caps Lock, a double click on "Stop watching", and high contrast.
- A search that improved on the solutions a change at a time, through about two million visits. None was under par.

I found no bug in the three rules of SPEC.md, and one in the advice.

### Bugs

**1. Once Theseus has gone home, the minotaur still says that shifting a wall might bring Phoebe to him.**

- Input: ordinary VI. 0: bones B4, lamb F3. 1: minotaur C2, E1-F1. 4: poet E4. 6: sphinx D5. Walk to step 20, where Theseus goes home with his story told. Drakon's is told too, and Phoebe lacks only her witness, who has to be Theseus.
- Right: he says that her story can't be finished without undoing, as he does when a guest goes home without a story. README.md says that someone who went home at an earlier step isn't company, so no wall can help, and the visit can't earn a laurel.
- Seen: at each of steps 20 to 31, "Phoebe has yet to meet Theseus again. A shifted wall or two might help." That's word for word what he says from step 9, when it's still true. He gives no warning as Theseus nears the exit, either. The lamps run dry at step 32, with no laurels. It happens in lean VI too.

### For the owner to decide

- **The warning that nothing is being saved is easy to dismiss by accident, and doesn't come back.** With site data blocked, in a window of 1280 by 800, click "Let them walk" twice in ordinary I. The first click brings up "Your changes couldn't be saved on this device", over the walking buttons. Its "Dismiss" is under the pointer, so the second click removes it and takes no step. I went on to win with no more warnings. The guest book showed three laurels, and none after a reload.
