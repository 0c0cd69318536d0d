# The Minotaur Entertains

This is a puzzle game in a web page. You're a retired minotaur, and six parties are coming to see your labyrinth. Each guest needs a turning point, and you arrange it one corner ahead of them, by shifting walls and placing your company of players. Their letters home say what they became, and whether they suspected you.

## Start it, and win the first visit

Run this in the project's folder, and open http://127.0.0.1:8080. It needs Stet, and Node 22.15 or later.

    stet run --watch

Your first guest, Philon, has to meet the bones, the lion and the poet, in that order. Rooms are named by the letters above the labyrinth and the numbers beside it.

1. Click "Receive your first guest".
2. Click "Let them walk", then "Bones", and then room C3.
3. Click "Let them walk", then "Lion", and then room B3.
4. Click "Let them walk", then "Poet", and then room A4.
5. Click "Let them walk" five more times, and Philon goes home.
6. Click "Read the letters". You have three laurels, and his letter is signed "Philon, who stood his ground".

In any visit, Undo is free, the light bulb rehearses a solution, and `?` shows the rules and the keys.

## The rules: what is proved, and what is only tested

The game's core is proved for every input: sight, doubts, stories, laurels and the lean season's limits. What feeds those rules and shows their answers is only tested. That includes reading the labyrinths' drawings, saving and replaying moves, adding up a visit's labours, the forecast, most of the minotaur's advice, and all that's drawn. The proofs say nothing of a call that panics, as on a number that overflows.

Each rule below says how it's checked, and holds in both the ordinary and the lean season unless it names one.

### You can never change what someone can see

Click a wall to open it, or a doorway to wall it up. Pick one of your company, and click a free room to put them there. Landmarks stay put. You have two labours for each step that the guests take.

Until they've gone home, a guest sees down every straight corridor, and sees all four sides of each room there. The key below the labyrinth gives the colour of a floor and a wall that's in sight, glimpsed or unknown, and of a wall that's on a map.

- **It's proved** that a guest sees exactly that, in a labyrinth of any size. No move alters a passage or a room in sight, no change brings one into sight or hides one, and a step never alters the labyrinth. An unseen passage does shift, if there's time and a labour left and the lean season allows it, and no other shifts with it. Both labours are there at the start and after each step. A player ends up where they're put, and nobody else is moved or replaced.
- **Only tests check** that a player can be put in any free room that the rules allow, that they leave their old room, and that landmarks can't be moved.

### Guests choose their own way

They go toward a lost friend, then to anything that they see in a room they haven't walked, then to the exit, and otherwise to the nearest room they haven't walked. So a player in a room that they've walked draws nobody back. Whoever steps into the exit goes home, even on the way to something else. Guests who pass in a doorway don't meet.

The dots foretell their next eight steps. Walking on takes up to eight, and stops at any news, at a click on the labyrinth, and when you leave the screen.

- **It's proved** that at each step a guest stays put or goes one room, through an open doorway and inside the outer wall. They're home exactly when they've reached the exit, and nothing happens to them after that. That everyone starts inside the labyrinth is checked as each visit begins.
- **Only tests check** how they choose their turns, when they go off alone, that unseen changes don't sway them, and where walking on stops.

### Only a contradiction is suspicious

Each guest maps the sides of the rooms that they enter, for good, and remembers whatever else they see for a few steps. They gain a doubt for each thing in sight that differs from their own map or unfaded memory. One doubt makes them uneasy, and two make them certain. The minotaur and the diary name the passage or room of each.

- **It's proved** that guests gain just those doubts, on arriving and at each step, and that their mood follows. A change raises no doubt by itself, and takes no step. A doubt records what they believed and what they found, and earlier ones stay as they were. They note all that they see as it really is, and nothing else, and only the sides of their own room are added to their map. A guest who is right about everything stays so through a step, and gains no doubt.
- **Only tests check** each guest's span of memory, Theseus's old map, the naming of places, and that over a whole visit guests doubt nothing which you haven't changed.

### A story is a setup, a test and a witness, in that order

Each of those three beats calls for an encounter, for a friend to be there or away, or for both. Someone who went home at an earlier step isn't company.

When a guest arrives at the encounter for a beat that they haven't played, either it plays or the diary says why not. It's too soon if an earlier beat is still to come, whatever the company. Otherwise it's the wrong company, and the friend is named. Either way it does nothing, and can be met again. It's marked × in the forecast, told by the minotaur as news, and written down once for each arrival. Encounters that aren't in a guest's own story go unmentioned.

- **It's proved** that a turning point counts exactly when the guest has had scenes that fit the three beats, one after another, and that a witness is always the poet, the weaver or another guest. Each step adds one scene for each guest who is still inside, with the room, the encounter and just the company that are really there. Given the step at which each beat played, the events behind the diary have an entry for each such arrival. Each entry is right about whether the beat played there, and about the reason and the friend if it didn't.
- **Only tests check** what each hero's beats call for, looking up the step at which each played, that no arrival has two entries, and the words for each.

### Laurels and letters tell the truth

A visit earns a laurel if every story is told. It then earns one if nobody has a doubt, and one if everyone left before the lamps ran dry. A lean visit earns a fourth, "Not a stone out of place", if it also ends with no player on and no passage out of place. Par is the fewest labours that a search found, and may be beatable.

If a guest met a beat's encounter and it never played, their letter gives it one sentence. That tells of the wrong company if that ever happened, and else that it came too soon. A guest who had their test and no witness says what was missing. A postscript tells of their first two doubts, and no letter repeats a sentence. After a lean visit's letters comes the minotaur's, to his company. It says whether every story was told, and either names what he didn't put back or says that everything is back.

- **It's proved** that no laurel is given until the visit is over and every turning point has counted, and that each is then given exactly when it's earned. A score with more laurels beats one with fewer, whatever the labours. A guest sums up and signs as someone changed exactly when their turning point has counted.
- **Only tests check** the rest of each letter, including the postscript, all of the minotaur's letter, and that the guest book keeps the best visit.

### The lean season has one actor and two spare stones

Each party can be received a second way, while the company is on tour. The lean visit has the same labyrinth and guests, and lamps that last four steps longer. It has its own progress, best score and par.

It opens once the party's ordinary visit has a laurel. Until then the guest book shows it shut, and its address shows the guest book. Once every ordinary visit has a laurel, the cover offers the first lean visit that has none. "Next" after a lean visit offers the next party's, if that's open.

Only one of the company can be on at a time. The minotaur counts, and landmarks don't. Only two passages can be out of place, which means different from when the party arrived, and those are marked in the labyrinth. Putting one back frees its stone at once, and is a change like any other. A refusal names who's on, or the two passages, and costs nothing. Sight or a taken room is given as the reason first, then these limits, and then labours.

- **It's proved** that both limits hold after any moves, including those of a forged save, and that just such passages count as out of place. A refused change alters nothing. Neither limit ever bars sending a player off, putting a passage back, or anything in an ordinary visit. That no player is on is checked as each lean visit begins.
- **Only tests check** when a lean visit opens, what the cover and "Next" offer, the extra oil, which encounters are landmarks, and what a refusal says.

### "Put everything back" costs what it would by hand

In a lean visit, this button or B sends off the player who's on and puts back each passage that's out of place, whether or not the stories are told. Whatever wins a labour back goes first, then the player, and then the passages in the order of the stone gauges. What's in sight stays out and costs nothing, and so does whatever there's no labour left for.

A press puts down whoever is in hand, and stops walking on. The minotaur says what he put back, and what's still out and why. If anything went back, he adds any warning that he has. One Undo leaves the visit exactly as it was before the press, and a press that changes nothing leaves nothing to undo. The button is disabled, and B does nothing, when nothing is out, once the visit is over, and in a rehearsal.

- **It's proved** that in a lean visit, the labours used since the last step are one for each passage or player that differs from then, whether it was moved by hand or by a press. Neither way alters what earlier steps cost. A press only puts passages back and sends a player off, takes no step, and does nothing to the guests. Whatever stays out is in sight, or would take a labour when none is left. It's refused exactly when it changes nothing, which is always so in an ordinary visit or one that's over. A refused move leaves the guest book as it was.
- **Only tests check** what goes first when labours are short, that a press is saved and undone as one move, what the minotaur says, and what the button and B do on the screen.

### The minotaur offers no false hope

He warns if, within four steps, a guest will leave with no story, or while another's unplayed beat needs them. Once they've gone, he suggests undoing. He gives the soonest warning, and in a tie the one about the first guest on the list.

When he suggests a click on a doorway or a room, the rules allow one. So if he has no labour or no free stone to wall up a doorway, he says which he lacks, and if that's both, he speaks of the stones. With a player in hand who is in sight, or whom he has no labour to move, he says so in place of asking for a room.

In the lean season, when a story needs another player, he says who has to go off first. Once every story is told, he names all that's still to be put back, unless he has a warning to give. While there's any such thing, walking on stops short of a step that would end the visit, unless that's its first.

- **It's proved** that while any unplayed beat calls for a guest who has gone home, his advice says that someone has gone home, and ends by suggesting an undo, unless the visit is over or he has a player in hand. So does the warning that he adds to a press of "Put everything back".
- **Only tests check** the rest of what he says, including whom he names, his count of steps, the clicks that he suggests, and that he never gives up too soon.

### Progress is kept in your browser

Each visit is saved under its own key, and a tab only writes those that it has changed. So playing one visit never alters another's moves or laurels, in this tab or any other. A guest book that an earlier version saved opens as it was.

If the storage is full or blocked, the game goes on, and every screen warns that progress isn't saved. The warning can't be dismissed, and goes once nothing is unsaved. The next save that works keeps all that was unsaved, and if the storage was cleared to make room, the rest of the tab's guest book too.

"Start over" and "Try again" ask first. Declining changes nothing, and accepting leaves the laurels in the guest book.

- **It's proved** that no two visits have the same key. Within one tab, a move, an undo or a fresh start leaves every other visit's current and best moves as they were. Taking in another tab's save of a visit alters no other visit, and keeps the moves that the other tab made. If this tab had nothing unsaved there, it has the visit just as it was saved, and if the other tab hadn't changed the visit, all that's unsaved there stays. No screen calls the function that starts a visit again until the player has said yes to a question.
- **Only tests check** reading and writing the storage, and so that moves made at once in two tabs are all kept, and that earlier saves keep their laurels and labours. They also check the warning, that an unsaved win outlasts another tab's save, that each screen plays the season that it shows, the question and its answers, and that nothing else erases a visit.

## Limits

- Stet's pages are experimental, and this one has been tried only in Chromium.
- Laurels aren't saved, but are worked out by replaying the saved moves. So the six labyrinths, the way that guests walk and the order in which a press puts things back have to stay as they are.
- A browser's crash may lose the last minute of progress.
- If two tabs move the very same visit at once, either move may win. If one of them couldn't save its moves, the other's win, and the better of their laurels are kept.
- A tab that's still running a version from before visits had their own keys doesn't see newer moves, and its own only count in visits that haven't been moved since.
- There's no redo.
- A damaged save is treated as empty.

## The code

    stet test       # runs the tests, a few of them in Chromium
    stet prove      # proves the claims
    stet release    # does both, and writes the site to site/dist

The code is all in site/src.

- rules/ has the game and its claims, with no vars or views. Start at visit.stet, whose parts in rules/visit/ are sight, the host's changes, the lean limits, the press of "Put everything back" and the guests' step. The labyrinths are drawn in parties.stet, and the model answers are in score.stet.
- words/ has what the minotaur says, starting at advice.stet, and what the guests write, starting at letters.stet.
- hosting.stet has the state of the visit on the screen. app.stet chooses among the screens in views/, and art/ has their pictures.
- saved.stet keeps the guest book in the browser. A party in a season is a `Booking`, and its moves are saved under a key such as `guest-book/coward/lean`, in the words of rules/notation.stet. rules/old_book.stet reads the one text that earlier versions saved.

Tests sit beside the file that they test. They write moves as the model answers do, in the form of rules/schedule.stet, where the first visit above is `1: bones@C3 2: lion@B3 3: poet@A4 8:`. Their shared helpers are in helpers.tests for the page, rules/staging.tests for the rules, and words/reading.tests for the words.

A host meddles at random with all six parties in both seasons (rules/meddling.tests), and rules/parties.tests compares each move with a plain second version of the rules (rules/referee.tests). The referee chooses each guest's turns too, says why a beat didn't play, and puts everything back one change at a time. It takes the labyrinths and the heroes' traits and needs from the real code. Each party is also played by clicks to every laurel in both seasons. rules/guest_book.tests keeps a saved perfect visit for each party, and fails if one of those loses a laurel.

The page uses Stet's look, icons, dialog, tabs, tooltips and shortcuts. It does without these parts:

- storage.slot only reads an earlier version's guest book, since two tabs that save one slot at once lose a move. storage.records would keep both, but it loads and saves a moment late, where the page shows a visit at once.
- extra/undo isn't needed, since the saved moves are already a history, and one that outlasts a reload.
- widgets/toasts doesn't fit, since the minotaur says why a move was refused, right above the labyrinth, and the warning of unsaved progress has to stay and cover nothing. The page draws that itself, in place of Stet's notice.
- extra/zoomable doesn't fit, since the whole labyrinth has to be in view, and it uses the arrow keys itself.
- widgets/list_keys moves along a list, while the cursor here moves in two dimensions.
