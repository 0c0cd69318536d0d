# The Minotaur Entertains

A puzzle game in a web page. You're a retired minotaur, and six parties are coming to see your labyrinth. Each guest needs a turning point, and you arrange it one corner ahead of them. Their letters home say what they became, and whether they suspected you.

- Click a wall to open it, or a doorway to wall it up. Pick one of your company, and click a room to put them there. You have two labours for each step that the guests take.
- The dots foretell their next eight steps. They choose their own turns: toward a lost friend, then anything that they see in a room they haven't walked, then the exit, and otherwise the nearest room they haven't walked. Whoever steps into the exit goes home.
- A visit earns a laurel if every story is told, and then one if nobody suspected, and one if everyone left before the lamps ran dry.
- The minotaur warns if, within four steps, a guest will leave with no story, or while another's unplayed beat needs them. Once they've gone, he suggests undoing. He gives the soonest warning, and in a tie the one about the first guest on the list.
- He only suggests walling up a doorway when he has a labour and, in the lean season, a free stone. Otherwise he says what he lacks, and if that's both, he speaks of the stones. With a player in hand who is in sight, or whom he has no labour to move, he says so in place of asking for a room.
- Walking on takes up to eight steps. It stops at any news, at a click on the labyrinth, and when you leave the screen.
- The key below the labyrinth shows the colour of a floor and a wall that's in sight, glimpsed or unknown, and of a wall that's on a map.
- Undo is free, the light bulb plays a solution, and `?` shows the rules and the keys. Progress is kept in your browser.
- If the browser's storage is full or blocked, the game goes on, and every screen warns that progress isn't saved. The warning can't be dismissed. It goes once nothing is unsaved. The next save that works keeps all that was, and if the storage was cleared to make room, the rest of the tab's guest book too.

It's written in Stet, whose pages are experimental, and has been tried only in Chromium.

    stet run --watch    # serves it at http://127.0.0.1:8080
    stet test           # needs Node 22.15 or later, and Chromium for a few tests
    stet prove
    stet release        # writes the site to site/dist

## The lean season

Each party can be received a second way, while the company is on tour and has left you one actor and two spare stones. It has the same labyrinth, guests and rules, except as follows.

- A party's lean visit opens once its ordinary visit has a laurel. Until then the guest book shows it shut, and its address shows the guest book. It has its own progress, best score and par.
- The lamps last four steps longer.
- Only one of the company can be on at a time. The minotaur counts, and landmarks don't.
- Only two passages can be out of place, which means different from when the party arrived. They're marked in the labyrinth. Putting one back frees its stone at once, and is a change like any other.
- A refusal names who's on, or the two passages, and costs nothing. Sight or a taken room is given first, then these limits, then labours.
- A fourth laurel, "Not a stone out of place", is earned if every story is told, and the visit ends with no player on and no passage out of place.
- When a story needs another player, the minotaur says who has to go off first. Once every story is told, he names all that's still to be put back, unless he has a warning to give. While there's any such thing, walking on stops short of a step that would end the visit, unless that's its first.
- "Put everything back", or B, sends off the player who's on and puts back each passage that's out of place, whether or not the stories are told. Each costs what it would by hand. Whatever wins a labour back goes first, then the player, and then the passages in the order of the stone gauges. What's in sight stays out and costs nothing, and so does whatever there's no labour left for.
- A press puts down whoever is in hand, stops walking on, and takes no step. The minotaur says what he put back, and what's still out and why. If anything went back, he adds any warning that he has. One Undo takes back the whole press, and a press that changes nothing leaves nothing to undo. The button is disabled, and B does nothing, when nothing is out, once the visit is over, and in a rehearsal.
- After the guests' letters comes the minotaur's, to his company. It says whether every story was told, and either names what he didn't put back or says that everything is back.
- Once every ordinary visit has a laurel, the cover offers the first lean visit that has none. "Next" after a lean visit offers the next party's lean visit, if that's open.

## Limits

- Laurels aren't saved, but are worked out from the saved moves. So the six labyrinths, the way that guests walk and the order in which a press puts things back have to stay as they are.
- A browser's crash may lose the last minute of progress.
- If two tabs move the very same visit at once, either move may win. If one of them couldn't save its moves, the other's win, and the better of their laurels are kept.
- A tab that's still running a version from before visits had their own keys doesn't see newer moves, and its own only count in visits that haven't been moved since.
- There's no redo.
- A damaged save is treated as empty.

## The rules, and how they're kept

What's proved of a visit holds in both seasons, unless it names one. The proofs cover the game's rules, and say nothing of a call that panics, as on a number that overflows. What feeds the rules and shows their answers is only tested: reading the labyrinths' drawings, saving and replaying moves, adding up a visit's labours, the forecast, most of the minotaur's advice, the diary's words, and all that's drawn.

**You can never change a passage while someone can see it.** A guest sees down every straight corridor, and sees all four sides of each room there.

- Proved: in a labyrinth of any size, a guest sees exactly that, until they've gone home. No move alters a passage or a room that a guest can see, and no change alters which ones they can see. The guests' steps never alter the labyrinth. An unseen passage does shift, if there's time and labour left and the lean season's limit allows it, and no other passage shifts with it. Both labours are there at the start and after each step. A change that puts a player in a room leaves them there, and no change moves or replaces anyone else.
- Only tested: that a player can be put in any free room out of sight, unless another is on in the lean season, that they leave their old room, and that landmarks can't be moved.

**Visitors grow suspicious only when the maze contradicts their own map or memory.** Each guest maps the sides of the rooms that they enter, for good, and remembers whatever else they see for a few steps. One doubt makes them uneasy, and two make them certain. The minotaur and the diary name the passage or room of each.

- Proved: making a change raises no doubt by itself, and takes no step. On arriving and at each step, a guest gains one doubt for each thing in sight that differs from their own map or unfaded memory, and no others. It records what they believed and what they found, and earlier doubts stay as they were. They note all that they see as it really is, and nothing else, and only the sides of their own room are added to their map. A guest who is right about everything stays so through a step, and gains no doubt. The number of doubts sets their mood as above.
- Only tested: what each guest starts with, which is the length of their memory and, for Theseus, the rooms on his old map. That over a whole visit, guests doubt nothing which you haven't changed. That each doubt's place is named.

**A turning point counts only if its setup, test and witness occur in that order.** What's met too soon, or in the wrong company, does nothing, and can be met again.

- Proved: a turning point counts exactly when the guest's story has a scene that fits the setup, a later one that fits the test, and a later one that fits the witness. A scene fits when it has the encounter that the beat calls for, and any friend that it names is there, or away, as it asks. Each step adds one scene for each guest who is still inside, with the room that they're really in, the encounter that's there, and just the others who are there too. Someone who went home at an earlier step isn't company. A witness is always the poet, the weaver or another guest.
- Only tested: what each hero's beats call for, and which of them are shown as done.

**When a guest arrives at the encounter for a beat that they haven't played, either it plays or the diary says why not.** It's too soon if an earlier beat is still to come, whatever the company. Otherwise it's the wrong company, and the friend who had to be there, or away, is named. Either is marked × in the forecast, told by the minotaur, written down once for each arrival, and stops walking on. Encounters that aren't in a guest's own story go unmentioned.

- Proved, given the step at which each beat played: the list of events that the diary is written from has an entry for each such arrival. An entry says that a beat played only at that step. An entry that says why it didn't is for an arrival at which it didn't, and has the right reason and friend.
- Only tested: looking up the step at which each beat played, that no arrival has two entries, the words for each entry, and what the forecast, the minotaur and walking on do with it.

**The minotaur never offers hope for a story that needs a guest who has gone home.**

- Proved: while any unplayed beat calls for such a guest, his advice says that someone has gone home, and ends by suggesting an undo, unless the visit is over or he has a player in hand. So does the warning that he adds to a press of "Put everything back".
- Only tested: whom he names, that he never gives up too soon, and the warning before the guest leaves, with its count of steps.

**When he suggests a click on a doorway or a room, the rules allow one.** This is only tested, against the referee.

**Guests walk by the doorways.** A player in a room that they've walked draws nobody back. Whoever steps into the exit goes home, even on the way to something else. Guests who pass in a doorway don't meet.

- Proved: at each step a guest stays put or goes one room, through an open doorway and inside the outer wall. They're home exactly when they've reached the exit, and nothing happens to them after that.
- Checked as each visit begins: that everyone starts inside the labyrinth.
- Only tested: how they choose their turns, when they go off alone, and that unseen changes don't sway them.

**A lean visit never has more than one player on, or more than two passages out of place.**

- Proved: both limits hold after any moves, including those of a forged save. A passage counts as out of place exactly when it differs from how it was at the start. A refused change alters nothing. Neither limit ever bars sending a player off, putting a passage back, or anything in an ordinary visit.
- Checked as each lean visit begins: that no player is on.
- Only tested: which encounters are landmarks, the extra oil, which reason a refusal gives and what it names, the marks and the gauges, what the minotaur advises, and where walking on stops.

**"Put everything back" costs just the labours that its changes would cost one by one, and one Undo leaves the visit exactly as it was before the press.**

- Proved: in a lean visit, the labours used since the last step are one for each passage or player that differs from then, whether it was moved by hand or by a press of this button. Neither way alters what earlier steps cost. A press only puts passages back and sends a player off. It takes no step, and does nothing to the guests. Whatever it leaves out is in sight, or would take a labour when none is left. It's refused exactly when it changes nothing, which is always so in an ordinary visit or one that's over. A refused move leaves the guest book as it was.
- Only tested: which things go first when the labours are short, that a press is saved and undone as one move, that lean visits which were saved before there was a button keep their laurels and labours, what the minotaur says, and all that the button and B do on the screen.

**Playing one visit never alters another party's or season's moves or laurels, in this tab or any other.** Each visit is saved under its own key, and a tab only writes those that it has changed. A guest book that an earlier version saved opens as it was.

- Proved: within one tab, a move, an undo or a fresh start leaves the current and best moves of every other party and season as they were.
- Proved of taking in another tab's save of a visit: it alters no other visit, and keeps the moves that the other tab made. If this tab had nothing unsaved there, it has the visit just as it was saved. If the other tab hadn't changed the visit, all that's unsaved there stays.
- Only tested: reading and writing the browser's storage, and so that moves made at once in two tabs are all kept. That an unsaved win outlasts another tab's save, the warning of unsaved progress, that each screen reads and plays the season that it shows, that earlier saves still open, when a lean visit opens, and what the cover and "Next" offer.

**Laurels and letters tell the truth.** If a guest met a beat's encounter and it never played, their letter gives it one sentence. That tells of the wrong company if that ever happened, and else that it came too soon. A guest who had their test and no witness says what was missing. A postscript tells of their first two doubts, and no letter repeats a sentence.

- Proved: no laurel is given until the visit is over and every turning point has counted. Then the first is always given, the second exactly when no guest has a doubt, the third exactly when every guest is home, and the fourth exactly when it's a lean visit with no player on and every passage as it was at the start. A score with more laurels beats one with fewer, whatever the labours. A guest's letter sums up and is signed as by someone changed exactly when its writer's turning point has counted.
- Only tested: the rest of each letter, including the postscript that tells what they suspected, all of the minotaur's letter, and that the guest book keeps the best visit.

**"Start over" and "Try again" ask first.** Declining changes nothing, and accepting leaves the laurels in the guest book.

- Proved: no screen calls the function that starts a visit again until the player has said yes to a question.
- Only tested: that nothing else erases a visit, what the question says, and what each answer leaves on the screen and in the guest book.

In the tests, a host meddles at random with all six parties in both seasons (rules/meddling.tests), and each move is compared with a plain second version of the rules (rules/referee.tests). The referee chooses each guest's turns too, says why a beat didn't play, and puts everything back one change at a time. It takes the labyrinths and the heroes' traits and needs from the real code. Each party is also played by clicks to three laurels, and to four in the lean season. Par is the fewest labours that a search found, and may be beatable.

## The code

It's all in site/src.

- rules/ has the game and its claims, with no vars or views. Start at visit.stet. The labyrinths are drawn in parties.stet.
- words/ has what the minotaur says and what the guests write, and art/ has the pictures.
- saved.stet and hosting.stet have the state, and views/ has the screens.

A visit is saved as its list of moves, under a key such as `guest-book/coward/lean`, and is replayed through the rules whenever it's shown. A press of "Put everything back" is one move. So changing a labyrinth or the way that guests walk also changes the visits that people have saved. rules/guest_book.tests keeps a saved perfect visit for each party, and fails if one of those loses a laurel.

The page uses Stet's look, icons, dialog, tabs, tooltips and shortcuts. It leaves these parts:

- storage.slot, except to read an earlier version's guest book, since two tabs that save one slot at once lose a move. storage.records would keep both, but it loads and saves a moment late, where the page shows a visit at once.
- extra/undo, since the saved moves are already a history, and one that outlasts a reload.
- widgets/toasts, since the minotaur says why a move was refused, right above the labyrinth, and the warning of unsaved progress has to stay and cover nothing. The page draws that itself, in place of Stet's notice.
- extra/zoomable, since the whole labyrinth has to be in view, and it uses the arrow keys itself.
- widgets/list_keys, which moves along a list, while the cursor here moves in two dimensions.
