# The Minotaur Entertains

A puzzle game in a web page. You're a retired minotaur, and six parties are coming to see your labyrinth. Each guest needs a turning point, and you arrange it one corner ahead of them. Their letters home say what they became, and whether they suspected you.

- Click a wall to open it, or a doorway to wall it up. Pick one of your company, and click a room to put them there. You have two labours for each step that the guests take.
- The dots foretell their next eight steps. They choose their own turns: toward a lost friend, then anything new, then the exit, and otherwise the nearest room they haven't walked.
- A visit earns a laurel if every story is told, and then one if nobody suspected, and one if everyone left before the lamps ran dry.
- Undo is free, the light bulb plays a solution, and `?` shows the rules and the keys. Progress is kept in your browser.

It's written in Stet, whose pages are experimental, and has been tried only in Chromium.

    stet run --watch    # serves it at http://127.0.0.1:8080
    stet test           # needs Node 22.15 or later, and Chromium for a few tests
    stet prove
    stet release        # writes the site to site/dist

## The rules, and how they're kept

**You can never change a passage while someone can see it.** A guest sees down every straight corridor, and sees all four sides of each room there.

- Proved: no change alters a passage or a room that a guest can see, or changes which ones they can see. The guests' steps never alter the labyrinth. An unseen passage does shift, if there's time and labour left.
- Only tested: that the lines of sight are the right ones. They're compared with a plain walk down each corridor.

**Visitors grow suspicious only when the maze contradicts their own map or memory.** Each guest maps the sides of the rooms that they enter, for good, and remembers whatever else they see for a few steps. One doubt makes them uneasy, and two make them certain.

- Proved: making a change raises no doubt by itself. Each doubt that a step raises is about something in that guest's sight, which differs from their own map or unfaded memory. Looking around records only what they really see. A guest suspects nothing exactly when they have no doubts.
- Only tested: what goes on the map and what's only remembered, Theseus's old map, that contradictions in sight do get noticed, and that guests doubt nothing which you haven't changed.

**A turning point counts only if its setup, test and witness occur in that order.** What's met too soon does nothing, and can be met again.

- Proved: a turning point counts exactly when the guest's story has a scene that fits the setup, a later one that fits the test, and a later one that fits the witness. Each scene records the room that they're really in, and the encounter that's there. A witness is always another person. No laurel is given until the visit is over and every turning point has counted.
- Only tested: who counts as being with a guest, and whether a scene fits a beat.

Everything else is only tested. That includes how guests choose their turns and that unseen changes don't sway them, the cost in labours, the forecast, the letters, saving, and all that's drawn. Each party is played to three laurels by clicks. Par is the fewest labours that a random search found, and may be beatable.

## The code

It's all in site/src.

- rules/ has the game and its claims, with no vars or views. Start at visit.stet. The labyrinths are drawn in parties.stet.
- words/ has what the minotaur says and what the guests write, and art/ has the pictures.
- saved.stet and hosting.stet have the state, and views/ has the screens.

A visit is saved as its list of moves, and is replayed through the rules whenever it's shown. So changing a labyrinth or the way that guests walk also changes the visits that people have saved.

The page uses Stet's look, icons, dialog, tabs, tooltips and shortcuts. It leaves these parts:

- extra/undo, since the saved moves are already a history, and one that outlasts a reload.
- widgets/toasts, since the minotaur says why a move was refused, right above the labyrinth.
- extra/zoomable, since the whole labyrinth has to be in view, and it uses the arrow keys itself.
- widgets/list_keys, which moves along a list, while the cursor here moves in two dimensions.
