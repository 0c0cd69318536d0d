// The rules of the house.
import widgets/dialog
import widgets/shortcuts { Command }
import ../rules/events { foresight }
import ../rules/seasons { Season, spare_stones }
import ../rules/visit { labours_per_step }
import ../rules/visitor { steps_of_solitude }
import ./commands { Order }

pub view Help(commands: [Command<Order>], on.close) {
  <dialog.Dialog class="help" aria-label="How to entertain" on.close={on.close()}>
    <h2 tabindex="-1" autofocus>"How to entertain"</h2>
    <div class="sections">
      <section>
        <h3>"Your part"</h3>
        <p>
          "Click a wall to open it, or a doorway to wall it up. Pick one of your company, and click a room "
          "to put them there. You have {labours_per_step} labours for each step that your guests take."
        </p>
        <h3>"The rules of the house"</h3>
        <ol>
          <li>
            <b>"Nothing changes in sight. "</b>
            "A lamp shines down every straight corridor, and shows all four sides of each room there."
          </li>
          <li>
            <b>"Only a contradiction is suspicious. "</b>
            "Guests map the sides of each room they enter. Whatever else they see, they remember for a few steps. "
            "Finding one thing changed makes them uneasy, and two make them certain."
          </li>
          <li>
            <b>"Setup, test, witness. "</b>
            "A turning point counts only in that order. What's met too soon, or in the wrong company, has to be met again."
          </li>
        </ol>
        <h3>"Reading the floor"</h3>
        <p>
          "The dots foretell the next {foresight} steps. Along them, 1, 2 and 3 are a story's beats, × is one that comes too soon "
          "or in the wrong company, and ? is a doubt. A number in a brown room counts down until it's forgotten. A red outline marks what no longer matches a map or a memory."
        </p>
        <LeanSeason/>
      </section>
      <section>
        <h3>"Where guests go"</h3>
        <ol>
          <li>"To a lost friend, if they see one."</li>
          <li>"To anything that they see in a room they haven't walked."</li>
          <li>"To the exit, if they see it."</li>
          <li>"To the nearest room they haven't walked, with habit to settle a fork."</li>
        </ol>
        <p>
          "Friends follow the first of them on your list. One who goes off alone keeps away for {steps_of_solitude} steps. "
          "Whoever steps into the exit goes home, even on the way to something else."
        </p>
        <h3>"Keys"</h3>
        <p>"In the labyrinth, move with the arrows and choose with Enter."</p>
        <shortcuts.Sheet commands={commands}/>
      </section>
    </div>
    <button class="primary" on.click={on.close()}>"Back to my guests"</button>
  </dialog.Dialog>
}

view LeanSeason() {
  <section class="lean">
    <h3>"The lean season"</h3>
    <p>
      "Once a party's ordinary visit has a laurel, you can receive them again while the company is on tour. "
      "You're left with one actor and {spare_stones} spare stones, and the lamps last {Season.lean.extra_oil} steps longer."
    </p>
    <ul>
      <li>
        <b>"One player. "</b>
        "Send one off before you bring on another. You count too, but landmarks don't."
      </li>
      <li>
        <b>"Two passages. "</b>
        "A passage uses a stone, and is marked with a diamond, while it differs from how it was when the party arrived. "
        "Putting it back frees the stone, but is a change like any other: it takes a labour, can't be done in sight, and may be noticed."
      </li>
      <li>
        <b>"Put everything back. "</b>
        "This button, or B, sends off the player and puts back the passages, each for its usual labour. "
        "Whatever wins a labour back goes first, then the player, then the stones in order. "
        "What's in sight stays out, as does the rest when labours run out. One Undo takes back the whole press."
      </li>
      <li>
        <b>"A fourth laurel. "</b>
        "Tell every story, and end the visit with no player on and no passage out of place. "
        "While that's all that remains to do, walking on stops short of the last step."
      </li>
    </ul>
  </section>
}
