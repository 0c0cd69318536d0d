// The letter that the minotaur sends to his touring company after a lean visit.
import ../rules/parties { Party }
import ../rules/visit { Visit }
import ./letters { Letter }
import ./tidying { name_leftovers }

// `told` and `untold` go on from the verdict on the stories. Each line has to be true however the
// visit went, so `untold` doesn't say which scenes were played, or whose story is missing.
data Lines { greeting: Str, opening: Str, told: Str, untold: Str, epithet: Str, postscript: Str }

pub fn company_letter(party: Party, visit: Visit) -> Letter {
  lines = lines_for(party)
  stories = if visit.is_every_story_told() {
    "Every story was told. {lines.told}"
  } else {
    "Not every story was told. {lines.untold}"
  }

  leftovers: Text = if visit.needs_tidying() {
    "I confess that I didn't put back {name_leftovers(visit)}."
  } else {
    "Everything is back, and you'll find the place just as you remember it."
  }

  Letter {
    greeting: lines.greeting,
    paragraphs: [lines.opening, stories, leftovers],
    epithet: lines.epithet,
    postscript: lines.postscript,
  }
}

fn lines_for(party: Party) -> Lines {
  match party {
    :coward => Lines {
      greeting: "My dear company,",
      opening: "I hope that Corinth is being kind. We've had a potter's son in, with three parts to be played and one actor to play them.",
      told: "The boy stood his ground, and never asked why the poet had a bit of mane on his collar.",
      untold: "The boy is as frightened as when he came, and I feel that I owe him another try.",
      epithet: "who is holding the fort",
      postscript: "Whoever packed the spare mane, we could have done with it.",
    }
    :champion => Lines {
      greeting: "Dear wanderers,",
      opening: "While you were dawdling toward Olympia, a runner called. You try keeping ahead of one with a stone under each arm.",
      told: "She lost, and it suited her.",
      untold: "Officially she is still undefeated, poor girl.",
      epithet: "who is out of breath",
      postscript: "Send riddles, as we are down to the easy one.",
    }
    :friends => Lines {
      greeting: "Dear all,",
      opening: "Two old friends came to be set at odds, and the same actor had to be ready as a supper and as an apple.",
      told: "It was a splendid quarrel, and it made me miss you all at breakfast.",
      untold: "They have plenty still to say to each other, and I doubt that they will.",
      epithet: "who has nobody to argue with",
      postscript: "Are the sphinx and the lion speaking yet?",
    }
    :miser => Lines {
      greeting: "Esteemed colleagues,",
      opening: "Thank you for the takings from Thebes, both coins. Our latest guests were a miser and his niece, and even he would admire our economies.",
      told: "He put down the gold, and she crossed the bridge by herself.",
      untold: "The account between those two is still open.",
      epithet: "who is counting the candles",
      postscript: "Gold paint doesn't come out of fleece, so please stop suggesting it.",
    }
    :mourners => Lines {
      greeting: "My dears,",
      opening: "The halls are very quiet without you, which suited a widow and her suitor. Two stones don't go far with people at cross purposes.",
      told: "She has said her goodbye, and he has named the day.",
      untold: "I had so hoped to send them both home lighter.",
      epithet: "who keeps setting too many places",
      postscript: "The olive needs pruning, and you have taken the ladder.",
    }
    :legend => Lines {
      greeting: "Old friends,",
      opening: "Theseus came, with a granddaughter and a general, in the one season when I had nobody to hide behind.",
      told: "He said that he was sorry, and I find that forty years was about long enough.",
      untold: "I have waited forty years to get this one right, and can wait a little longer.",
      epithet: "who has mislaid his handkerchief",
      postscript: "Come home soon.",
    }
  }
}
