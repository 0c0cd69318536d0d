// Who the guests are, and how the minotaur tells what happens to them.
import ../rules/events { Event }
import ../rules/heroes { Beat, Cue, Hero, cue_for }
import ../rules/maze { Look }
import ../rules/mind { Doubt }
import ../rules/parties { Party }
import ../rules/wayfinding { Reason }
import ./spots { whereabouts }

// More events than this in one step wouldn't fit above the labyrinth.
const most_news = 3

pub data Billing { numeral: Str, title: Str, blurb: Str, welcome: Str }

pub fn billing_of(party: Party) -> Billing {
  match party {
    :coward => Billing {
      numeral: "I",
      title: "One Brave Moment",
      blurb: "A potter's son, who was pushed through the door by his friends.",
      welcome: "Philon wants to be brave, just once. He needs the bones, then the lion, then the poet. The dots show where he means to go.",
    }
    :champion => Billing {
      numeral: "II",
      title: "The Undefeated",
      blurb: "A runner who has won everything, and enjoyed none of it.",
      welcome: "Kallisto needs the pool and the weaver, and I can't lift either. I shall have to bend the corridors until she finds them herself.",
    }
    :friends => Billing {
      numeral: "III",
      title: "Overdue for a Quarrel",
      blurb: "Two friends who haven't had a cross word in nineteen years.",
      welcome: "After the apple, Melitta will storm off. That makes two lamps to dodge, and both must end up at my hearth.",
    }
    :miser => Billing {
      numeral: "IV",
      title: "What the Miser Carried",
      blurb: "A rich man, and the niece he brought along to hold the lamp.",
      welcome: "Once Kreon has the gold he'll slip away from Chloe. Each must be tested alone, and then they must find each other.",
    }
    :mourners => Billing {
      numeral: "V",
      title: "Crossed Purposes",
      blurb: "A widow who can't let go, and a suitor who can't take hold.",
      welcome: "Her story ends where his begins, and his ends where hers began. They'll have to pass some place twice, and he is slow to forget.",
    }
    :legend => Billing {
      numeral: "VI",
      title: "An Old Acquaintance",
      blurb: "A retired king, with his granddaughter and his bodyguard.",
      welcome: "Forty years, and he has kept the map. Those blue walls are on it. I wonder whether he'll know me with my spectacles on.",
    }
  }
}

pub table need_of(hero: Hero) -> Str {
  :philon   => "A coward who wants one brave moment"
  :kallisto => "A champion who needs to lose"
  :ianthe   => "A friend who never says what she thinks"
  :melitta  => "A friend who always gives way"
  :chloe    => "A child who has never been let go of"
  :kreon    => "A miser who needs to put it down"
  :myrrine  => "A widow who never said goodbye"
  :nikias   => "A suitor who can't make up his mind"
  :drakon   => "A general who needs a good laugh"
  :phoebe   => "An heir who wants a story of her own"
  :theseus  => "A hero who owes two apologies"
}

pub table him_or_her(hero: Hero) -> Str {
  :philon or :kreon or :nikias or :drakon or :theseus               => "him"
  :kallisto or :ianthe or :melitta or :chloe or :myrrine or :phoebe => "her"
}

table narration_of(hero: Hero, beat: Beat) -> Str {
  :philon   | :setup   => "Philon counts the bones, and learns exactly what he's afraid of."
  :philon   | :test    => "The lion roars on cue. Philon's knees knock, but his feet stay put."
  :philon   | :witness => "The poet heard it all, and asks Philon how to spell his name."
  :kallisto | :setup   => "Kallisto looks in the pool, and sees how tired a winner can be."
  :kallisto | :test    => "The sphinx asks an easy one. Kallisto loses, and the roof stays up."
  :kallisto | :witness => "Kallisto tells the weaver that she lost, and is offered a seat."
  :ianthe   | :setup   => "There's one fig left, and Ianthe insists that she doesn't want it."
  :ianthe   | :test    => "The apple says “for the better friend”. Ianthe picks it up."
  :ianthe   | :witness => "At the hearth, Ianthe says that she meant about half of it."
  :melitta  | :setup   => "Melitta doesn't want it even more."
  :melitta  | :test    => "Melitta lets out nineteen years in one breath, and storms off."
  :melitta  | :witness => "Melitta asks which half, and cuts the apple in two."
  :chloe    | :setup   => "Chloe's hand has been dropped, for the first time in her life."
  :chloe    | :test    => "Chloe crosses the bridge with nobody telling her to be careful."
  :chloe    | :witness => "Chloe is not lost, and tells her uncle so."
  :kreon    | :setup   => "Kreon fills both arms with gold, and sidles away."
  :kreon    | :test    => "The lamb bleats. Kreon has only two arms, and he puts down the gold."
  :kreon    | :witness => "Kreon is caught red-handed, being kind."
  :myrrine  | :setup   => "Myrrine knows this kind of olive. She planted one with someone."
  :myrrine  | :test    => "The shade waits, and Myrrine says what she didn't get to say."
  :myrrine  | :witness => "Myrrine speaks of him in the past tense, and the weaver nods."
  :nikias   | :setup   => "The weaver has a wedding veil on the loom, and asks Nikias for a date."
  :nikias   | :test    => "The bridge is too narrow to turn round on. Nikias goes forward."
  :nikias   | :witness => "Under the olive tree, Nikias names the day, and Myrrine holds him to it."
  :drakon   | :setup   => "Drakon reads the bones, and prepares for a monster."
  :drakon   | :test    => "Drakon ambushes a lamb. It eats his plume, and he makes an odd noise."
  :drakon   | :witness => "The poet offers Drakon an epic, and he asks for a comedy."
  :phoebe   | :setup   => "The poet asks Phoebe what it's like to be somebody's granddaughter."
  :phoebe   | :test    => "With no hero at her elbow, Phoebe outriddles the sphinx."
  :phoebe   | :witness => "Phoebe tells the story, and for once her grandfather listens."
  :theseus  | :setup   => "Theseus knows whose bones those aren't, and asks for a moment alone."
  :theseus  | :test    => "He says that he's sorry. I find I have something in my eye."
  :theseus  | :witness => "The weaver looks up. “You kept my thread,” she says."
}

pub fn narrate(event: Event) -> Text {
  name = event.hero.title
  match event.happening {
    :played(beat) => narration_of(event.hero, beat)
    :spoiled(beat, snag) => {
      subject = subject_of(event.hero, beat)
      match snag {
        :too_soon => "{name} meets {subject} too soon, and it means nothing yet."
        :without(friend) =>
          "{name} reaches {subject} without {friend.title}, who has to be there too."
        :beside(friend) =>
          "{name} reaches {subject} with {friend.title}, who has to be somewhere else."
      }
    }
    :doubted(doubt) =>
      "{name} frowns: {evidence(doubt)} {noun(doubt.believed)} {whereabouts(doubt.spot)}, "
        + "where there's now {noun(doubt.found)}."
    :got_home => "{name} steps out into the daylight."
  }
}

// The latest that has happened, which at first is the party's arrival.
pub fn news(party: Party, events: [Event]) -> Text {
  latest = events.last() else return billing_of(party).welcome
  fresh = events.filter(event => event.step == latest.step)
  if fresh.size <= most_news { return fresh.map(narrate).join(" ") }

  // However much is left to the diary, the host is told every place that he may have to put back.
  told = fresh[..most_news].map(narrate).join(" ")
  var places = List<Text>()
  for event in fresh[most_news..] {
    :doubted(doubt) = event.happening else continue
    place = whereabouts(doubt.spot)
    if not told.contains(place) and not places.has(place) { places.push(place) }
  }

  if places.is_empty() { return "{told} The diary has the rest." }
  "{told} The diary has the rest, including what was noticed {places.join(", and ")}."
}

pub fn subject_of(hero: Hero, beat: Beat) -> Text {
  cue_for(hero, beat).encounter?.phrase else "a friend"
}

fn evidence(doubt: Doubt) -> Str {
  if doubt.was_inked { "the map shows" } else { "memory puts" }
}

pub fn noun(look: Look) -> Text {
  match look {
    :wall => "a wall"
    :doorway => "a doorway"
    :empty => "an empty room"
    :holds(encounter) => encounter.phrase
  }
}

pub fn describe_reason(reason: Reason) -> Text {
  match reason {
    :following(hero) => "Following {hero.title}"
    :waiting_for(hero) => "Waiting for {hero.title}"
    :rejoining(hero) => "Hurrying to {hero.title}"
    :curious(encounter) => "Drawn to {encounter.phrase}"
    :daylight => "Making for the daylight"
    :exploring => "Exploring"
    :pacing => "At a loss"
    :at_home => "Gone home"
  }
}

// Such as "the lost lamb, without Chloe".
pub fn describe_cue(cue: Cue) -> Text {
  match (cue.encounter, cue.company) {
    (some(encounter), :anyone) => encounter.phrase
    (some(encounter), :beside(hero)) => "{encounter.phrase}, with {hero.title}"
    (some(encounter), :away_from(hero)) => "{encounter.phrase}, without {hero.title}"
    (none, :beside(hero)) => "{hero.title} again"
    (none, _) => "anyone"
  }
}
