// How each hero writes home. letters.stet chooses among these lines.
import ../rules/heroes { Beat, Hero }

pub data Voice {
  greeting: Str,
  opening: Str,
  // What was missing if they had their test and no witness, whom they may still have met too soon.
  unwitnessed: Str,
  // How they sum up, and the name that they sign, with their turning point and without it.
  changed: Str,
  unchanged: Str,
  became: Str,
  remained: Str,
  // Their postscript if they suspect nothing, with their turning point and without it.
  innocent: Str,
  unimpressed: Str,
  // The end of their postscript if they're certain.
  accusing: Str,
}

pub fn voice_of(hero: Hero) -> Voice {
  match hero {
    :philon => Voice {
      greeting: "Dear Mother,",
      opening: "I am alive, so you can stop reading so fast.",
      unwitnessed: "I never told the poet about the lion, and I've decided that it didn't happen.",
      changed: "I am still afraid of geese. But I know now that a person can be afraid and stay where he is.",
      unchanged: "I don't think I am cut out for adventures. Please keep my room as it is.",
      became: "who stood his ground",
      remained: "who is still afraid",
      innocent: "What luck that it all came in just that order. Any other way round and I should have run.",
      unimpressed: "It is only a lot of old passages, and I still didn't care for it.",
      accusing: "Somebody was moving things about. I suppose even the fright was laid on for me.",
    }
    :kallisto => Voice {
      greeting: "Coach,",
      opening: "Entered the labyrinth at a good pace. No other competitors.",
      unwitnessed: "Lost, but never told the weaver, so the result is unofficial.",
      changed: "I ran home for no reason, and forgot to count. Is that what it's like for other people?",
      unchanged: "Record intact. Felt nothing. Enter me for the next one.",
      became: "who lost once, and liked it",
      remained: "undefeated, unfortunately",
      innocent: "Best course I ever ran. You couldn't design one like it.",
      unimpressed: "Ordinary course. Poorly signposted.",
      accusing: "The course was tampered with. I'm lodging a protest.",
    }
    :ianthe => Voice {
      greeting: "Dearest sister,",
      opening: "You asked how Melitta and I are getting on.",
      unwitnessed: "We never sat at the fire together after the quarrel, so I am pretending that we didn't have one.",
      changed: "We were vile to each other, and I have never been so fond of her.",
      unchanged: "It was all perfectly pleasant. It is always so perfectly pleasant.",
      became: "who said what she thought",
      remained: "who is fine, really",
      innocent: "To think that we might have taken another turning, and stayed polite for ever!",
      unimpressed: "It is really just a large cellar, though of course I shall say that it was charming.",
      accusing: "We were managed, my dear, like two hens into a basket.",
    }
    :melitta => Voice {
      greeting: "Dear Father,",
      opening: "Ianthe chose the labyrinth. I had wanted the seaside.",
      unwitnessed: "We never sat at the fire together after I shouted, so I expect that I shall take it all back.",
      changed: "Next year we are going to the seaside. I told her so, out loud.",
      unchanged: "Next year she would like to see some caves. I said that sounded lovely.",
      became: "who stormed off, and came back",
      remained: "who doesn't mind at all",
      innocent: "People do leave the oddest things lying about in labyrinths.",
      unimpressed: "It would be much improved by a view of the sea.",
      accusing: "I know when I'm being steered. I've had nineteen years of practice.",
    }
    :chloe => Voice {
      greeting: "Dear Mama,",
      opening: "Uncle let me carry the lamp, because porters cost money.",
      unwitnessed: "Uncle never found me in there after the bridge, so I suppose it doesn't count.",
      changed: "From now on I should like to go to the well by myself. This is not a question.",
      unchanged: "I was very good, and touched nothing. I expect that I shall always be very good.",
      became: "who crossed by herself",
      remained: "who was careful",
      innocent: "There isn't any minotaur. I looked.",
      unimpressed: "It is just a lot of rooms. We have rooms at home.",
      accusing: "There is somebody in the walls and he breathes quite loudly.",
    }
    :kreon => Voice {
      greeting: "To my steward,",
      opening: "I write small, to save ink.",
      unwitnessed: "My niece never found me once I had picked up the lamb, so I have left it out of the accounts.",
      changed: "Clear out the second strongroom and put down straw. Do not ask what it will cost. I haven't.",
      unchanged: "Count the spoons before I return, and again after.",
      became: "who put down the gold",
      remained: "who kept the receipt",
      innocent: "A shockingly run establishment. Nobody appears to be in charge of it at all.",
      unimpressed: "So much good stone, and not a room of it let.",
      accusing: "All that shifting about must take staff. Find out who pays, and what they want from me.",
    }
    :myrrine => Voice {
      greeting: "My dear boy,",
      opening: "You said that I should get out of the house, so I have been underground.",
      unwitnessed: "I never told the weaver that he had gone, and so it doesn't seem quite true.",
      changed: "You may have your father's cloak. It should be out in the weather, and so should I.",
      unchanged: "I'll be home by the new moon. Lay his place at the table, as usual.",
      became: "who said goodbye",
      remained: "who still lays two places",
      innocent: "I had the strangest feeling of being looked after. It must be my age.",
      unimpressed: "It wants a good sweeping. I don't suppose anyone looks after it.",
      accusing: "Someone went to a lot of trouble. It was kindly meant, but I wish it had been chance.",
    }
    :nikias => Voice {
      greeting: "Dear (or dearest) Thalia,",
      opening: "This is my ninth draft.",
      unwitnessed: "After the bridge I never stood under the olive tree with Myrrine, so nothing has been said aloud.",
      changed: "The first day of spring, if you'll still have me. There will be no tenth draft.",
      unchanged: "As to your question, there is much to be said on both sides. More soon, or later.",
      became: "who named the day",
      remained: "yours, on the whole",
      innocent: "I chose every turning myself. Every one! You can't imagine the feeling.",
      unimpressed: "I can't decide whether I would recommend it.",
      accusing: "If the turnings were chosen for me, did I decide anything? I shall have to think it over.",
    }
    :drakon => Voice {
      greeting: "To the garrison,",
      opening: "Report follows.",
      unwitnessed: "The engagement was never reported to the poet, and has been struck from the log.",
      changed: "All ranks will take the afternoon off. Anyone who knows a joke is to report to me.",
      unchanged: "Nothing amusing occurred. Drill will be at dawn.",
      became: "who laughed",
      remained: "at attention",
      innocent: "I swept the position thoroughly, and can confirm that we were unobserved.",
      unimpressed: "The position is of no military value.",
      accusing: "The terrain was manoeuvring. I should like to recruit whoever was in command of it.",
    }
    :phoebe => Voice {
      greeting: "Dear Xanthe,",
      opening: "We are doing the labyrinth, which I have heard about at every meal since I was born.",
      unwitnessed: "Grandfather never caught up to hear about it, so it hardly counts as a story.",
      changed: "When I'm old I shall bore my own grandchildren, with my own material.",
      unchanged: "It is exactly as he always said. I held his cloak.",
      became: "who has a story of her own",
      remained: "granddaughter of Theseus",
      innocent: "And nobody arranged it for me! That's the part I keep coming back to.",
      unimpressed: "It is a good deal smaller than it is at dinner.",
      accusing: "So it was fixed, like everything else that I've ever been given.",
    }
    :theseus => Voice {
      greeting: "To the archivist at Athens,",
      opening: "I have been back, with the old map. You will remember that I slew a monster here.",
      unwitnessed: "I never told the weaver that I was sorry too, and one apology out of two is no use to anyone.",
      changed: "Please amend the record. Nobody was slain, and the clever part was hers.",
      unchanged: "Let the record stand. It is rather late to be changing it.",
      became: "who said he was sorry",
      remained: "slayer of the minotaur, officially",
      innocent: "Forty years, and not a stone out of place. He must never lift a finger.",
      unimpressed: "One labyrinth is much like another, even when it's the same one.",
      accusing: "The old fellow was herding me. I'd know that footwork anywhere.",
    }
  }
}

// What a writer calls someone else in the party.
pub table name_for(writer: Hero, friend: Hero) -> Str {
  :chloe  | :kreon   => "Uncle"
  :kreon  | :chloe   => "my niece"
  :phoebe | :theseus => "Grandfather"
  _       | _        => friend.title
}

pub table recollection_of(hero: Hero, beat: Beat) -> Str {
  :philon   | :setup   => "I found the bones of someone who had run away, and I could see that it hadn't helped."
  :philon   | :test    => "So when I met a lion, I stayed where I was. We looked at each other until he sat down."
  :philon   | :witness => "A poet had heard the whole thing, and he has put me in a line, next to the word “dauntless”."
  :kallisto | :setup   => "Stopped at a pool. Saw a woman in it who looked as if she'd been running since she was six."
  :kallisto | :test    => "A sphinx asked me a riddle. Got it wrong. Waited for the sky to fall. It didn't."
  :kallisto | :witness => "Told a weaver I had lost. She said “Good”, and showed me where she drops a stitch on purpose."
  :ianthe   | :setup   => "We came upon a supper, and spent half an hour offering each other the last fig."
  :ianthe   | :test    => "Then there was an apple marked “for the better friend”, and I'm afraid I took it, and said why."
  :ianthe   | :witness => "We ended up at the same fireside. She had seen the worst of me, and she moved up to make room."
  :melitta  | :setup   => "There was a supper with one fig. I wanted that fig more than I have ever wanted anything."
  :melitta  | :test    => "When she took the apple as well, I shouted. There is a wonderful echo."
  :melitta  | :witness => "Later, by a fire, she said she'd had no idea I was so interesting."
  :chloe    | :setup   => "He saw some gold and let go of my hand. It felt very cold and light."
  :chloe    | :test    => "I came to a bridge with hardly any sides, and nobody said to be careful, so I just went over."
  :chloe    | :witness => "When Uncle turned up he said that I looked taller."
  :kreon    | :setup   => "I came into some gold, and withdrew to count it."
  :kreon    | :test    => "There was a lamb, of no resale value, crying. One cannot carry both."
  :kreon    | :witness => "My niece saw me with it, and has been looking at me ever since as though I were somebody."
  :myrrine  | :setup   => "There is an olive down there, just like the one that your father and I planted."
  :myrrine  | :test    => "A little further on, there he was. I told him about the roof, and you, and then I told him he could go."
  :myrrine  | :witness => "I said to a weaver, “He was a good man.” Was. She tied off her thread and held my hand."
  :nikias   | :setup   => "A weaver was making a veil, and asked when I would need it. I said that it depended."
  :nikias   | :test    => "Then came a bridge too narrow to turn round on. It seems that I can go forward, if there's nothing else."
  :nikias   | :witness => "I said it aloud under an olive tree, to a widow who knows what waiting costs."
  :drakon   | :setup   => "Found remains. Inferred a large predator. Drew sword."
  :drakon   | :test    => "Engaged the enemy, which was a lamb. Lost one plume. Suffered a convulsion of the ribs."
  :drakon   | :witness => "Had a relapse while describing it to a poet, who says that the condition is common."
  :phoebe   | :setup   => "A poet asked me eleven questions, and all of them were about Grandfather."
  :phoebe   | :test    => "Then, with no hero in reach, I met a sphinx. I got hers, and she couldn't get mine."
  :phoebe   | :witness => "When Grandfather caught up he let me tell it right through, and then asked to hear it again."
  :theseus  | :setup   => "They still show the bones. They are a cow's. I bought them myself."
  :theseus  | :test    => "I found the minotaur round a corner, in spectacles. I said what I should have said then, and he made tea."
  :theseus  | :witness => "Ariadne does the weaving there now. She heard me out, and I gave her back her thread."
}
