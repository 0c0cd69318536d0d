// The people who visit, and the turning point that each of them needs.
import ./encounters { Encounter }

// Which way someone goes at a fork, as right angles clockwise from the way that they're facing.
pub table Habit | label: Str         | turns: [Int; 4] {
  left_hand     | "turns left"       | [3, 0, 1, 2]
  straight_on   | "goes straight on" | [0, 3, 1, 2]
  right_hand    | "turns right"      | [1, 0, 3, 2]
}

pub table Beat | title: Str {
  setup        | "Setup"
  test         | "Test"
  witness      | "Witness"
}

// `memory` is counted in steps. A hero who `leaves_after` a beat then goes off without the others.
pub table Hero | title: Str | habit: Habit | memory: Int | leaves_after: Beat? {
  philon       | "Philon"   | :right_hand  | 2           | none
  kallisto     | "Kallisto" | :straight_on | 3           | none
  ianthe       | "Ianthe"   | :left_hand   | 3           | none
  melitta      | "Melitta"  | :right_hand  | 4           | :test
  chloe        | "Chloe"    | :left_hand   | 5           | none
  kreon        | "Kreon"    | :right_hand  | 3           | :setup
  myrrine      | "Myrrine"  | :straight_on | 2           | none
  nikias       | "Nikias"   | :left_hand   | 6           | none
  drakon       | "Drakon"   | :right_hand  | 4           | none
  phoebe       | "Phoebe"   | :left_hand   | 6           | none
  theseus      | "Theseus"  | :straight_on | 2           | :setup
}

pub type Company = anyone | beside(Hero) | away_from(Hero)

// What has to be in the room with a hero for a beat to play.
pub data Cue { encounter: Encounter? = none, company: Company = :anyone }

fn meets(encounter: Encounter) -> Cue { Cue { encounter } }

fn meets_beside(encounter: Encounter, hero: Hero) -> Cue {
  Cue { encounter, company: :beside(hero) }
}

fn meets_without(encounter: Encounter, hero: Hero) -> Cue {
  Cue { encounter, company: :away_from(hero) }
}

fn is_found_by(hero: Hero) -> Cue { Cue { company: :beside(hero) } }

pub table cue_for(hero: Hero, beat: Beat) -> Cue {
  :philon   | :setup   => meets(:bones)
  :philon   | :test    => meets(:lion)
  :philon   | :witness => meets(:poet)
  :kallisto | :setup   => meets(:pool)
  :kallisto | :test    => meets(:sphinx)
  :kallisto | :witness => meets(:weaver)
  :ianthe   | :setup   => meets_beside(:supper, :melitta)
  :ianthe   | :test    => meets_beside(:apple, :melitta)
  :ianthe   | :witness => meets_beside(:hearth, :melitta)
  :melitta  | :setup   => meets_beside(:supper, :ianthe)
  :melitta  | :test    => meets_beside(:apple, :ianthe)
  :melitta  | :witness => meets_beside(:hearth, :ianthe)
  :chloe    | :setup   => meets_beside(:hoard, :kreon)
  :chloe    | :test    => meets_without(:bridge, :kreon)
  :chloe    | :witness => is_found_by(:kreon)
  :kreon    | :setup   => meets(:hoard)
  :kreon    | :test    => meets_without(:lamb, :chloe)
  :kreon    | :witness => is_found_by(:chloe)
  :myrrine  | :setup   => meets(:olive)
  :myrrine  | :test    => meets(:shade)
  :myrrine  | :witness => meets(:weaver)
  :nikias   | :setup   => meets(:weaver)
  :nikias   | :test    => meets(:bridge)
  :nikias   | :witness => meets_beside(:olive, :myrrine)
  :drakon   | :setup   => meets(:bones)
  :drakon   | :test    => meets(:lamb)
  :drakon   | :witness => meets(:poet)
  :phoebe   | :setup   => meets(:poet)
  :phoebe   | :test    => meets_without(:sphinx, :theseus)
  :phoebe   | :witness => is_found_by(:theseus)
  :theseus  | :setup   => meets(:bones)
  :theseus  | :test    => meets_without(:host, :phoebe)
  :theseus  | :witness => meets(:weaver)
}

// A witness is always somebody else, and never just a place or a thing.
claim every hero: Hero {
  cue = cue_for(hero, :witness)
  cue.encounter is some(:poet | :weaver) or (cue.company is :beside(other) and other != hero)
}
