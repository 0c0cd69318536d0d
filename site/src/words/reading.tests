// Helpers for tests that read what the minotaur says and what the guests write.
import ../rules/encounters { Encounter }
import ../rules/events { Forecast }
import ../rules/grid { Spot }
import ../rules/parties { Party }
import ../rules/seasons { Season }
import ../rules/staging { visit_after }
import ./advice { advice }

pub fn advice_after(party: Party, season: Season, moves: Str, held: Encounter? = none) -> Text {
  visit = visit_after(party, season, moves)
  advice(visit, Forecast.of(visit), held)
}

// The sentences of a text, less the marks that end them.
pub fn sentences_of(text: Str) -> List<Text> {
  text
    .replace("?", ".")
    .replace("!", ".")
    .split('.')
    .list()
    .map(it => Text(it.trim()))
    .filter(it => not it.is_empty())
}

pub fn repeats_in(text: Str) -> List<Text> {
  sentences = sentences_of(text)
  sentences.filter(it => sentences.count(other => other == it) > 1)
}

// Whether the text names this room, or the rooms on both sides of this passage.
pub fn names_spot(text: Str, spot: Spot) -> Bool {
  match spot {
    :room(room) => text.contains("at {room.name()}")
    :passage(passage) =>
      text.contains("between {passage.room.name()} and {passage.beyond().name()}")
  }
}
