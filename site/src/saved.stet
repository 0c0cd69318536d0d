// The guest book, as it's kept in this browser.
import storage
import ./rules/guest_book { GuestBook }
import ./rules/parties { Party }
import ./rules/seasons { Season }
import ./rules/visit { Move, Refusal }

live slot = storage.slot("guest-book", GuestBook(), shows_notice: false)
pub live book = @slot.value
pub live has_unsaved_progress = @slot.has_failed

// Returns the reason if the rules refuse the move.
pub fn play(party: Party, season: Season, move: Move) -> Refusal? {
  @slot.change(it => it.play(party, season, move)) catch refusal { return refusal }
  none
}

pub fn undo(party: Party, season: Season) { @slot.change(it => it.undo(party, season)) }

pub fn start_over(party: Party, season: Season) { @slot.change(it => it.start_over(party, season)) }
