// The guest book, as it's kept in this browser.
import storage
import ./rules/guest_book { GuestBook }
import ./rules/parties { Party }
import ./rules/visit { Move, Refusal }

live slot = storage.slot("guest-book", GuestBook())
pub live book = @slot.value

// Returns the reason if the rules refuse the move.
pub fn play(party: Party, move: Move) -> Refusal? {
  @slot.change(it => it.play(party, move)) catch refusal { return refusal }
  none
}

pub fn undo(party: Party) { @slot.change(it => it.undo(party)) }

pub fn start_over(party: Party) { @slot.change(it => it.start_over(party)) }
