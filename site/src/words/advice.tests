import ../helpers { names_spot }
import ../rules/events { foresight }
import ../rules/meddling { drawn_moves }
import ../rules/notation
import ../rules/parties { Party }
import ../rules/visit { Move }

fn advice_after(party: Party, moves: Str) -> Text {
  visit = party.arrive().after(notation.read(moves.replace(".", "walk")))
  advice(visit, Forecast.of(visit), none)
}

test "it isn't going nicely when the lamps are about to run dry" {
  moves = ". . supper@C1 . apple@F2 F3-F4 . . . . . E4-E5 . . . . . . . ."
  expect advice_after(:friends, moves)
    == "In 8 steps, the lamps will run dry with someone still inside."
}

test "it isn't going nicely when a guest has a doubt" {
  expect advice_after(:friends, ". . supper@C1 . apple@F2 . . C2-D2 . .")
    == "The stories are in hand, but Ianthe has noticed a change between C2 and D2. I could undo a few steps."
}

test "what the minotaur says of the next steps comes true, if the host leaves them alone" {
  set_time_limit(120s)
  var reassurances = 0, alarms = 0, doubts = 0
  for party in Party.all {
    for seed in 0..12 {
      var visit = party.arrive()
      for move in drawn_moves(party, u32(seed)) {
        visit.play(move) catch _ { continue }
        if move != :walk or visit.is_over() { continue }
        text = advice(visit, Forecast.of(visit), none)
        later = visit.after(List.filled(foresight, Move.walk))
        is_stranded = later.is_over() and not later.is_everyone_home()
        if text.contains("going nicely") {
          reassurances += 1
          expect later.visitors.all(it => it.story.has_turned() and it.mind.doubts.is_empty())
          expect not is_stranded
        }

        if text.contains("notice") {
          doubts += 1
          expect later.visitors.any(visitor => {
            text.contains(visitor.hero().title)
              and visitor.mind.doubts.any(it => names_spot(text, it.spot))
          })
        }

        if text.contains("see them out") { expect not is_stranded }
        if text.contains("run dry") {
          alarms += 1
          expect is_stranded and text.starts_with("In {later.step - visit.step} step")
        }
      }
    }
  }

  expect reassurances > 0 and alarms > 0 and doubts > 0
}
