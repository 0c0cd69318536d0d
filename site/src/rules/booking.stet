// A party in a season. Each booking has its own moves, best score, address and save.
import ./parties { Party }
import ./seasons { Season }
import ./visit { Visit }

pub data Booking { party: Party, season: Season }

pub const all_bookings =
  Party.all.flat_map(party => Season.all.map(season => Booking { party, season }))

pub fn Booking.arrive(self) -> Visit { @party.arrive(season: @season) }

// The name that it's saved under. An ordinary visit has the party's name alone, as it did before
// there were seasons.
pub fn Booking.key(self) -> Text {
  if @season == :lean { "{@party.name}/lean" } else { @party.name }
}

// No visit can be saved over another.
claim every one: Booking {
  every other: Booking { one == other or one.key() != other.key() }
}

test "the keys are those that people's visits are saved under" {
  expect all_bookings.map(it => it.key()).join(" ")
    == "coward coward/lean champion champion/lean friends friends/lean "
      + "miser miser/lean mourners mourners/lean legend legend/lean"
}
