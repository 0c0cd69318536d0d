// The page's addresses. They differ only in the query, so any host of plain files can serve them.
import ../rules/booking { Booking }

pub fn cover_link() -> Href { "?" }

pub fn visit_link(booking: Booking) -> Href {
  link: Href = "?party={booking.party.name}"
  if booking.season == :lean { "{link}&season=lean" } else { link }
}

pub fn letters_link(booking: Booking) -> Href { "{visit_link(booking)}&letters=open" }
