// The first screen: what the game is, and the guest book of parties to entertain.
import icons { Icon }
import ../art/laurel { Wreath }
import ../art/portraits { PortraitIcon }
import ../art/tondo { Tondo }
import ../rules/booking { Booking }
import ../rules/parties { Party, heroes_of }
import ../rules/score { laurels_of, par }
import ../saved
import ../words/tales { billing_of }
import ./links { visit_link }
import ./save_warning { SaveWarning }

pub view Cover() {
  live next = saved.book.first_waiting(:ordinary)

  <main class="cover">
    <title>"The Minotaur Entertains"</title>
    <SaveWarning/>
    <header>
      <Tondo/>
      <div>
        <h1>"The Minotaur " <em>"Entertains"</em></h1>
        <p>
          "You have retired from fighting. These days you tiptoe one corner ahead of your guests, "
          "shifting walls and cueing lions, so that each of them has just the adventure they need."
        </p>
        <p>"They must never know."</p>
        if @next is some(next) {
          <a class="button primary" href={visit_link(next)}>
            if Int(next.party) == 0 { "Receive your first guest" } else { "Receive the next party" }
          </a>
        } else if saved.book.first_waiting(:lean) is some(lean) {
          <a class="button primary" href={visit_link(lean)}>
            "Lean season: {billing_of(lean.party).title}"
          </a>
        } else {
          <p class="farewell">"Everyone has had their story. Put your hooves up."</p>
        }
      </div>
    </header>
    <h2>"The guest book"</h2>
    <ol>
      for party in Party.all { <li><Listing party={party}/></li> }
    </ol>
  </main>
}

// A party's place in the guest book, with both of its bookings.
view Listing(party: Party) {
  live billing = billing_of(party)
  live ordinary = Booking { party, season: :ordinary }
  live lean = Booking { party, season: :lean }

  <a class="booking" data-party={party.name} href={visit_link(@ordinary)}>
    <span class="faces">
      for hero in heroes_of(party) { <PortraitIcon hero={hero}/> }
    </span>
    <h3>"{@billing.numeral}. {@billing.title}"</h3>
    <p>{@billing.blurb}</p>
    <Record booking={@ordinary}/>
  </a>
  if saved.book.is_open(@lean) {
    <a class="lean" data-lean={party.name} href={visit_link(@lean)}>
      <span class="sr-only">"{@billing.title}: "</span>
      <Record booking={@lean}/>
    </a>
  } else {
    <p class="lean shut" data-lean={party.name}>
      <Icon name={icons.lock}/>"Lean season: shut until the ordinary visit has a laurel."
    </p>
  }
}

// The best that a party has had in one season.
view Record(booking: Booking) {
  live best = saved.book.best(booking)
  live laurels = @best?.laurels else 0
  live most = laurels_of(booking.season).size

  <footer>
    <span class="season">{booking.season.title}</span>
    <span class="wreaths" role="img" aria-label="{@laurels} of {@most} laurels">
      for i in 0..@most { <Wreath is_earned={i < @laurels}/> }
    </span>
    if @best is some(score) and score.laurels == @most {
      <small>"{score.labours} labours, par {par(booking)}"</small>
    }
  </footer>
}
