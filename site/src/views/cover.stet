// The first screen: what the game is, and the guest book of parties to entertain.
import ../art/laurel { Wreath }
import ../art/portraits { PortraitIcon }
import ../art/tondo { Tondo }
import ../rules/parties { Party, heroes_of }
import ../rules/score { laurels_of, par }
import ../saved
import ../words/tales { billing_of }
import ./links { visit_link }

pub view Cover() {
  live next = Party.all.first_where(party => not saved.book.has_laurel(party, :ordinary))

  <main class="cover">
    <title>"The Minotaur Entertains"</title>
    <header>
      <Tondo/>
      <div>
        <h1>"The Minotaur " <em>"Entertains"</em></h1>
        <p>
          "You have retired from fighting. These days you tiptoe one corner ahead of your guests, "
          "shifting walls and cueing lions, so that each of them has just the adventure they need."
        </p>
        <p>"They must never know."</p>
        if @next is some(party) {
          <a class="button primary" href={visit_link(party, :ordinary)}>
            if Int(party) == 0 { "Receive your first guest" } else { "Receive the next party" }
          </a>
        } else {
          <p class="farewell">"Everyone has had their story. Put your hooves up."</p>
        }
      </div>
    </header>
    <h2>"The guest book"</h2>
    <ol>
      for party in Party.all { <li><Booking party={party}/></li> }
    </ol>
  </main>
}

view Booking(party: Party) {
  live billing = billing_of(party)
  live best = saved.book.best(party, :ordinary)
  live laurels = @best?.laurels else 0
  live most = laurels_of(:ordinary).size

  <a class="booking" data-party={party.name} href={visit_link(party, :ordinary)}>
    <span class="faces">
      for hero in heroes_of(party) { <PortraitIcon hero={hero}/> }
    </span>
    <h3>"{@billing.numeral}. {@billing.title}"</h3>
    <p>{@billing.blurb}</p>
    <footer>
      <span class="wreaths" role="img" aria-label="{@laurels} of {@most} laurels">
        for i in 0..@most { <Wreath is_earned={i < @laurels}/> }
      </span>
      if @best is some(score) and score.laurels == @most {
        <small>"{score.labours} labours, par {par(party, :ordinary)}"</small>
      }
    </footer>
  </a>
}
