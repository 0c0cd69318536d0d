// The end of a visit: its laurels, and the letters that the guests send home.
import router
import ../art/emblems { EmblemIcon }
import ../art/laurel { Wreath }
import ../art/portraits { PortraitIcon }
import ../rules/booking { Booking }
import ../rules/parties { Party }
import ../rules/score { has_earned, laurels_of, par }
import ../rules/visit { Visit }
import ../rules/visitor { Visitor }
import ../saved
import ../words/company_letter { company_letter }
import ../words/letters { Letter, letter_from }
import ../words/tales { billing_of }
import ./links { cover_link, visit_link }
import ./questions { confirm_starting_over }
import ./save_warning { SaveWarning }
import ./sketch_map { SketchMap }

pub view LettersScreen(booking: Booking, visit: Visit) {
  live billing = billing_of(booking.party)
  live next = Party.all.get(Int(booking.party) + 1).map(party => Booking { ..booking, party })
  live is_told = has_earned(visit, :told)

  action try_again() {
    skip if running

    if not await confirm_starting_over() { return }
    router.push(visit_link(booking))
    saved.start_over(booking)
  }

  <main class="post">
    <title>"Letters home · The Minotaur Entertains"</title>
    <SaveWarning/>
    <header>
      <p>"{@billing.numeral}. {@billing.title} · {visit.season.title}"</p>
      <h1>"Letters home"</h1>
    </header>
    <ul class="laurels">
      for laurel in laurels_of(visit.season) {
        is_earned = has_earned(visit, laurel)
        <li class.earned={is_earned}>
          <Wreath is_earned={is_earned}/>
          if not is_earned { <span class="sr-only">"Not earned: "</span> }
          {laurel.title}
        </li>
      }
    </ul>
    <p id="effort">
      if @is_told {
        "You used {visit.labours_spent().with_noun("labour", "labours")}. A perfect visit can be had with {par(booking)}."
      } else {
        "There are no laurels until every guest has had their turning point."
      }
    </p>
    <div class="letters">
      for visitor in visit.visitors key visitor.hero() {
        <GuestSheet visitor={visitor} visit={visit}/>
      }
      if visit.season == :lean { <CompanySheet party={booking.party} visit={visit}/> }
    </div>
    <nav>
      <a class="button" href={cover_link()}>"Guest book"</a>
      <a class="button" href={visit_link(booking)}>"Back to the labyrinth"</a>
      <button class.primary={not @is_told} on.click={try_again()}>"Try again"</button>
      if @next is some(next) and saved.book.is_open(next) {
        <a class="button" class.primary={@is_told} href={visit_link(next)}>
          "Next: {billing_of(next.party).title}"
        </a>
      }
    </nav>
  </main>
}

view GuestSheet(visitor: Visitor, visit: Visit) {
  <LetterSheet
    letter={letter_from(visitor)}
    writer={visitor.hero().title}
    is_suspicious={visitor.mind.suspicion() != :at_ease}
    aria-label="{visitor.hero().title}'s letter"
  >
    view likeness() { <PortraitIcon hero={visitor.hero()}/> }
    view enclosure() {
      <div class="enclosure">
        <SketchMap
          visitor={visitor}
          maze={visit.maze}
          step={visitor.story.scenes.size - 1}
          is_keepsake={true}
        />
      </div>
    }
  </LetterSheet>
}

view CompanySheet(party: Party, visit: Visit) {
  <LetterSheet
    letter={company_letter(party, visit)}
    writer="The Minotaur"
    class="to-company"
    aria-label="The minotaur's letter"
  >
    view likeness() { <EmblemIcon encounter={:host}/> }
  </LetterSheet>
}

// Any letter, with its writer's `likeness` beside the signature.
view LetterSheet(
  letter: Letter,
  writer: Str,
  is_suspicious: Bool = false,
  likeness: view(),
  enclosure: view() = view() {},
  ...article,
) {
  <article class="letter" ...>
    enclosure()
    <p>{letter.greeting}</p>
    for i, paragraph in letter.paragraphs key i { <p>{paragraph}</p> }
    <p class="signature">
      likeness()
      <span><b>"{writer}, "</b>{letter.epithet}</span>
    </p>
    <p class="postscript" class.suspicious={is_suspicious}>"P.S. {letter.postscript}"</p>
  </article>
}
