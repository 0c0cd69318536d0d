// Chooses the screen that the address asks for.
import router
import site
import widgets/dialog
import widgets/tooltips
import ./rules/booking { Booking }
import ./rules/guest_book { GuestBook }
import ./rules/parties { Party }
import ./rules/seasons { Season }
import ./saved
import ./views/cover { Cover }
import ./views/letters_screen { LettersScreen }
import ./views/visit_screen { VisitScreen }

const config = site.Config { base: "./" }

// On any screen, a visit is only started again once the player has said yes.
claim before GuestBook.start_over(_, _) { dialog.confirm returned true }

view Page() {
  live season = Season.from_name(router.query("season") else "") else :ordinary
  live booking =
    Party.from_name(router.query("party") else "").map(party => Booking { party, season: @season })

  if @booking is some(booking) and saved.book.is_open(booking) {
    if router.query("letters") is not none and saved.book.visit(booking).is_over() {
      <LettersScreen booking={booking} visit={saved.book.visit(booking)} key={booking}/>
    } else {
      <VisitScreen booking={booking} key={booking}/>
    }
  } else {
    <Cover/>
  }
  <dialog.ConfirmDialog/>
  <tooltips.Tooltips delay={700ms} popup_class="tip"/>
}
