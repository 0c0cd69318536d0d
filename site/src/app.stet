// Chooses the screen that the address asks for.
import router
import site
import widgets/dialog
import widgets/tooltips
import ./rules/guest_book { GuestBook }
import ./rules/parties { Party }
import ./rules/seasons { Season }
import ./saved
import ./views/cover { Cover }
import ./views/letters_screen { LettersScreen }
import ./views/visit_screen { VisitScreen }

const config = site.Config { base: "./" }

// On any screen, a visit is only started again once the player has said yes.
claim before GuestBook.start_over(_, _, _) { dialog.confirm returned true }

view Page() {
  live party = Party.from_name(router.query("party") else "")
  live season = Season.from_name(router.query("season") else "") else :ordinary

  if @party is some(party) and saved.book.is_open(party, @season) {
    if router.query("letters") is not none and saved.book.visit(party, @season).is_over() {
      <LettersScreen party={party} visit={saved.book.visit(party, @season)} key={(party, @season)}/>
    } else {
      <VisitScreen party={party} season={@season} key={(party, @season)}/>
    }
  } else {
    <Cover/>
  }
  <dialog.ConfirmDialog/>
  <tooltips.Tooltips delay={700ms} popup_class="tip"/>
}
