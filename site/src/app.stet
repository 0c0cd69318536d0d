import router
import widgets/tooltips
import ./rules/parties { Party }
import ./views/visit_screen { VisitScreen }

view Page() {
  live party = Party.from_name(router.query("party") else "") else :coward

  <div class="app dark">
    <VisitScreen party={@party} key={@party}/>
    <tooltips.Tooltips delay={700ms}/>
  </div>
}
