import ./art/emblems { EmblemIcon }
import ./art/portraits { PortraitIcon }
import ./rules/encounters { Encounter }
import ./rules/heroes { Hero }

view Page() {
  <main class="dark" style.--size="9rem">
    for it in Encounter.all { <EmblemIcon encounter={it}/> }
    for it in Hero.all { <PortraitIcon hero={it}/> }
  </main>
}
