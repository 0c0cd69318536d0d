import ./rules/events { Forecast }
import ./rules/parties { Party }
import ./views/board { Board }

view Page() {
  live visit = Party.coward.arrive()

  <main class="dark"><Board visit={@visit} forecast={Forecast.of(@visit)}/></main>
}
