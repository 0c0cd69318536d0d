// The screen on which a party is entertained.
import icons { Icon }
import widgets/shortcuts
import ../art/emblems { EmblemIcon }
import ../hosting { hosting }
import ../rules/parties { Party }
import ../words/advice { advice }
import ../words/tales { billing_of, news }
import ./board { Board }
import ./commands { Order, commands_for }
import ./help { Help }
import ./links { cover_link, letters_link }
import ./sidebar { Sidebar }
import ./toolbar { Gauges, Legend, Tray }

pub view VisitScreen(party: Party) {
  live host = hosting(party)
  live commands = commands_for(@host.visit)
  var listener = shortcuts.Listener()
  var is_reading_help = false

  fn obey(order: Order) {
    match order {
      :walk => @host.play(:walk)
      :undo => @host.undo()
      :pick(player) => @host.pick(player)
      :put_down => @host.empty_hands()
      :help => @is_reading_help = true
    }
  }

  <main
    class="visit"
    on.keydown={if @listener.press(event, @commands) is some(order) { obey(order) }}
  >
    <title>"{billing_of(party).title} · The Minotaur Entertains"</title>
    <header>
      <a
        class="button ghost icon"
        href={cover_link()}
        aria-label="Guest book"
        data-tip="Guest book"
      >
        <Icon name={icons.arrow_left}/>
      </a>
      <h1>"{billing_of(party).numeral}. {billing_of(party).title}"</h1>
      <button
        class="ghost icon"
        aria-label="How to entertain"
        data-tip="How to entertain"
        data-tip-keys="?"
        on.click={obey(:help)}
      >
        <Icon name={icons.circle_question_mark}/>
      </button>
    </header>
    <section class="stage">
      <div class="host">
        <EmblemIcon encounter={:host}/>
        <div role="status">
          <p id="news">{news(party, @host.events)}</p>
          <p id="advice" class.complaint={@host.complaint is not none}>
            {@host.complaint else advice(@host.visit, @host.forecast, @host.held)}
          </p>
        </div>
      </div>
      <div class="labyrinth">
        <Tray
          visit={@host.visit}
          held={@host.held}
          on.pick={@host.pick(value)}
          on.send_off={@host.play(:change(:send_off(value)))}
        />
        <Board
          visit={@host.visit}
          forecast={@host.forecast}
          is_placing={@host.held is not none}
          on.choose={@host.choose(value)}
        />
      </div>
      <div class="controls">
        <Legend/>
        <Gauges visit={@host.visit}/>
        <div class="buttons">
          <button
            class="icon"
            aria-label="Undo"
            data-tip="Undo"
            data-tip-keys="Z"
            disabled={@host.moves.is_empty()}
            on.click={@host.undo()}
          >
            <Icon name={icons.undo_2}/>
          </button>
          if @host.visit.is_over() {
            <a class="button primary" href={letters_link(party)}>
              <Icon name={icons.mail}/>"Read the letters"
            </a>
          } else {
            <button
              class="primary"
              data-tip="One step"
              data-tip-keys="W"
              on.click={@host.play(:walk)}
            >
              <Icon name={icons.footprints}/>"Let them walk"
            </button>
          }
        </div>
      </div>
    </section>
    <Sidebar visit={@host.visit} events={@host.events}/>
    if @is_reading_help {
      <Help commands={@commands} on.close={@is_reading_help = false}/>
    }
  </main>
}
