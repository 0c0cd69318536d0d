// The screen on which a party is entertained.
import icons { Icon }
import widgets/shortcuts
import ../art/emblems { EmblemIcon }
import ../hosting { hosting }
import ../rules/booking { Booking }
import ../words/tales { billing_of, news }
import ./board { Board, Legend }
import ./commands { Order, commands_for }
import ./help { Help }
import ./links { cover_link, letters_link }
import ./questions { confirm_starting_over }
import ./save_warning { SaveWarning }
import ./sidebar { Sidebar }
import ./toolbar { Gauges, Spares, Tray }

pub view VisitScreen(booking: Booking) {
  live host = hosting(booking)
  live commands = commands_for(@host.visit)
  live billing = billing_of(booking.party)
  live can_undo = not @host.is_rehearsing and not @host.moves.is_empty()
  var listener = shortcuts.Listener()
  var is_reading_help = false

  fn obey(order: Order) {
    match order {
      :walk => @host.play(:walk)
      :hurry => @host.toggle_hurry()
      :undo => @host.undo()
      :put_everything_back => @host.put_everything_back()
      :pick(player) => @host.pick(player)
      :settle => @host.settle()
      :help => {
        @host.settle()
        @is_reading_help = true
      }
    }
  }

  action ask_to_start_over() {
    skip if running

    @host.settle()
    if await confirm_starting_over() { @host.start_over() }
  }

  <main
    class="visit"
    class.lean={booking.season == :lean}
    on.keydown={if @listener.press(event, @commands) is some(order) { obey(order) }}
  >
    <title>"{@billing.title} · {booking.season.title} · The Minotaur Entertains"</title>
    <header>
      <a
        class="button ghost icon"
        href={cover_link()}
        aria-label="Guest book"
        data-tip="Guest book"
      >
        <Icon name={icons.arrow_left}/>
      </a>
      <hgroup>
        <h1>"{@billing.numeral}. {@billing.title}"</h1>
        <p id="season">{booking.season.title}</p>
      </hgroup>
      <Tool
        label="Start over"
        icon={icons.rotate_ccw}
        disabled={not @can_undo}
        on.click={ask_to_start_over()}
      />
      <Tool
        label="Watch a solution"
        icon={icons.lightbulb}
        aria-pressed={@host.is_rehearsing}
        on.click={@host.toggle_rehearsal()}
      />
      <Tool label="How to entertain" icon={icons.circle_question_mark} on.click={obey(:help)}/>
    </header>
    <section class="stage">
      <Speech
        news={news(booking.party, @host.events)}
        remark={@host.remark}
        is_complaint={@host.complaint is not none}
      />
      <div class="labyrinth">
        <Tray
          visit={@host.visit}
          held={@host.held}
          is_locked={@host.is_rehearsing or @host.visit.is_over()}
          on.pick={@host.pick(value)}
          on.send_off={@host.play(:change(:send_off(value)))}
        />
        <Board
          visit={@host.visit}
          forecast={@host.forecast}
          nudge={@host.nudge}
          is_placing={@host.held is not none}
          on.choose={@host.choose(value)}
        />
      </div>
      <div class="controls">
        <Legend season={booking.season}/>
        if booking.season == :lean {
          <div class="tidying">
            <Spares visit={@host.visit}/>
            <button
              disabled={not @host.can_put_everything_back}
              on.click={obey(:put_everything_back)}
            >
              "Put everything back"
            </button>
          </div>
        }
        <Gauges visit={@host.visit}/>
        <div class="buttons">
          <Tool label="Undo" icon={icons.undo_2} disabled={not @can_undo} on.click={obey(:undo)}/>
          <Tool
            label="Walk on until something happens"
            icon={if @host.is_hurrying { icons.pause } else { icons.fast_forward }}
            aria-pressed={@host.is_hurrying}
            disabled={@host.is_rehearsing or @host.visit.is_over()}
            on.click={obey(:hurry)}
          />
          if @host.is_rehearsing {
            <button class="primary" on.click={obey(:settle)}>"Stop watching"</button>
          } else if @host.visit.is_over() {
            <a class="button primary" href={letters_link(booking)}>
              <Icon name={icons.mail}/>"Read the letters"
            </a>
          } else {
            <button class="primary" on.click={obey(:walk)}>
              <Icon name={icons.footprints}/>"Let them walk"
            </button>
          }
        </div>
        // The warning comes up between two clicks, so it mustn't move the labyrinth or its buttons.
        // That takes one place on a narrow screen, here, and another on a wide one, outside the
        // stage. A style can't move it between them, so it's drawn in both, and one is hidden.
        <div class="warning-below"><SaveWarning/></div>
      </div>
    </section>
    <div class="warning-beside"><SaveWarning/></div>
    <Sidebar visit={@host.visit} events={@host.events}/>
    if @is_reading_help {
      <Help commands={@commands} on.close={@is_reading_help = false}/>
    }
  </main>
}

view Tool(label: Str, icon: icons.Drawing, ...button) {
  <button class="ghost icon" aria-label={label} data-tip={label} ...><Icon name={icon}/></button>
}

view Speech(news: Str, remark: Str, is_complaint: Bool) {
  <div class="host">
    <EmblemIcon encounter={:host}/>
    <div role="status">
      <p id="news">{news}</p>
      <p id="advice" class.complaint={is_complaint}>{remark}</p>
    </div>
  </div>
}
