// The column beside the labyrinth, with the guests, their maps and the story so far.
import widgets/tabs
import ../rules/events { Event }
import ../rules/heroes { Hero }
import ../rules/visit { Visit }
import ../words/tales { narrate }
import ./guest_card { GuestCard }
import ./sketch_map { SketchMap }

type Sheet = map(Hero) | diary

pub view Sidebar(visit: Visit, events: [Event]) {
  var sheet = Sheet.map(visit.visitors[0].hero())
  live choices = visit.choices()
  live sheets = visit.visitors.map(it => Sheet.map(it.hero())) + [Sheet.diary]

  <aside aria-label="Your guests">
    for i, visitor in visit.visitors key i {
      <GuestCard
        visitor={visitor}
        reason={if visit.is_over() { none } else { @choices[i].reason }}
      />
    }
    <div class="papers">
      <tabs.Tabs
        id="papers"
        aria-label="Papers"
        items={@sheets}
        selected={@sheet}
        on.select={@sheet = value}
      >
        view label(tab) {
          match tab {
            :map(hero) => "{hero.title}'s map"
            :diary => "Diary"
          }
        }
      </tabs.Tabs>
      <tabs.Panel id="papers">
        for visitor in visit.visitors key visitor.hero() {
          if @sheet == :map(visitor.hero()) {
            <SketchMap visitor={visitor} maze={visit.maze} step={visit.step}/>
          }
        }
        if @sheet == :diary { <Diary events={events}/> }
      </tabs.Panel>
    </div>
  </aside>
}

view Diary(events: [Event]) {
  if events.is_empty() {
    <p class="diary">"Nothing worth writing down has happened yet."</p>
  }
  <ol class="diary">
    for i, event in events key i {
      <li class.doubt={event.happening is :doubted(_)}>
        <b>"Step {event.step}. "</b>{narrate(event)}
      </li>
    }
  </ol>
}
