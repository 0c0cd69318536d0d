// What the host knows about one guest: their need, how far their story has got, and their mood.
import icons { Icon }
import ../art/emblems { EmblemIcon }
import ../art/portraits { PortraitIcon, color_of }
import ../rules/heroes { Beat, cue_for }
import ../rules/story { Story }
import ../rules/visitor { Visitor }
import ../rules/wayfinding { Reason }
import ../words/tales { describe_cue, describe_reason, need_of }

// There's no `reason` once the visit is over.
pub view GuestCard(visitor: Visitor, reason: Reason?) {
  live hero = visitor.hero()
  live suspicion = visitor.mind.suspicion()

  <article class="guest" data-guest={@hero.name} style.--hue={color_of(@hero)}>
    <header>
      <PortraitIcon hero={@hero}/>
      <div>
        <h2>
          {@hero.title}
          <span class="suspicion" data-level={@suspicion.name}>
            <Icon name={if @suspicion == :at_ease { icons.eye_closed } else { icons.eye }}/>
            {@suspicion.label}
          </span>
        </h2>
        <p>{need_of(@hero)}</p>
      </div>
    </header>
    <ol>
      for beat in Beat.all { <BeatCell story={visitor.story} beat={beat}/> }
    </ol>
    <p class="traits">
      if reason is some(why) {
        <b>
          {describe_reason(why)} if visitor.solitude > 0 and not visitor.is_home { ", alone" } ". "
        </b>
      }
      "At a fork, {@hero.habit.label}. Remembers {@hero.memory} steps."
      if @hero.leaves_after is some(beat) { " Goes off alone after the {beat.name}." }
    </p>
  </article>
}

view BeatCell(story: Story, beat: Beat) {
  live cue = cue_for(story.hero, beat)
  live is_done = story.step_of(beat) is not none

  <li class.done={@is_done} aria-current={if story.next_beat() == beat { "step" }}>
    if @cue.encounter is some(encounter) {
      <EmblemIcon encounter={encounter}/>
    } else if @cue.company is :beside(friend) {
      <PortraitIcon hero={friend}/>
    }
    <b>
      if @is_done { "✓" } else { "{Int(beat) + 1}" } " {beat.title}"
    </b>
    <span>{describe_cue(@cue)}</span>
  </li>
}
