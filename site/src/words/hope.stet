// The terms in which the minotaur is claimed never to offer false hope. They judge advice.stet and
// warnings.stet, so keep them apart from that code.
import ../rules/heroes { Beat, Hero, cue_for }
import ../rules/visit { Visit }

// Whether someone has a beat still to play that calls for this friend.
pub spec fn is_needed(friend: Hero, visit: Visit) -> Bool {
  any visitor in visit.visitors {
    any beat: Beat {
      visitor.story.step_of(beat) is none
        and cue_for(visitor.story.hero, beat).company == :beside(friend)
    }
  }
}

pub spec fn needs_absent_guest(visit: Visit) -> Bool {
  any friend in visit.visitors { friend.is_home and is_needed(friend.story.hero, visit) }
}

pub spec fn gives_up(text: Str) -> Bool {
  text.contains(" has gone home") and text.ends_with("I could undo a few steps.")
}
