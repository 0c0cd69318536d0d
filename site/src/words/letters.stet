// Puts together a visitor's letter home, from what really happened to them.
import ../rules/heroes { Beat }
import ../rules/mind { Doubt }
import ../rules/story { Snag, Story }
import ../rules/visitor { Visitor }
import ./tales { noun, subject_of }
import ./voices { Voice, name_for, recollection_of, voice_of }

pub data Letter { greeting: Str, paragraphs: List<Text>, epithet: Str, postscript: Text }

pub fn letter_from(visitor: Visitor) -> Letter {
  // They sum up and sign as someone changed exactly when their turning point has counted.
  spec lines = voice_of(visitor.story.hero)
  claim if visitor.story.has_turned() {
    result.epithet == lines.became and result.paragraphs.last() == lines.changed
  } else {
    result.epithet == lines.remained and result.paragraphs.last() == lines.unchanged
  }

  voice = voice_of(visitor.hero())
  has_turned = visitor.story.has_turned()
  var paragraphs: List<Text> = [([Text(voice.opening)] + adventures(visitor.story)).join(" ")]
  if not visitor.is_home {
    paragraphs.push(
      "In the end the lamp went out, and someone with a large, gentle hand led me to the door."
    )
  }

  paragraphs.push(if has_turned { voice.changed } else { voice.unchanged })
  Letter {
    greeting: voice.greeting,
    paragraphs,
    epithet: if has_turned { voice.became } else { voice.remained },
    postscript: postscript(visitor, voice),
  }
}

// A sentence for each beat that played, and for one that was met but never played.
fn adventures(story: Story) -> List<Text> {
  var sentences = List<Text>()
  for beat in Beat.all {
    if story.step_of(beat) is not none {
      sentences.push(recollection_of(story.hero, beat))
    } else if near_miss(story, beat) is some(sentence) {
      sentences.push(sentence)
    }
  }

  if story.next_beat() == :witness { sentences.push(voice_of(story.hero).unwitnessed) }
  if sentences.is_empty() { sentences.push("It was mostly corridors.") }
  sentences
}

// Tells of the wrong company if that ever spoiled the beat, and else that it came too soon.
fn near_miss(story: Story, beat: Beat) -> Text? {
  var snags = List<Snag>()
  for step in 0..story.scenes.size {
    if story.snag_at(step, beat) is some(snag) { snags.push(snag) }
  }

  subject = subject_of(story.hero, beat)
  match snags.first_where(it => it != :too_soon) else try snags.first() {
    :too_soon => "I did come across {subject}, but at the time it meant nothing to me."
    :without(friend) =>
      "I found {subject} without {name_for(story.hero, friend)}, and nothing came of it."
    :beside(friend) =>
      "I found {subject}, but {name_for(story.hero, friend)} was with me, and nothing came of it."
  }
}

fn postscript(visitor: Visitor, voice: Voice) -> Text {
  oddities = match visitor.mind.doubts[..min(2, visitor.mind.doubts.size)].map(oddity) {
    [first, second] if first == second => "{first} The very same thing happened a second time."
    sentences => sentences.join(" ")
  }

  match visitor.mind.suspicion() {
    :at_ease if visitor.story.has_turned() => voice.innocent
    :at_ease => voice.unimpressed
    :uneasy => "One odd thing. {oddities} It may have been the light."
    :certain => "{oddities} {voice.accusing}"
  }
}

fn oddity(doubt: Doubt) -> Text {
  source = if doubt.was_inked { "My map showed" } else { "I clearly remembered" }
  "{source} {noun(doubt.believed)} where I found {noun(doubt.found)}."
}
