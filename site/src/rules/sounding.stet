// The notes that have begun and aren't over, so that they can be stopped if they're silenced.
import ./dinner { Dinner }
import ./pulse { steps_per_bar }
import ./score { Sound }

// `until` is the step by which it has ended by itself.
pub data Held { sound: Sound, until: Int }

pub type Sounding { pub readonly notes: List<Held> }

pub fn Sounding.new() -> Sounding { Sounding { notes: [] } }

// Takes in this step's notes, and returns the earlier ones that have to stop on it.
pub fn Sounding.follow_step(edit self, dinner: Dinner) -> List<Sound> {
  // A note goes on until its end or until it's silenced, and is then forgotten, so it can't resume.
  claim every held in old @notes {
    if held.until > dinner.step {
      result.has(held.sound) == score.is_silenced(dinner, held.sound)
        and (result.has(held.sound) or @notes.has(held))
    }
  }

  claim every held in @notes { not score.is_silenced(dinner, held.sound) }
  claim every sound in result { score.is_silenced(dinner, sound) }
  claim every sound in score.at_step(dinner) {
    any held in @notes {
      held.sound == sound and held.until >= dinner.step + sound.steps
    }
  }

  @notes.retain(held => held.until > dinner.step)
  stopped = @notes.map(held => held.sound).filter(sound => score.is_silenced(dinner, sound))
  @notes.retain(held => not score.is_silenced(dinner, held.sound))
  @notes.append(score.at_step(dinner)
    .map(sound => Held { sound, until: dinner.step + span(sound) }))
  stopped
}

// The band's strings and its jug ring on for up to a bar.
fn span(sound: Sound) -> Int {
  if sound.instrument is :harp | :jug { sound.steps + steps_per_bar } else { sound.steps }
}
