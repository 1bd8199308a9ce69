// The notes that have begun and aren't over, so that they can be stopped if they're silenced.
import ./dinner { Dinner }
import ./pulse { steps_per_bar }
import ./score { Sound }

// `until` is the step by which it has ended by itself.
pub data Held { sound: Sound, until: Int }

pub type Sounding { pub readonly notes: List<Held> }

pub fn Sounding.new() -> Sounding { Sounding { notes: [] } }

// Takes in this step's notes, and returns the earlier ones that have to stop on it.
pub fn Sounding.follow_step(edit self, dinner: Dinner) -> List<Sound> {
  @notes.retain(held => held.until > dinner.step)
  stopped = @notes.map(held => held.sound).filter(sound => score.is_silenced(dinner, sound))
  @notes.retain(held => not score.is_silenced(dinner, held.sound))
  @notes.append(score.at_step(dinner)
    .map(sound => Held { sound, until: dinner.step + span(sound) }))
  stopped
}

// The band's strings and its jug ring on, whatever their length, for up to a bar.
fn span(sound: Sound) -> Int {
  if sound.instrument is :harp | :jug { steps_per_bar } else { sound.steps }
}
