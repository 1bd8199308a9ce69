// The evening in progress, as it's kept on the device. Its file is the JSON of a Kept, but is made
// in pieces, since writing out a long evening all at once would hold up the keys.
import json { Json }
import ./dinner { Act }
import ./evening { Evening, Recording }
import ./replay

// `steps` repeats the evening's length, so that a damaged wait is noticed before it's sat through.
pub data Kept { moved_at: Moment, waiting_moves: List<Act>, steps: Int, evening: Evening }
pub Kept is Json { is_saved = true }

// The text that goes before the cues, and the text that goes after them.
pub fn frame(recording: Recording, moved_at: Moment, waiting_moves: List<Act>) -> (Text, Text) {
  evening = Evening { edition: recording.evening.edition, cues: [], tail: recording.evening.tail }
  outline = json.encode(Kept { moved_at, waiting_moves, steps: recording.dinner.step, evening })
  opening = `"cues":[`
  (before, some(after)) = outline.cut_text(opening) else panic("an evening lists its cues")
  (before + opening, after)
}

// The text of the cues from this one on, which follows that of the earlier ones.
pub fn cues_from(evening: Evening, first: Size) -> Text {
  var text = ""
  for i in first..evening.cues.size {
    if i > 0 { text.add(",") }
    text.add(json.encode(evening.cues[i]))
  }

  text
}

pub fn from_file(text: Str) -> Kept? {
  kept = try json.try_decode<Kept>(text)
  steps = kept.evening.cues.sum(cue => i128(cue.wait)) + kept.evening.tail
  if steps == kept.steps { kept } else { none }
}

// The evening, ready to be carried on. Keys that were down are let go, unless it's over.
pub fn Kept.reopen(self) -> Recording {
  var recording = replay.skip_to_end(@evening)
  if recording.dinner.is_over() { return recording }

  for key in copy recording.dinner.held_keys { recording.apply(:release(key), 0) }
  recording
}
