// An evening as it's kept, in the browser or in a file.
import json { Json }
import ./evening { Evening }

// An evening replays exactly only under the rules that it was played by. A change to those needs a
// new edition, so that an older page refuses the evening and doesn't play it wrongly.
pub type Edition = Int where it == 1

pub data Saved { edition: Edition, saved_at: Moment, evening: Evening }
pub Saved is Json

pub fn Saved.to_file(self) -> Text {
  claim from_file(result)?.evening == @evening

  json.encode(self)
}

pub fn from_file(text: Str) -> Saved? { json.try_decode<Saved>(text) }
