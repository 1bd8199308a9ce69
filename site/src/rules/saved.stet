// An evening that the player has saved, in the browser or in a file.
import json { Json }
import ./edition { Edition }
import ./evening { Evening }

// The edition is repeated here, since this is where a page of the first edition looks for it.
pub data Saved { edition: Edition, saved_at: Moment, evening: Evening }
  where edition == evening.edition

pub Saved is Json

pub fn Saved.to_file(self) -> Text {
  claim from_file(result)?.evening == @evening

  json.encode(self)
}

pub fn from_file(text: Str) -> Saved? { json.try_decode<Saved>(text) }
