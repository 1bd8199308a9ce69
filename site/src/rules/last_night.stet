// An evening that comes with the page, to show what the table can do.
import ./cast { Guest }
import ./evening { Evening, Recording }
import ./notes { Key }
import ./pulse { steps_per_bar }

// Each character is a step. A digit presses that key, a dash holds it, and a dot is a rest.
table phrase(guest: Guest) -> Str {
  :strongman   => "2-----1-0-------1---2---."
  :juggler     => "567.5.4."
  :seer        => "....4---5-6-----5---4-3---."
  :clown       => "..7-6-..5-..4--3--2-."
  :wire_walker => "4--3--2-3--4--5-6-----."
}

pub fn evening() -> Evening {
  var recording = Recording()
  for guest in Guest.all { teach(edit recording, guest) }
  recording.apply(:trade(:strongman, :juggler), 0)
  listen(edit recording, 4)
  recording.apply(:trade(:strongman, :juggler), 0)
  listen(edit recording, 1)
  while not recording.dinner.is_closing() {
    recording.apply(:ring, 0)
    listen(edit recording, 6)
  }

  while not recording.dinner.is_over() { recording.advance() }
  recording.evening
}

fn teach(edit recording: Recording, guest: Guest) {
  recording.apply(:pick(guest), 0)
  var held: Key? = none
  for mark in phrase(guest).bytes {
    if mark != '-' and held.take() is some(key) { recording.apply(:release(key), 0) }
    if mark.is_digit() {
      key = Key(Int(mark - '0'))
      recording.apply(:press(key), 0)
      held = key
    }

    recording.advance()
  }

  listen(edit recording, 1)
}

// Waits until this many bar lines have come.
fn listen(edit recording: Recording, bars: Int) {
  end = (recording.dinner.step / steps_per_bar + bars) * steps_per_bar
  while recording.dinner.step < end { recording.advance() }
}
