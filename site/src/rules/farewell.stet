// The end of the evening: how long the guests stay once their heads are home, and then their walk
// down the road. The claims about who's on the road, and how loud, are in dinner.stet.
import ./cast { Guest, guest_count }
import ./memory { Memory }
import ./pulse { steps_per_bar }
import ./rhythm { Body }
import ./verse

pub const shortest_homecoming = 6 * steps_per_bar
pub const walk_steps = 32
pub const all_gone_after = guest_count * walk_steps

// Whether the rounds that a body finishes by this step have a stroke for each note of a head's
// verse.
pub spec fn verse_fits(memory: Memory, head: Guest, body: Body, step: Int) -> Bool {
  (tune, keepsakes) = (memory.tune(head), memory.keepsakes(head))
  note_count = verse.places(tune.size, keepsakes.size).size
  if note_count == 0 { return true }

  rhythm = body.rhythm.or_plain(tune.size, keepsakes.size)
  (step - body.since) / rhythm.round_steps() * rhythm.hits.size >= note_count
}

// The guests stay for whole bars, until the longest verse has been sung.
pub fn homecoming_steps(memory: Memory, bodies: [Body; guest_count], now: Int) -> Int {
  claim result >= shortest_homecoming
  claim every guest: Guest { verse_fits(memory, guest, bodies[Int(guest)], now + result) }

  var steps = shortest_homecoming
  for done, guest in Guest.all {
    invariant every other: Guest {
      every stay: Int {
        if Int(other) < done and stay >= steps {
          verse_fits(memory, other, bodies[Int(other)], now + stay)
        }
      }
    }

    steps = max(steps, verse_end(memory, guest, bodies[Int(guest)]) - now)
  }

  pulse.round_up_to_bar(steps)
}

// The step that ends the round in which a head finishes its verse.
fn verse_end(memory: Memory, head: Guest, body: Body) -> Int {
  claim every step: Int { step < result or verse_fits(memory, head, body, step) }

  (tune, keepsakes) = (memory.tune(head), memory.keepsakes(head))
  note_count = verse.places(tune.size, keepsakes.size).size
  if note_count == 0 { return body.since }

  body.since + body.rhythm.or_plain(tune.size, keepsakes.size).steps_for(note_count)
}

// The road's times are in steps since the first guest stood up.
pub type Whereabouts = seated | walking(steps: Int) | gone

// The seer goes first, since she saw it coming. The clown can't bear to.
table turn_of(guest: Guest) -> Int {
  :seer        => 0
  :strongman   => 1
  :wire_walker => 2
  :juggler     => 3
  :clown       => 4
}

pub fn sets_off_at(guest: Guest) -> Int { turn_of(guest) * walk_steps }

pub fn whereabouts(guest: Guest, elapsed: Int) -> Whereabouts {
  claim if elapsed < 0 { result == :seated }
  claim if elapsed >= all_gone_after { result == :gone }

  start = sets_off_at(guest)
  if elapsed < start { return :seated }
  if elapsed < start + walk_steps { :walking(elapsed - start) } else { :gone }
}

// How much of a guest's voice reaches the table, as a percentage.
pub fn Whereabouts.loudness(self) -> Int {
  match self {
    :seated => 100
    :walking(steps) => 100 - 100 * steps / walk_steps
    :gone => 0
  }
}

expect whereabouts(:strongman, 40) == :walking(8)
expect whereabouts(:strongman, 40).loudness() == 75
