// The walk down the road. Its times are in steps since the first guest stood up.
import ./cast { Guest, guest_count }

pub const walk_steps = 32
pub const all_gone_after = guest_count * walk_steps

pub type Whereabouts = seated | walking(steps: Int) | gone

// The seer goes first, since she saw it coming. The clown can't bear to.
table turn_of(guest: Guest) -> Int {
  :seer        => 0
  :strongman   => 1
  :wire_walker => 2
  :juggler     => 3
  :clown       => 4
}

pub fn sets_off_at(guest: Guest) -> Int { turn_of(guest) * walk_steps }

pub fn whereabouts(guest: Guest, elapsed: Int) -> Whereabouts {
  claim if elapsed < 0 { result == :seated }
  claim if elapsed >= all_gone_after { result == :gone }

  start = sets_off_at(guest)
  if elapsed < start { return :seated }
  if elapsed < start + walk_steps { :walking(elapsed - start) } else { :gone }
}

// How much of a guest's voice reaches the table, as a percentage.
pub fn Whereabouts.loudness(self) -> Int {
  match self {
    :seated => 100
    :walking(steps) => 100 - 100 * steps / walk_steps
    :gone => 0
  }
}

pub proof fn guests_leave_singly(a: Guest, b: Guest, elapsed: Int) {
  claim if whereabouts(a, elapsed) is :walking(_) and whereabouts(b, elapsed) is :walking(_) {
    a == b
  }
}

// A voice never grows or drops suddenly, and it's softer after each step on the road.
pub proof fn voices_fade(guest: Guest, elapsed: Int, next: Int) {
  require elapsed.checked_add(1) == next

  spec fall = whereabouts(guest, elapsed).loudness() - whereabouts(guest, next).loudness()
  claim 0 <= fall <= 4
  claim (fall > 0) == (whereabouts(guest, elapsed) is :walking(_))
}

expect whereabouts(:strongman, 40) == :walking(8)
expect whereabouts(:strongman, 40).loudness() == 75
