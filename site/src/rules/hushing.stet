// Who has been hushed or toasted. This decides only what's heard, and never what's sung.
import ./cast { Guest, guest_count }

// A hush belongs to a place, and a toast to a head.
pub data Quiet {
  hushed: [Bool; guest_count] = [false; guest_count],
  is_band_hushed: Bool = false,
  toasted: Guest? = none,
}

pub fn Quiet.is_hushed(self, place: Guest) -> Bool { @hushed[Int(place)] }

pub spec fn Quiet.is_open(self) -> Bool {
  @toasted is none and not @is_band_hushed and every place: Guest { not @is_hushed(place) }
}

pub fn Quiet.silences(self, head: Guest, place: Guest) -> Bool {
  if @toasted is some(toasted) { head != toasted } else { @is_hushed(place) }
}

fn Quiet.make_way(edit self, head: Guest, place: Guest) {
  @hushed[Int(place)] = false
  if @toasted != head { @toasted = none }
}

// What the player has asked for comes into force on the next beat.
pub type Hushing {
  pub readonly asked: Quiet = Quiet {},
  pub readonly in_force: Quiet = Quiet {},
  // The head that lost its toast to the latest press, if there has been no beat since.
  pub readonly displaced: Guest? = none,
}
  claim @displaced is none or (@asked.toasted is not none and @displaced != @asked.toasted)

pub fn Hushing.new() -> Hushing { Hushing {} }

pub fn Hushing.hush(edit self, place: Guest) {
  @asked.hushed[Int(place)] = not @asked.is_hushed(place)
}

pub fn Hushing.hush_band(edit self) { @asked.is_band_hushed = not @asked.is_band_hushed }

pub fn Hushing.toast(edit self, head: Guest) {
  if @asked.toasted == head {
    @asked.toasted = @displaced.take()
  } else {
    @displaced = @asked.toasted
    @asked.toasted = head
  }
}

pub fn Hushing.land(edit self) {
  @in_force = @asked
  @displaced = none
}

// Lets a new phrase be heard back. It may begin between two beats, so this can't wait for one.
pub fn Hushing.make_way(edit self, head: Guest, place: Guest) {
  @asked.make_way(head, place)
  @in_force.make_way(head, place)
  @displaced = none
}
