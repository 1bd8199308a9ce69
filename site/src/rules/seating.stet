// Which head is on which body.
import ./cast { Guest, guest_count }

pub type Seating { heads: [Guest; guest_count] }
  // No head is on two necks. There are as many heads as necks, so none is lost either.
  claim every a in 0..guest_count {
    every b in 0..a { @heads[a] != @heads[b] }
  }

pub fn Seating.home() -> Seating {
  claim result.is_home()

  Seating { heads: [:strongman, :juggler, :seer, :clown, :wire_walker] }
}

pub fn Seating.head_on(self, body: Guest) -> Guest { @heads[Int(body)] }

pub fn Seating.body_under(self, head: Guest) -> Guest {
  claim @head_on(result) == head

  Guest.all.first_where(body => @head_on(body) == head) else panic("every head is on a neck")
}

pub fn Seating.is_home(self) -> Bool {
  claim result == every guest: Guest { @head_on(guest) == guest }

  Guest.all.all(guest => @head_on(guest) == guest)
}

// The seating after two bodies have traded heads.
pub fn Seating.traded(self, a: Guest, b: Guest) -> Seating {
  claim result.head_on(a) == @head_on(b) and result.head_on(b) == @head_on(a)
  claim every body: Guest {
    body == a or body == b or result.head_on(body) == @head_on(body)
  }

  var heads = @heads
  heads.swap(Int(a), Int(b))
  Seating { heads }
}

// The seating after each head has moved one place to the right, and the last has gone round.
pub fn Seating.passed_along(self) -> Seating {
  claim every place in 0..guest_count {
    result.head_on(Guest.all[(place + 1) % guest_count]) == @head_on(Guest.all[place])
  }

  [a, b, c, d, e] = @heads
  Seating { heads: [e, a, b, c, d] }
}

test "four passes take a head to each of the other necks" {
  var seating = Seating.home()
  for body in [Guest.clown, :wire_walker, :strongman, :juggler] {
    seating = seating.passed_along()
    expect seating.body_under(:seer) == body
  }
}
