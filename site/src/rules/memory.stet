// What the heads remember: each one's tune, and a keepsake for each neck that it has borrowed.
import ./cast { Guest, guest_count }
import ./notes { Key, Note }

// A head's stay on another guest's neck.
pub data Loan { head: Guest, lender: Guest }

pub type Memory {
  pub readonly played: Set<Note> = Set(),
  tunes: Map<Guest, List<Note>> = Map(),
  // Every neck that has been borrowed, with the note that was kept from it.
  pub readonly loans: Map<Loan, Note?> = Map(),
}
  // Every note of a tune was played, and wears the color of the head that it was played to.
  claim every head, tune in @tunes {
    not tune.is_empty() and every note in tune { @played.has(note) and note.first_singer == head }
  }
  // A keepsake was played too, and wears the lender's color. It's missing only for as long as the
  // lender has no tune to give it from.
  claim every loan, kept in @loans {
    (kept is not none) == @tunes.has(loan.lender)
      and if kept is some(note) { @played.has(note) and note.first_singer == loan.lender }
  }
  claim every loan, _ in @loans { loan.head != loan.lender }

pub fn Memory.new() -> Memory {
  claim result.played.is_empty() and result.loans.is_empty()

  Memory {}
}

pub fn Memory.tune(self, head: Guest) -> List<Note> {
  claim every note in result { @played.has(note) and note.first_singer == head }

  @tunes.get(head) else []
}

pub fn Memory.keepsake(self, loan: Loan) -> Note? {
  claim (result is not none) == (@loans.has(loan) and not @tune(loan.lender).is_empty())
  claim if result is some(note) { @played.has(note) and note.first_singer == loan.lender }

  try @loans.get(loan)
}

// A head's keepsakes, in the order that their lenders sit.
pub fn Memory.keepsakes(self, head: Guest) -> List<Note> {
  claim every note in result { @played.has(note) }

  // It has every keepsake of this head's, each of them once, and nothing else.
  claim every lender: Guest {
    if @keepsake(Loan { head, lender }) is some(note) { result.has(note) }
  }

  claim every note in result { @keepsake(Loan { head, lender: note.first_singer }) == note }
  claim every i in 1..result.size {
    Int(result[i - 1].first_singer) < Int(result[i].first_singer)
  }

  Guest.all.filter_map(lender => @keepsake(Loan { head, lender }))
}

// Adds a note to a head's tune, or begins a new tune with it.
pub fn Memory.learn(edit self, head: Guest, key: Key, starts_over: Bool) {
  spec learned = Note { key, first_singer: head }
  claim every note: Note {
    @played.has(note) == ((old @played).has(note) or note == learned)
  }

  claim @tune(head) == if starts_over { [learned] } else { old @tune(head) + [learned] }
  claim every other: Guest { other == head or @tune(other) == (old self).tune(other) }
  claim every loan: Loan { @loans.has(loan) == (old @loans).has(loan) }
  claim keeps_keepsakes(old self, self)

  // A keepsake that was owed is paid with this very note.
  claim every loan: Loan {
    @keepsake(loan) == (old self).keepsake(loan) or @keepsake(loan) == learned
  }

  note = Note { key, first_singer: head }
  var tune = if starts_over { List<Note>() } else { @tune(head) }
  tune.push(note)
  @played.add(note)
  @tunes[head] = tune
  for loan, edit kept in @loans {
    if loan.lender == head and kept is none { kept = note }
  }
}

// Gives a head an earlier tune back. One that had none keeps what it has.
pub fn Memory.restore(edit self, head: Guest, tune: List<Note>) {
  proved require @can_restore(head, tune)
  claim @tune(head) == if tune.is_empty() { old @tune(head) } else { tune }
  claim every other: Guest { other == head or @tune(other) == (old self).tune(other) }
  claim identical(self, Memory { ..old self, tunes: @tunes })

  if not tune.is_empty() { @tunes[head] = tune }
}

// An earlier tune was played to the same head, which has had a tune ever since.
pub spec fn Memory.can_restore(self, head: Guest, tune: [Note]) -> Bool {
  (tune.is_empty() or not @tune(head).is_empty())
    and every note in tune { @played.has(note) and note.first_singer == head }
}

// Notes that a head has landed on a neck. Its own neck, or a second visit, gives it nothing.
pub fn Memory.borrow(edit self, loan: Loan) {
  claim every other: Loan {
    @loans.has(other) == ((old @loans).has(other) or (other == loan and loan.head != loan.lender))
  }

  claim identical(self, Memory { ..old self, loans: @loans })
  claim keeps_keepsakes(old self, self)

  // A new keepsake comes from the tune that the lender has now.
  claim if not (old @loans).has(loan) and @keepsake(loan) is some(note) {
    @tune(loan.lender).has(note)
  }

  if loan.head == loan.lender or @loans.has(loan) { return }

  // Each head takes from a different part of the tune, so that they don't all keep the same note.
  tune = @tune(loan.lender)
  @loans[loan] = tune.get(Int(loan.head) * tune.size / guest_count)
}

// No keepsake is ever lost, or exchanged for another.
pub spec fn keeps_keepsakes(before: Memory, after: Memory) -> Bool {
  every loan: Loan {
    before.keepsake(loan) is none or after.keepsake(loan) == before.keepsake(loan)
  }
}
