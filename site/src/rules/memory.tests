fn teach(edit memory: Memory, head: Guest, keys: [Key]) {
  for i, key in keys { memory.learn(head, key, i == 0) }
}

test "a new tune replaces the old one" {
  var memory = Memory()
  teach(edit memory, :clown, [1, 2, 3])
  teach(edit memory, :clown, [7, 5])
  expect memory.tune(:clown).map(note => note.key) == [7, 5]
}

test "a head keeps one note from a neck, however often it visits and whatever is taught later" {
  var memory = Memory()
  teach(edit memory, :strongman, [0, 1, 2, 3, 4])
  memory.borrow(Loan { head: :clown, lender: :strongman })
  teach(edit memory, :strongman, [8])
  teach(edit memory, :clown, [7])
  memory.borrow(Loan { head: :clown, lender: :strongman })
  expect memory.keepsakes(:clown) == [Note { key: 3, first_singer: :strongman }]
}

test "a head keeps nothing from its own neck" {
  var memory = Memory()
  teach(edit memory, :seer, [4])
  memory.borrow(Loan { head: :seer, lender: :seer })
  expect memory.keepsakes(:seer).is_empty()
}

test "a lender who has no tune owes the first note that they learn" {
  var memory = Memory()
  memory.borrow(Loan { head: :juggler, lender: :seer })
  expect memory.keepsakes(:juggler).is_empty()
  teach(edit memory, :seer, [6, 2])
  expect memory.keepsakes(:juggler) == [Note { key: 6, first_singer: :seer }]
}
