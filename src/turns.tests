import ./samples { start }

// Adds turns for this many of the account's endpoints, and returns how many turns can then start.
fn Turns.offer(edit self, account: Str, endpoints: Int, is_failing: Bool = false) -> Int {
  for _ in 0..endpoints {
    @add(Turn { url: "{account}{@added}", account, is_failing, due: start })
  }

  var started = 0
  while @start_next(start) is not none { started += 1 }
  started
}

test "each account leaves places for the next" {
  var turns = Turns.new(256)
  accounts = ["a", "b", "c", "d", "e", "f", "g", "h", "i"]
  expect accounts.map(account => turns.offer(account, 300)) == [192, 32, 16, 8, 4, 2, 1, 1, 0]
}

test "accounts with one endpoint each can use every place" {
  var turns = Turns.new(256)
  for number in 0..256 { expect turns.offer("a{number}-", 1) == 1 }
  expect turns.offer("late", 1) == 0 and turns.next_due() is none
}

test "failing endpoints leave a quarter of the places, however many accounts have them" {
  var turns = Turns.new(256)
  for number in 0..1000 { _ = turns.offer("a{number}-", 1, is_failing: true) }
  expect turns.places_taken() == 192 and turns.offer("a0-", 1) == 1
}

test "failing endpoints get an eighth of the places beside a busy account" {
  var turns = Turns.new(256)
  expect turns.offer("ann", 300) == 192 and turns.offer("ann", 300, is_failing: true) == 32
  expect turns.offer("bob", 1) == 1
}

test "a place that's freed goes to the account that holds the fewest" {
  var turns = Turns.new(3)
  is_failing = each(false, true)
  expect turns.offer("ann", 5, is_failing) == 3 and turns.offer("bob", 1, is_failing) == 0
  turns.finish("ann0")
  expect turns.start_next(start) == "bob5"
}

test "healthy endpoints can't keep a failing one from its turn" {
  var turns = Turns.new(1)
  expect turns.offer("ann", 1) == 1
  _ = turns.offer("bob", 1, is_failing: true)
  _ = turns.offer("cat", 1)
  turns.finish("ann0")
  expect turns.start_next(start) == "bob1"
}

test "a turn that's waiting for room doesn't hide one that's due later" {
  var turns = Turns.new(4)
  expect turns.offer("ann", 4) == 3 and turns.next_due() is none
  turns.add(Turn { url: "b", account: "bob", is_failing: false, due: start + 1s })
  expect turns.next_due() == start + 1s and turns.start_next(start) is none
  expect turns.start_next(start + 1s) == "b"
}

test "a turn that's withdrawn never starts, whether or not it was due" {
  var turns = Turns.new(1)
  (is_failing, due) = (each(false, true), each(start, start + 1s))
  expect turns.offer("ann", 1) == 1
  for url in ["b1", "b2"] { turns.add(Turn { url, account: "bob", is_failing, due }) }
  expect turns.start_next(start) is none

  for url in ["b1", "ann0", "unknown"] { turns.withdraw(url) }
  turns.finish("ann0")
  if each(false, true) {
    expect turns.start_next(due) == "b2"
    turns.finish("b2")
  } else {
    turns.withdraw("b2")
  }

  expect turns.is_empty() and turns.next_due() is none
}

test "an endpoint that asks again keeps its turn, unless that's for another account" {
  var turns = Turns.new(1)
  expect turns.offer("ann", 3) == 1
  (account, order) = each(("ann", "ann1 ann2"), ("bob", "ann2 ann1"))
  turns.add(Turn { url: "ann1", account, is_failing: false, due: start })

  turns.finish("ann0")
  for url in order.words() {
    expect turns.start_next(start) is some(started) and started == url
    turns.finish(url)
  }

  expect turns.is_empty()
}
