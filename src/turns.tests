import ./samples { start }

// Adds turns for this many of the account's endpoints, and returns how many turns can then start.
fn Turns.offer(edit self, account: Str, endpoints: Int, is_failing: Bool = false) -> Int {
  for _ in 0..endpoints {
    @add(Turn { url: "{account}{@added}", account, is_failing, due: start })
  }

  var started = 0
  while @start_next(start) is not none { started += 1 }
  started
}

test "each account leaves places for the next" {
  var turns = Turns.new(256)
  accounts = ["a", "b", "c", "d", "e", "f", "g", "h", "i"]
  expect accounts.map(account => turns.offer(account, 300)) == [192, 32, 16, 8, 4, 2, 1, 1, 0]
}

test "accounts with one endpoint each can use every place" {
  var turns = Turns.new(256)
  for number in 0..256 { expect turns.offer("a{number}-", 1) == 1 }
  expect turns.offer("late", 1) == 0 and turns.next_due() is none
}

test "failing endpoints leave a quarter of the places, however many accounts have them" {
  var turns = Turns.new(256)
  for number in 0..1000 { _ = turns.offer("a{number}-", 1, is_failing: true) }
  expect turns.held() == 192 and turns.offer("a0-", 1) == 1
}

test "failing endpoints get an eighth of the places beside a busy account" {
  var turns = Turns.new(256)
  expect turns.offer("ann", 300) == 192 and turns.offer("ann", 300, is_failing: true) == 32
  expect turns.offer("bob", 1) == 1
}

test "a place that's freed goes to the account that holds the fewest" {
  var turns = Turns.new(3)
  is_failing = each(false, true)
  expect turns.offer("ann", 5, is_failing) == 3 and turns.offer("bob", 1, is_failing) == 0
  turns.finish("ann0")
  expect turns.start_next(start) == "bob5"
}

test "healthy endpoints can't keep a failing one from its turn" {
  var turns = Turns.new(1)
  expect turns.offer("ann", 1) == 1
  _ = turns.offer("bob", 1, is_failing: true)
  _ = turns.offer("cat", 1)
  turns.finish("ann0")
  expect turns.start_next(start) == "bob1"
}

test "a turn that's waiting for room doesn't hide one that's due later" {
  var turns = Turns.new(4)
  expect turns.offer("ann", 4) == 3 and turns.next_due() is none
  turns.add(Turn { url: "b", account: "bob", is_failing: false, due: start + 1s })
  expect turns.next_due() == start + 1s and turns.start_next(start) is none
  expect turns.start_next(start + 1s) == "b"
}
