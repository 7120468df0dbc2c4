import ./samples { start }

// Checks backlogs for the endpoints a and b, when e1 and e2 are pending at a, and e3 was delivered.
fn check(at_a: [Str], at_b: [Str]) -> Bool {
  var deliveries = Map<Key, Delivery>(), endpoints = Map<Text, Endpoint>()
  for event in ["e1", "e2", "e3"] {
    delivery = Delivery {
      url: "a",
      since: start,
      status: if event == "e3" { :delivered } else { :pending },
    }

    deliveries[Key { event, subscription: "s" }] = delivery
  }

  for (url, events) in [("a", at_a), ("b", at_b)] {
    edit endpoint = endpoints.get_or_insert(url, Endpoint.new(start, 1))
    for event in events { endpoint.add(Key { event, subscription: "s" }) }
  }

  check_backlogs(deliveries, endpoints)
}

test "backlogs whose total is right can still be wrong" {
  expect check(["e1", "e2"], []) and check(["e2", "e1"], [])
  expect not check(["e1"], ["e2"])
  expect not check(["e1", each("e1", "e3", "unknown")], [])
}

test "a pending delivery has to be in a backlog" { expect not check(["e1"], []) }
