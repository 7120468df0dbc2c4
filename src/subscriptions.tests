fn event(account: Name, kind: Name) -> Event { Event { id: "e1", account, kind, payload: "1" } }

fn subscription(account: Name, id: Name, pattern: Pattern) -> Subscription {
  Subscription { account, id, url: "https://{account}.example/{id}", kinds: [pattern] }
}

test "a pattern is a whole kind, or its start and a star" {
  expect fits("invoice.paid", "invoice.paid") and not fits("invoice", "invoice.paid")
  expect fits("invoice.*", "invoice.paid") and not fits("invoice.*", "invoices.paid")
  expect fits("*", "anything")
  expect Pattern.of("*.paid") is none and Pattern.of("") is none
}

test "an event goes to the subscriptions of its own account that want its kind" {
  var all = Subscriptions.new()
  all.put(subscription("ann", "billing", "invoice.*"))
  all.put(subscription("ann", "audit", "*"))
  all.put(subscription("bob", "audit", "*"))

  expect all.targets(event("ann", "invoice.paid")).keys() == ["billing", "audit"]
  expect all.targets(event("ann", "user.added")).values() == ["https://ann.example/audit"]
  expect all.targets(event("cat", "invoice.paid")).is_empty()
}

test "a subscription can be replaced and removed" {
  var all = Subscriptions.new()
  all.put(subscription("ann", "billing", "invoice.*"))
  all.put(subscription("ann", "billing", "refund.*"))
  expect all.targets(event("ann", "invoice.paid")).is_empty()

  all.remove("bob", "billing")
  expect all.targets(event("ann", "refund.sent")).size == 1
  all.remove("ann", "billing")
  expect all.targets(event("ann", "refund.sent")).is_empty()
}
