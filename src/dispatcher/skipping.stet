// Gives up a pending delivery on request.
part of dispatcher

fn Dispatcher.skip(edit self, key: Key, now: Moment) -> Answer {
  // It's done just when the delivery is pending and isn't being posted.
  claim (result is :done)
    == old (@ledger.deliveries.get(key) is some(found)
      and found.status is :pending
      and @ledger.endpoints.get(found.url)?.in_flight?.key != key)
  claim if result is :done {
    ledger.has_only_skipped(old @ledger, @ledger, key, now)
  } else {
    identical(self, old self)
  }

  // A call only carries what's in a backlog, so none can carry this.
  claim if result is :done {
    every url: Text { backlog_at(@ledger.endpoints, url).count_of(key) == 0 }
  }

  claim keeps_holds(old @ledger, @ledger)

  delivery = @ledger.deliveries.get(key) else return protocol.refusal(no_delivery)
  if delivery.status is :abandoned(:skipped) { return :duplicate }
  if delivery.status is not :pending { return protocol.refusal("that delivery has ended") }

  url = copy delivery.url
  if @ledger.endpoints[url].is_posting(key) {
    return protocol.refusal("that delivery is being posted")
  }

  @change(:skipped(key, now))
  @update_turn(url, now)
  :done
}
