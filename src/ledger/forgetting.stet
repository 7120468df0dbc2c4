// Cuts the history back, without changing the counts.
part of ledger

// All that was pending, or had ended, been accepted or been answered at or after this time, is
// still there.
pub spec fn keeps_history(earlier: Ledger, later: Ledger, since: Moment) -> Bool {
  every key, was in earlier.deliveries {
    (was.status is not :pending and was.since < since) or later.deliveries.get(key) == was
  }
    and every id, accepted in earlier.events {
      accepted.at < since or later.events.get(id)?.at == accepted.at
    }
    and every id, receipt in earlier.receipts {
      receipt.at < since or later.receipts.get(id) == receipt
    }
}

// Drops the deliveries that ended before this time, and the older receipts, events and healthy
// endpoints that nothing needs any more.
fn Ledger.forget(edit self, before: Moment) {
  claim @counts() == old @counts()
  claim every url: Text {
    backlog_at(@endpoints, url) == backlog_at(old @endpoints, url)
  }

  claim keeps_history(old self, self, before)

  @forgotten_before = before
  while @aging.take_older(before) is some(item) {
    invariant @counts() == old @counts() and keeps_history(old self, self, before)
    invariant every url: Text {
      backlog_at(@endpoints, url) == backlog_at(old @endpoints, url)
        and @is_paused(url) == (old self).is_paused(url)
    }

    match item {
      :delivery(key) => @forget_delivery(key, before)
      :event(id) => @forget_event(id, before)
      :endpoint(url) => @forget_endpoint(url, before)
      :receipt(id) => if @receipts.get(id) is some(receipt) and receipt.at < before {
        @receipts.swap_remove(id)
      }
    }
  }
}

fn Ledger.forget_delivery(edit self, key: Key, before: Moment) {
  claim @counts() == old @counts() and keeps_history(old self, self, before)

  delivery = @deliveries.get(key) else return
  if delivery.status is :pending or delivery.since >= before { return }

  if delivery.status is :delivered { @forgotten_delivered += 1 } else { @forgotten_abandoned += 1 }
  @deliveries.swap_remove(key)
  @events[key.event].deliveries -= 1
  @forget_event(key.event, before)
}

fn Ledger.forget_event(edit self, id: Str, before: Moment) {
  claim keeps_history(old self, self, before)

  accepted = @events.get(id) else return
  if accepted.deliveries > 0 { return }
  prove every key, _ in @deliveries { key.event != id }

  // It's only newer than its deliveries' ends if the date was set back.
  if accepted.at < before { @events.swap_remove(id) } else { @aging.add(:event(id), accepted.at) }
}

fn Ledger.forget_endpoint(edit self, url: Str, before: Moment) {
  endpoint = @endpoints.get(url) else return
  if endpoint.is_idle() and endpoint.pace.next_at < before {
    @endpoints.swap_remove(url)
  } else {
    @aging.add_if_idle(url, endpoint)
  }
}
