// Gives up one pending delivery, wherever it is in its backlog.
part of ledger

// This delivery is abandoned with its attempts, and is in no backlog. The others are as they were,
// in the same order, and only an endpoint at which it was first can have another pace.
pub spec fn has_only_skipped(before: Ledger, after: Ledger, key: Key, now: Moment) -> Bool {
  keeps_all_but_deliveries_and_endpoints(before, after)
    and before.deliveries.get(key) is some(was)
    and after.deliveries.get(key) == Delivery { ..was, status: :abandoned(:skipped), since: now }
    and every other: Key {
      other == key or after.deliveries.get(other) == before.deliveries.get(other)
    }
    and every url: Text {
      backlog_at(after.endpoints, url)
        == backlog_at(before.endpoints, url).filter(other => other != key)
    }
    and every url, earlier in before.endpoints {
      after.endpoints.get(url) is some(later)
        and later.in_flight == earlier.in_flight
        and pacing.is_only_cut_short(earlier.pace, later.pace)
        and (earlier.backlog.first() == key or later.pace == earlier.pace)
    }
}

// Gives up a pending delivery, unless it's being posted.
fn Ledger.skip(edit self, key: Key, now: Moment) {
  claim if fails { identical(self, old self) } else { has_only_skipped(old self, self, key, now) }

  delivery = @deliveries.get(key) else fail Impossible {}
  edit endpoint = @endpoints.get(delivery.url) else fail Impossible {}
  if delivery.status is not :pending or endpoint.is_posting(key) { fail Impossible {} }

  endpoint.skip(key, @deliveries, now)
  @aging.add(:delivery(key), now)
  @aging.add_if_idle(delivery.url, endpoint)
  edit skipped = @deliveries[key]
  (skipped.status, skipped.since) = (:abandoned(:skipped), now)
}
