// Takes a batch of deliveries out of a backlog, to move them to another or to abandon them.
part of ledger

fn Batch.has(self, key: Key, events: Map<Text, Accepted>) -> Bool {
  match self {
    :all_of(owner) => belongs_to(key, owner, events)
    :only(keys) => keys.has(key)
  }
}

pub spec fn Ledger.is_leaving(self, batch: Batch, url: Str, key: Key) -> Bool {
  @endpoints.get(url)?.in_flight?.key != key and batch.has(key, @events)
}

pub spec fn Ledger.leaving(self, batch: Batch, url: Str) -> [Key] {
  backlog_at(@endpoints, url).filter(key => @is_leaving(batch, url, key))
}

pub spec fn Ledger.staying(self, batch: Batch, url: Str) -> [Key] {
  backlog_at(@endpoints, url).filter(key => not @is_leaving(batch, url, key))
}

pub spec fn Ledger.after_move(self, move: Move, url: Str) -> [Key] {
  rest = if url == move.from { @staying(move.batch, url) } else { backlog_at(@endpoints, url) }
  if url == move.to {
    with_inserted(rest, @leaving(move.batch, move.from), move.ahead_of)
  } else {
    rest
  }
}

fn Ledger.move(edit self, move: Move, now: Moment) {
  claim if succeeds {
    every url: Text {
      backlog_at(@endpoints, url) == (old self).after_move(move, url)
    }
  }

  // The deliveries keep their records, with their age and their attempts.
  claim if succeeds {
    every key: Key {
      @deliveries.get(key)
        == if is_pending_at(old @deliveries, key, move.from)
            and (old self).is_leaving(move.batch, move.from, key) {
              Delivery { ..(old @deliveries)[key], url: move.to, failures: 0 }
            } else {
              (old @deliveries).get(key)
            }
    }
  }

  claim every url: Text { keeps_post_and_pace(old @endpoints, @endpoints, url) }
  claim keeps_all_but_deliveries_and_endpoints(old self, self)

  if move.ahead_of is some(next) and @endpoints.get(move.to)?.in_flight?.key == next {
    fail Impossible {}
  }

  edit source = @endpoints.get(move.from) else fail Impossible {}
  keys = source.take_out(key => move.batch.has(key, @events))
  @aging.add_if_idle(move.from, source)
  prove keys == (old self).leaving(move.batch, move.from)
  prove backlog_at(@endpoints, move.from) == (old self).staying(move.batch, move.from)
  prove every key: Key {
    keys.count_of(key) == Int(
      is_pending_at(@deliveries, key, move.from)
        and (old self).is_leaving(move.batch, move.from, key)
    )
  }

  if keys.is_empty() { return }
  revise_all(edit @deliveries, keys, :moved(move.to))
  endpoint_for(edit @endpoints, move.to, edit @last_number, now).insert_all(keys, move.ahead_of)
}

// Gives up the subscription's deliveries at this address, except one that's being posted.
fn Ledger.abandon(edit self, owner: Owner, url: Str, now: Moment) {
  claim if succeeds {
    every address: Text {
      backlog_at(@endpoints, address)
        == if address == url {
          (old self).staying(:all_of(owner), url)
        } else {
          backlog_at(old @endpoints, address)
        }
    }
  }

  claim if succeeds {
    every key: Key {
      @deliveries.get(key)
        == if is_pending_at(old @deliveries, key, url)
            and (old self).is_leaving(:all_of(owner), url, key) {
              Delivery { ..(old @deliveries)[key], status: :abandoned(:unsubscribed), since: now }
            } else {
              (old @deliveries).get(key)
            }
    }
  }

  claim every address: Text { keeps_post_and_pace(old @endpoints, @endpoints, address) }
  claim keeps_all_but_deliveries_and_endpoints(old self, self)

  edit endpoint = @endpoints.get(url) else fail Impossible {}
  keys = endpoint.take_out(key => belongs_to(key, owner, @events))
  @aging.add_if_idle(url, endpoint)
  for key in keys { @aging.add(:delivery(key), now) }
  prove backlog_at(@endpoints, url) == (old self).staying(:all_of(owner), url)
  prove every key: Key {
    keys.count_of(key) == Int(
      is_pending_at(@deliveries, key, url) and (old self).is_leaving(:all_of(owner), url, key)
    )
  }

  revise_all(edit @deliveries, keys, :unsubscribed(now))
}
