// Applies a change, and says what any change may do. The other parts do the work of each.
part of ledger

// All that a change may do to the backlog at this address. Deliveries join at the end, and leave
// from the front when they've succeeded or been given up. Only one that's skipped may do otherwise,
// or a batch that's moved, abandoned or recovered, and then both it and the rest keep their order.
pub spec fn keeps_order(change: Change, url: Str, earlier: Ledger, after: [Key]) -> Bool {
  before = backlog_at(earlier.endpoints, url)
  match change {
    :accepted(event, _, _) => is_joined_by(event.id, before, after)
    :resent(key, address, _) if address == url => after == before + [key]
    :finished(address, outcome, _) if address == url and outcome.status is not :pending =>
      before.size > 0 and after == before[1..]
    :expired(address, _) if address == url => before.size > 0 and after == before[1..]
    :moved(move, _) => after == earlier.after_move(move, url)
    :abandoned(owner, address, _) if address == url => after == earlier.staying(:all_of(owner), url)
    :recovered(keys, address, _) if address == url => after == earlier.after_recover(keys, url)
    :skipped(key, _) => after == before.filter(other => other != key)
    else => after == before
  }
}

pub spec fn Ledger.is_paused(self, url: Str) -> Bool {
  @endpoints.get(url) is some(endpoint) and endpoint.pace.is_paused
}

pub fn Ledger.apply(edit self, change: Change) {
  // Only the outcome of a post to it can end an endpoint's pause.
  claim every url: Text {
    if (old self).is_paused(url) and not @is_paused(url) {
      change is :finished(address, outcome, _) and address == url and not outcome.pace.is_paused
    }
  }

  claim if succeeds {
    every url: Text {
      keeps_order(change, url, old self, backlog_at(@endpoints, url))
    }
  }

  // Only a resend or a recover of it brings back a delivery that was skipped.
  claim if succeeds {
    every key: Key {
      if (old @deliveries).get(key)?.status is some(:abandoned(:skipped))
          and @deliveries.get(key)?.status is some(:pending) {
        (change is :resent(resent, _, _) and resent == key)
          or (change is :recovered(keys, _, _) and keys.count_of(key) > 0)
      }
    }
  }

  // Only its release ends a hold.
  claim every url: Text, owner: Owner {
    if (old @holds).has(url, owner) and not @holds.has(url, owner) {
      change is :released(released, address, _) and released == owner and address == url
    }
  }

  claim if succeeds and change is :started(url, _) { not @holds.is_held(url) }

  // Only a cut takes anything out of the history, and only what's older than its time.
  claim if change is :forgot(before) {
    keeps_history(old self, self, before)
  } else {
    every key, _ in old @deliveries { @deliveries.has(key) }
      and every id, _ in old @events { @events.has(id) }
  }

  claim if change is not :forgot(_) {
    every id: Text {
      @receipts.get(id)
        == if change is :answered(used, receipt) and used == id {
          receipt
        } else {
          (old @receipts).get(id)
        }
    }
  }

  claim @keep == if change is :keep_set(keep) { keep } else { old @keep }

  match change {
    :subscribed(subscription) => @subscriptions.put(subscription)
    :unsubscribed(account, id) => @subscriptions.remove(account, id)
    :accepted(event, targets, at) => @accept(event, targets, at)
    :started(url, at) => @start(url, at)
    :finished(url, outcome, at) => @finish(url, outcome, at)
    :expired(url, at) => @expire(url, at)
    :resent(key, url, at) => @resend(key, url, at)
    :wait_restarted(url, at) => @restart_wait(url, at)
    :forgot(before) => @forget(before)
    :moved(move, at) => @move(move, at)
    :abandoned(owner, url, at) => @abandon(owner, url, at)
    :left_post(owner, fate) => @left_posts[owner] = fate
    :held(owner, url, at) => @holds.add(url, owner, at)
    :released(owner, url, at) => @release(owner, url, at)
    :recovered(keys, url, at) => @recover(keys, url, at)
    :skipped(key, at) => @skip(key, at)
    :keep_set(keep) => @keep = keep
    :answered(id, receipt) => {
      @receipts[id] = receipt
      @aging.add(:receipt(id), receipt.at)
    }
  }
}
