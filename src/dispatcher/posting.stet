// Starts the posts that are due.
part of dispatcher

pub spec fn is_busy(saved: Ledger, url: Str) -> Bool {
  saved.endpoints.get(url)?.in_flight is not none
}

// Starts every call that's due and has room. Each needs one `record_reply`.
pub fn Dispatcher.start_due(edit self, now: Moment) -> List<Call> {
  claim if old @is_draining { result.is_empty() }

  // Each call takes a place.
  claim @turns.places_taken() == old @turns.places_taken() + result.size

  // A call carries the first delivery in the backlog at its address, and no backlog changes.
  claim every call in result {
    backlog_at(@ledger.endpoints, call.url).first() is some(key)
      and call.body == protocol.body(@ledger.events[key.event].event, key.subscription)
  }

  claim every url: Text {
    backlog_at(@ledger.endpoints, url) == backlog_at(old @ledger.endpoints, url)
  }

  // Its endpoint had no post in flight, and its wait was over.
  claim every call in result {
    (old @ledger.endpoints).get(call.url) is some(endpoint)
      and endpoint.in_flight is none
      and endpoint.pace.next_at <= now
  }

  // None goes to the address of a subscription that's on hold.
  claim every call in result {
    every owner: Owner {
      not is_on_hold(old @ledger, owner)
        or (old @ledger).subscriptions.find(owner.account, owner.id)?.url != call.url
    }
  }

  claim keeps_holds(old @ledger, @ledger)

  // There's exactly one call for each post that the ledger has started.
  claim every url: Text {
    result.count(call => call.url == url)
      == Int(is_busy(@ledger, url)) - Int(is_busy(old @ledger, url))
  }

  var calls = List<Call>()
  if @is_draining { return calls }
  while @turns.start_next(now) is some(url) {
    invariant @turns.places_taken() == old @turns.places_taken() + calls.size
    invariant identical(@ledger.events, old @ledger.events)
    invariant identical(@ledger.holds, old @ledger.holds)
    invariant identical(@ledger.subscriptions, old @ledger.subscriptions)
    invariant every call in calls { not @ledger.holds.is_held(call.url) }
    invariant every address: Text { has_only_started(old @ledger, @ledger, address, now) }
    invariant every address: Text {
      calls.count(call => call.url == address)
        == Int(is_busy(@ledger, address)) - Int(is_busy(old @ledger, address))
    }

    invariant every call in calls {
      is_busy(@ledger, call.url) and not is_busy(old @ledger, call.url)
    }

    invariant every call in calls {
      backlog_at(old @ledger.endpoints, call.url).first() is some(key)
        and call.body == protocol.body((old @ledger.events)[key.event].event, key.subscription)
    }

    calls.push(@start_post(url, now))
  }

  calls
}

// The endpoint at this address is as it was, except that a post may have started once it was due.
spec fn has_only_started(before: Ledger, after: Ledger, url: Str, now: Moment) -> Bool {
  earlier = before.endpoints.get(url) else return not after.endpoints.has(url)
  later = after.endpoints.get(url) else return false
  later.backlog.into_list() == earlier.backlog.into_list()
    and later.pace == earlier.pace
    and (later.in_flight == earlier.in_flight
      or (earlier.in_flight is none and earlier.pace.next_at <= now))
}

fn Dispatcher.start_post(edit self, url: Str, now: Moment) -> Call {
  claim identical(@ledger.events, old @ledger.events)
  claim every address: Text { has_only_started(old @ledger, @ledger, address, now) }
  claim every address: Text {
    is_busy(@ledger, address) == (address == url or is_busy(old @ledger, address))
  }

  claim identical(@ledger.holds, old @ledger.holds) and not @ledger.holds.is_held(url)
  claim identical(@ledger.subscriptions, old @ledger.subscriptions)
  claim result.url == url and not is_busy(old @ledger, url)
  claim backlog_at(@ledger.endpoints, url).first() is some(key)
    and result.body == protocol.body(@ledger.events[key.event].event, key.subscription)

  @change(:started(url, now))
  post = @ledger.endpoints[url].in_flight else panic("the post has just been started")
  Call { url, body: protocol.body(@ledger.events[post.key.event].event, post.key.subscription) }
}
