// Ends a post, and decides what becomes of its delivery and of the backlog behind it.
part of dispatcher

pub spec fn is_delivered(saved: Ledger, key: Key) -> Bool {
  saved.deliveries.get(key)?.status is some(:delivered)
}

pub fn Dispatcher.record_reply(edit self, url: Str, reply: Reply, now: Moment) {
  // The delivery that was posted counts as delivered just if the reply is a 2xx, and no other does.
  claim every key: Key {
    is_delivered(@ledger, key)
      == (is_delivered(old @ledger, key)
        or (reply is :status(200..=299, _) and (old @ledger.endpoints[url]).in_flight?.key == key))
  }

  // The endpoint waits as the reply says, so a paused one stays paused until a 2xx.
  claim @ledger.endpoints[url].pace
    == (old @ledger.endpoints[url].pace).after(reply, old @policy, now)

  claim keeps_holds(old @ledger, @ledger)

  @turns.finish(url)
  before = @ledger.endpoints[url].pace
  owner = @poster_at(url) else panic("a reply follows a post")
  has_left = @ledger.left_posts.has(owner)
  @finish(url, reply, now)
  spec replied = @ledger
  while @is_first_expired(url, before, now) {
    invariant identical(@ledger.holds, replied.holds)
    invariant identical(@ledger.subscriptions, replied.subscriptions)
    invariant @ledger.endpoints.get(url)?.pace == replied.endpoints[url].pace
    invariant every key: Key { is_delivered(@ledger, key) == is_delivered(replied, key) }

    spec pace = @ledger.endpoints[url].pace
    spec first = @ledger.endpoints[url].backlog[0]
    spec earlier = @ledger
    @change(:expired(url, now))
    prove every key: Key {
      key == first or @ledger.deliveries.get(key) == earlier.deliveries.get(key)
    }

    prove @ledger.endpoints.has(url) and @ledger.endpoints[url].pace == pace
  }

  @update_turn(url, now)
  if has_left and @address_of(owner) is some(next) { @update_turn(next, now) }
}

fn Dispatcher.is_first_expired(self, url: Str, before: Pace, now: Moment) -> Bool {
  if @ledger.holds.is_held(url) { return false }
  endpoint = @ledger.endpoints[url]
  key = endpoint.backlog.first() else return false
  pacing.has_expired(@ledger.deliveries[key].since, before, endpoint.pace, @policy, now)
}

spec fn fate_of(saved: Ledger, key: Key) -> Fate? {
  account = (try saved.events.get(key.event)).event.account
  saved.left_posts.get(Owner { account, id: key.subscription })
}

spec fn is_at_present_address(saved: Ledger, key: Key) -> Bool {
  saved.events.get(key.event) is some(accepted)
    and saved.subscriptions.find(accepted.event.account, key.subscription) is some(found)
    and is_pending_at(saved.deliveries, key, found.url)
}

fn Dispatcher.finish(edit self, url: Str, reply: Reply, now: Moment) {
  claim every key: Key {
    is_delivered(@ledger, key)
      == (is_delivered(old @ledger, key)
        or (reply is :status(200..=299, _) and (old @ledger.endpoints[url]).in_flight?.key == key))
  }

  // If its subscription has left, only a 2xx ends it here. Otherwise it follows, or is abandoned.
  claim if reply is not :status(200..=299, _)
      and (old @ledger.endpoints[url]).in_flight?.key is some(key)
      and fate_of(old @ledger, key) is some(:abandon) {
    @ledger.deliveries.get(key)?.status is some(:abandoned(:unsubscribed))
  }

  claim if reply is not :status(200..=299, _)
      and (old @ledger.endpoints[url]).in_flight?.key is some(key)
      and fate_of(old @ledger, key) is some(:move) {
    is_at_present_address(@ledger, key)
  }

  claim @ledger.endpoints.get(url)?.pace
    == (old @ledger.endpoints[url].pace).after(reply, old @policy, now)
  claim every other: Text {
    other == url or not (old @ledger).is_paused(other) or @ledger.is_paused(other)
  }

  claim keeps_holds(old @ledger, @ledger) and @ledger.keep == old @ledger.keep

  endpoint = @ledger.endpoints[url]
  post = endpoint.in_flight else panic("a reply follows a post")
  owner = @ledger.owner_of(post.key)
  fate: Fate? = @ledger.left_posts.get(owner)
  usual = pacing.status_after(reply, @ledger.deliveries[post.key].failures, @policy)
  status: Status = match fate {
    some(:move) if usual is not :delivered => :pending
    some(:abandon) if usual is not :delivered => :abandoned(:unsubscribed)
    else => usual
  }

  pace = endpoint.pace.after(reply, @policy, now)
  @change(:finished(url, Outcome { reply, status, pace }, now))
  prove fate == fate_of(old @ledger, post.key)
  prove status is not :pending or is_pending_at(@ledger.deliveries, post.key, url)
  prove not is_busy(@ledger, url) and @ledger.endpoints.has(url)
  prove @ledger.endpoints[url].pace == pace
  if fate is not none and status is :pending { @move_ahead(post.key, url, now) }
}

// Moves a delivery to its subscription's address, ahead of the others that have gone there.
fn Dispatcher.move_ahead(edit self, key: Key, from: Str, now: Moment) {
  claim every other: Key {
    @ledger.deliveries.get(other)?.status == (old @ledger.deliveries).get(other)?.status
  }

  claim every url: Text {
    ledger.keeps_post_and_pace(old @ledger.endpoints, @ledger.endpoints, url)
  }

  claim if is_pending_at(old @ledger.deliveries, key, from) and not is_busy(old @ledger, from) {
    is_at_present_address(@ledger, key)
  }

  claim keeps_holds(old @ledger, @ledger) and @ledger.keep == old @ledger.keep

  owner = @ledger.owner_of(key)
  to = @address_of(owner) else panic("an unsubscribe would have changed the post's fate")
  var ahead_of: Key? = none
  if @ledger.endpoints.get(to) is some(endpoint) {
    for other in endpoint.backlog {
      if other != key and belongs_to(other, owner, @ledger.events) {
        ahead_of = other
        break
      }
    }
  }

  @change(:moved(Move { batch: :only(Set.of([key])), from, to, ahead_of }, now))
}
