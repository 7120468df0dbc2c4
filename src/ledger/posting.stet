// An endpoint's posts and waits, and the end of the delivery that's first in its backlog.
part of ledger

fn Ledger.start(edit self, url: Str, now: Moment) {
  first = @endpoints.get(url)?.backlog.first() else fail Impossible {}
  if @holds.is_held(url) or @waits_for_left_post(first) { fail Impossible {} }
  if not @endpoints[url].start(now) { fail Impossible {} }
}

fn Ledger.finish(edit self, url: Str, outcome: Outcome, now: Moment) {
  claim fails == ((old @endpoints).get(url)?.in_flight is none)

  // The delivery that was posted gets the outcome, and only makes way if that ends it.
  claim if succeeds and (old @endpoints[url]).in_flight is some(posted) {
    @deliveries[posted.key].status == outcome.status
      and (outcome.status is not :pending or @endpoints[url].backlog.first() == posted.key)
  }

  edit endpoint = @endpoints.get(url) else fail Impossible {}
  post = endpoint.in_flight else fail Impossible {}
  edit delivery = @deliveries.get(post.key) else fail Impossible {}
  if delivery.status is not :pending { fail Impossible {} }

  delivery.attempts.push(Attempt { at: post.started_at, reply: outcome.reply })
  if pacing.meaning(outcome.reply) is :failure { delivery.failures += 1 }
  endpoint.finish(outcome.pace)
  if outcome.status is not :pending {
    (delivery.status, delivery.since) = (outcome.status, now)
    endpoint.remove_first()
    @aging.add(:delivery(post.key), now)
    @aging.add_if_idle(url, endpoint)
  }

  if @waits_for_left_post(post.key) { @left_posts.swap_remove(@owner_of(post.key)) }
}

// Gives up the first delivery in the endpoint's backlog.
fn Ledger.expire(edit self, url: Str, now: Moment) {
  claim succeeds
    == ((old @endpoints).get(url) is some(found)
      and found.backlog.size > 0
      and found.in_flight is none)
  claim if succeeds {
    @deliveries[(old @endpoints[url]).backlog[0]].status == :abandoned(:expired)
  }

  claim every address: Text { keeps_post_and_pace(old @endpoints, @endpoints, address) }

  edit endpoint = @endpoints.get(url) else fail Impossible {}
  key = endpoint.backlog.first() else fail Impossible {}
  edit delivery = @deliveries.get(key) else fail Impossible {}
  if delivery.status is not :pending or endpoint.in_flight is not none { fail Impossible {} }

  (delivery.status, delivery.since) = (:abandoned(:expired), now)
  endpoint.remove_first()
  @aging.add(:delivery(key), now)
  @aging.add_if_idle(url, endpoint)
}

fn Ledger.restart_wait(edit self, url: Str, now: Moment) {
  edit endpoint = @endpoints.get(url) else fail Impossible {}
  endpoint.restart_wait(now)
  @aging.add_if_idle(url, endpoint)
  @holds.set_back(url, now)
}

fn Ledger.release(edit self, owner: Owner, url: Str, now: Moment) {
  held_at = @holds.since(url) else fail Impossible {}
  @holds.remove(url, owner)
  if not @holds.is_held(url) and edit @endpoints.get(url) is some(endpoint) {
    endpoint.end_hold(held_at, now)
  }
}
