// One endpoint's backlog. Every post begins at `start`, so this is where the order is kept.
part old_folders/unrecorded

import bytes { Bytes }
import ./ledger { Accepted, Delivery }
import ./merging
import ./pacing { Pace }

// Names a delivery, which is an event and one subscription that matched it.
pub data Key is Bytes { event: Text, subscription: Text }

// A post that has been started, and whose reply hasn't been recorded.
pub data Post is Bytes { key: Key, started_at: Moment }

// Whether the first delivery has been posted since it joined the backlog, leaving aside a post
// that's in flight. A snapshot from before recovers doesn't say (see old_folders/README.md).
type Front = untried | tried | unrecorded

pub type Endpoint {
  pub readonly backlog: Deque<Key> = Deque(),
  pub readonly in_flight: Post? = none,
  pub readonly pace: Pace,
  front: Front = :unrecorded,
  pub number: Size = 0,  // as in `ledger.Accepted`
}
  // What's being posted is always the oldest delivery that hasn't succeeded or been given up.
  claim if @in_flight is some(post) { @backlog.first() == post.key }

pub Endpoint is Bytes

pub fn Endpoint.new(now: Moment, number: Size) -> Endpoint {
  Endpoint { pace: Pace { decided_at: now, next_at: now }, front: :untried, number }
}

pub fn Endpoint.add(edit self, take key: Key) {
  claim @backlog.into_list() == (old @backlog).into_list() + [old key]
  claim @in_flight == old @in_flight and @pace == old @pace

  if @backlog.is_empty() { @front = :untried }
  @backlog.push_back(key)
}

pub fn Endpoint.is_posting(self, key: Key) -> Bool { @in_flight is some(post) and post.key == key }

// Returns whether the first delivery is being posted, or has been since it last joined the backlog.
pub fn Endpoint.is_first_tried(self, deliveries: Map<Key, Delivery>) -> Bool {
  first = @backlog.first() else return false
  @in_flight is not none or match @front {
    :untried => false
    :tried => true
    :unrecorded => seems_tried(deliveries[first], @pace)
  }
}

// Takes out the deliveries that are picked, except one that's being posted, and returns them in
// their order.
pub fn Endpoint.take_out(edit self, is_picked: fn(Key) -> Bool) -> List<Key> {
  claim result
    == (old @backlog).into_list().filter(key => not (old self).is_posting(key) and is_picked(key))
  claim @backlog.into_list()
    == (old @backlog).into_list().filter(key => (old self).is_posting(key) or not is_picked(key))
  claim result.size + @backlog.size == old @backlog.size
  claim every key: Key {
    result.count_of(key) + @backlog.into_list().count_of(key)
      == (old @backlog).into_list().count_of(key)
  }

  claim @in_flight == old @in_flight and @pace == old @pace

  posted = @in_flight?.key
  taken = @backlog.filter(key => posted != key and is_picked(key)).into_list()
  prove taken.size + @backlog.into_list().count(key => posted == key or not is_picked(key))
    == @backlog.size
  if taken.first() == @backlog.first() { @front = :untried }
  if not taken.is_empty() { @backlog.retain(key => posted == key or not is_picked(key)) }
  taken
}

pub spec fn with_inserted(backlog: [Key], keys: [Key], ahead_of: Key?) -> [Key] {
  if ahead_of is some(next) and backlog.find(next) is some(place) {
    backlog[..place] + keys + backlog[place..]
  } else {
    backlog + keys
  }
}

// Puts these deliveries ahead of that one, or else at the end.
pub fn Endpoint.insert_all(edit self, take keys: List<Key>, ahead_of: Key?) {
  require not (ahead_of is some(key) and @is_posting(key))
  claim @backlog.into_list() == with_inserted((old @backlog).into_list(), old keys, ahead_of)
  claim @backlog.size == old @backlog.size + old keys.size
  claim every key: Key {
    @backlog.into_list().count_of(key)
      == (old @backlog).into_list().count_of(key) + (old keys).count_of(key)
  }

  claim @in_flight == old @in_flight and @pace == old @pace

  if @backlog.is_empty() or @backlog.first() == ahead_of { @front = :untried }
  next = ahead_of else {
    for key in take keys { @backlog.push_back(key) }
    return
  }

  var joined = replace(edit @backlog, Deque()).into_list()
  place = joined.find(next) else joined.size
  joined.replace_range(place, place, keys)
  @backlog = Deque.of(joined)
}

// Puts these deliveries among the others, by when their events were accepted.
pub fn Endpoint.merge(edit self, lost: [Key], keeps_first: Bool, events: Map<Text, Accepted>) {
  require keeps_first or @in_flight is none
  claim @backlog.into_list()
    == merging.merged_behind((old @backlog).into_list(), keeps_first, lost, events)
  claim @backlog.size == old @backlog.size + lost.size
  claim every key: Key {
    @backlog.into_list().count_of(key)
      == (old @backlog).into_list().count_of(key) + lost.count_of(key)
  }

  claim @in_flight == old @in_flight and @pace == old @pace

  var waiting = replace(edit @backlog, Deque())
  first = if keeps_first { waiting.pop_front() } else { none }
  @backlog = Deque.of(merging.merge(waiting.into_list(), lost, events))
  if first is some(key) { @backlog.push_front(key) }
  if not keeps_first { @front = :untried }
}

// Returns when the next post may start, or none if there's nothing to post or one is in flight.
pub fn Endpoint.due_at(self) -> Moment? {
  if @in_flight is none and not @backlog.is_empty() { @pace.next_at } else { none }
}

// Returns whether it's healthy and is owed nothing, so that after its wait a new Endpoint would do.
pub fn Endpoint.is_idle(self) -> Bool { @backlog.is_empty() and not @pace.is_failing() }

// Starts a post if one is due, and returns whether it did.
pub fn Endpoint.start(edit self, now: Moment) -> Bool {
  // There's one post at a time, and none before the wait is over.
  claim result == old (@in_flight is none and @backlog.size > 0 and @pace.next_at <= now)
  claim if result { @in_flight is not none } else { @in_flight == old @in_flight }
  claim @backlog == old @backlog and @pace == old @pace

  due = @due_at() else return false
  if now < due { return false }
  @in_flight = Post { key: @backlog[0], started_at: now }
  true
}

// Ends the post that's in flight. Its delivery stays first, until `remove_first`.
pub fn Endpoint.finish(edit self, pace: Pace) {
  claim @backlog == old @backlog and @in_flight is none and @pace == pace

  @in_flight = none
  @pace = pace
  @front = :tried
}

// Starts the same wait again from now.
pub fn Endpoint.restart_wait(edit self, now: Moment) {
  claim @backlog == old @backlog
    and @in_flight == old @in_flight
    and @pace.is_paused == old @pace.is_paused

  @pace = Pace { ..@pace, decided_at: now, next_at: now + (@pace.next_at - @pace.decided_at) }
}

pub fn Endpoint.end_hold(edit self, held_at: Moment, now: Moment) {
  @pace = @pace.after_hold(held_at, now)
}

// Makes way for the next delivery, once the first has succeeded or been given up.
pub fn Endpoint.remove_first(edit self) {
  require @in_flight is none and @backlog.size > 0
  claim @backlog.into_list() == (old @backlog).into_list()[1..]
  claim @in_flight is none and @pace == old @pace

  @backlog.pop_front()
  @front = :untried
}

// Takes out a delivery that's waiting, wherever it is in the backlog.
pub fn Endpoint.skip(edit self, key: Key, deliveries: Map<Key, Delivery>, now: Moment) {
  require not @is_posting(key)
  proved require @backlog.into_list().count_of(key) == 1
  claim @backlog.into_list() == (old @backlog).into_list().filter(other => other != key)
  claim @backlog.size == old @backlog.size - 1
  claim every other: Key {
    @backlog.into_list().count_of(other)
      == (old @backlog).into_list().count_of(other) - Int(other == key)
  }

  claim @in_flight == old @in_flight and pacing.is_only_cut_short(old @pace, @pace)
  claim (old @backlog).first() == key or @pace == old @pace

  place = @place_of(key) else panic("a pending delivery is in its endpoint's backlog")
  proof one_is_filtered_out(@backlog.into_list(), key, place)
  if place == 0 and @is_first_tried(deliveries) {
    last = deliveries[key].attempts.last() else panic("a delivery that was tried has an attempt")
    @pace = @pace.after_skip(last.reply, now)
  }

  if place == 0 { @remove_first() } else { @backlog.remove(place) }
}

fn Endpoint.place_of(self, key: Key) -> Int? {
  claim if result is some(place) { @backlog.get(place) == key }

  for place in 0..@backlog.size {
    if @backlog[place] == key { return place }
  }

  none
}

proof fn one_is_filtered_out(keys: [Key], key: Key, place: Int) {
  require 0 <= place < keys.size, keys[place] == key, keys.count_of(key) == 1
  claim keys.filter(other => other != key) == keys[..place] + keys[place + 1..]
}
