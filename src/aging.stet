// What's waiting to be forgotten, oldest first. Nothing that's pending is here, so the work of a
// cut doesn't depend on the backlogs.
import bytes { Bytes }
import ./endpoints { Endpoint, Key }

pub type Item = delivery(Key) | event(id: Text) | endpoint(url: Text) | receipt(id: Text)

data Entry { item: Item, since: Moment }

fn is_older(entry: Entry, other: Entry) -> Bool { entry.since < other.since }

// An item stays here if it comes back into use, so whoever takes it has to check that it's still
// old.
pub type Aging {
  entries: Heap<Entry> = Heap(),
  endpoints: Map<Text, Moment> = Map(),  // the time of each one's entry
}

pub Aging is Bytes

pub Aging is Equal {
  fn equals(self, other: Aging) -> Bool {
    @entries.unordered() == other.entries.unordered() and @endpoints == other.endpoints
  }
}

pub fn Aging.new() -> Aging { Aging {} }

pub fn Aging.add(edit self, take item: Item, since: Moment) {
  @entries.push(Entry { item, since }, is_older)
}

// Adds the endpoint if it's idle. It may be after every post, so an earlier entry will do.
pub fn Aging.add_if_idle(edit self, url: Str, endpoint: Endpoint) {
  since = endpoint.pace.next_at
  if not endpoint.is_idle() or (@endpoints.get(url) is some(earlier) and earlier <= since) {
    return
  }

  @endpoints[url] = since
  @add(:endpoint(url), since)
}

pub fn Aging.has_older(self, before: Moment) -> Bool {
  @entries.peek() is some(oldest) and oldest.since < before
}

pub fn Aging.take_older(edit self, before: Moment) -> Item? {
  if not @has_older(before) { return none }
  oldest = try @entries.pop(is_older)
  if oldest.item is :endpoint(url) { @endpoints.swap_remove(url) }
  oldest.item
}
