// Which endpoints are held, and by which of their subscriptions.
import bytes { Bytes }
import ./subscriptions { Owner }

// `since` is when the endpoint came to be held, even if that subscription has been released.
data Hold is Bytes { since: Moment, owners: Set<Owner> = Set() }

pub type Holds { by_url: Map<Text, Hold> = Map() }
  claim every _, hold in @by_url { hold.owners.size > 0 }

pub Holds is Bytes

pub fn Holds.new() -> Holds { Holds {} }

pub fn Holds.has(self, url: Str, owner: Owner) -> Bool {
  @by_url.get(url) is some(hold) and hold.owners.has(owner)
}

pub fn Holds.is_held(self, url: Str) -> Bool {
  claim result == any owner: Owner { @has(url, owner) }

  prove if @by_url.get(url) is some(hold) { @has(url, hold.owners.keys()[0]) }
  @by_url.has(url)
}

pub fn Holds.since(self, url: Str) -> Moment? { @by_url.get(url)?.since }

pub fn Holds.urls(self) -> List<Text> { @by_url.keys() }

pub fn Holds.add(edit self, url: Str, owner: Owner, now: Moment) {
  claim every address: Text, other: Owner {
    @has(address, other) == ((old self).has(address, other) or (address == url and other == owner))
  }

  @by_url.get_or_insert(url, Hold { since: now }).owners.add(owner)
}

pub fn Holds.remove(edit self, url: Str, owner: Owner) {
  claim every address: Text, other: Owner {
    @has(address, other) == ((old self).has(address, other) and (address != url or other != owner))
  }

  edit hold = @by_url.get(url) else return
  hold.owners.swap_remove(owner)
  if hold.owners.is_empty() { @by_url.swap_remove(url) }
}

// The date has been set back, and a hold can't have begun in the future.
pub fn Holds.set_back(edit self, url: Str, now: Moment) {
  claim every address: Text, owner: Owner { @has(address, owner) == (old self).has(address, owner) }

  edit hold = @by_url.get(url) else return
  hold.since = min(hold.since, now)
}
