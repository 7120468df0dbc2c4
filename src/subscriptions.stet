// Who has asked to hear about which events.
import bytes { Bytes }
import ./addresses { Addresses }

pub type Name = Text where it.size > 0, "can't be empty"

// A pattern is a kind of event, such as "invoice.paid", or the start of one and then a star.
pub type Pattern = Name where it.bytes.find_or_end('*') >= it.size - 1, "can only have a * last"
pub type Patterns = List<Pattern> where it.size > 0, "can't be empty"

// `payload` is JSON, which is passed on as it was written.
pub data Event is Bytes { id: Name, account: Name, kind: Name, payload: Text }

// An id only has to be unique within its account.
pub data Subscription is Bytes { account: Name, id: Name, url: Text, kinds: Patterns }

// Names the subscription that a delivery belongs to.
pub data Owner is Bytes { account: Text, id: Text }

pub fn Subscription.owner(self) -> Owner { Owner { account: @account, id: @id } }

pub type Subscriptions { by_account: Map<Text, Map<Text, Subscription>> = Map() }
  claim every account, listed in @by_account {
    every id, subscription in listed { subscription.account == account and subscription.id == id }
  }

pub Subscriptions is Bytes

pub fn Subscriptions.new() -> Subscriptions { Subscriptions {} }

fn fits(pattern: Str, kind: Str) -> Bool {
  if pattern.strip_suffix("*") is some(start) { kind.starts_with(start) } else { kind == pattern }
}

pub fn Subscription.wants(self, event: Event) -> Bool {
  @account == event.account and @kinds.any(pattern => fits(pattern, event.kind))
}

pub fn Subscriptions.find(self, account: Str, id: Str) -> read Subscription? {
  (try @by_account.get(account)).get(id)
}

pub fn Subscriptions.addresses(self) -> Addresses {
  claim is_index_of(result, self)

  var index = Addresses.new()
  for account, listed in @by_account {
    invariant every url: Text, owner: Owner {
      index.has(url, owner)
        == (not _rest.has(owner.account) and @find(owner.account, owner.id)?.url == url)
    }

    spec earlier = index
    for id, subscription in listed {
      invariant every url: Text, owner: Owner {
        index.has(url, owner)
          == (earlier.has(url, owner)
            or (owner.account == account
              and not _rest.has(owner.id)
              and listed.get(owner.id)?.url == url))
      }

      index.add(subscription.url, Owner { account, id })
    }
  }

  index
}

pub spec fn is_index_of(index: Addresses, all: Subscriptions) -> Bool {
  every url: Text, owner: Owner {
    index.has(url, owner) == (all.find(owner.account, owner.id)?.url == url)
  }
}

// Replaces any subscription that has the same account and id.
pub fn Subscriptions.put(edit self, take subscription: Subscription) {
  claim every account: Text, id: Text {
    if account == old subscription.account and id == old subscription.id {
      @find(account, id) == old subscription
    } else {
      @find(account, id) == (old self).find(account, id)
    }
  }

  edit listed = @by_account.get_or_insert(subscription.account, Map())
  listed[copy subscription.id] = subscription
}

pub fn Subscriptions.remove(edit self, account: Str, id: Str) {
  claim @find(account, id) is none
  claim every owner: Text, other: Text {
    (owner == account and other == id) or @find(owner, other) == (old self).find(owner, other)
  }

  edit listed = @by_account.get(account) else return
  listed.swap_remove(id)
  if listed.is_empty() { @by_account.swap_remove(account) }
}

// Returns the address of each subscription that wants the event, by the subscription's id.
pub fn Subscriptions.targets(self, event: Event) -> Map<Text, Text> {
  claim every id: Text {
    result.has(id) == (@find(event.account, id) is some(found) and found.wants(event))
  }

  // An event only goes to an address that its own account gave.
  claim every id, url in result {
    @find(event.account, id) is some(found) and found.account == event.account and found.url == url
  }

  var targets = Map<Text, Text>()
  listed = @by_account.get(event.account) else return targets
  for id, subscription in listed {
    if subscription.wants(event) { targets[id] = subscription.url }
  }

  targets
}
