// Which accounts subscribe each address. It's an index of the subscriptions, and isn't saved.
import ./subscriptions { Owner }

// `by_url` has the ids of the subscriptions at each address, by account.
pub type Addresses { by_url: Map<Text, Map<Text, Set<Text>>> = Map() }
  claim every _, accounts in @by_url {
    every _, ids in accounts { ids.size > 0 }
  }

pub fn Addresses.new() -> Addresses { Addresses {} }

pub spec fn Addresses.has(self, url: Str, owner: Owner) -> Bool {
  @by_url.get(url)?.get(owner.account) is some(ids) and ids.has(owner.id)
}

pub fn Addresses.add(edit self, url: Str, owner: Owner) {
  claim every address: Text, other: Owner {
    @has(address, other) == ((old self).has(address, other) or (address == url and other == owner))
  }

  @by_url.get_or_insert(url, Map()).get_or_insert(owner.account, Set()).add(owner.id)
}

pub fn Addresses.remove(edit self, url: Str, owner: Owner) {
  claim every address: Text, other: Owner {
    @has(address, other) == ((old self).has(address, other) and (address != url or other != owner))
  }

  edit accounts = @by_url[url]
  accounts[owner.account].swap_remove(owner.id)
  if accounts[owner.account].is_empty() { accounts.swap_remove(owner.account) }
  if accounts.is_empty() { @by_url.swap_remove(url) }
}

pub fn Addresses.has_other_account(self, url: Str, account: Str) -> Bool {
  claim result == any owner: Owner { owner.account != account and @has(url, owner) }

  accounts = @by_url.get(url) else return false
  for other, ids in accounts {
    if other == account { continue }
    prove @has(url, Owner { account: other, id: ids.keys()[0] })
    return true
  }

  false
}
