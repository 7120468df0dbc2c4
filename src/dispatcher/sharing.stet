// Keeps an address to one account, for a subscribe or a hold.
part of dispatcher

const address_in_use = "another account uses that address"

// A pending delivery is at its subscription's address unless it's being posted, so there's no need
// to search the backlog.
fn Dispatcher.is_used_by_another(self, url: Str, account: Str) -> Bool {
  @addresses.has_other_account(url, account)
    or (@poster_at(url) is some(owner) and owner.account != account)
}

spec fn is_subscribed_by_another(saved: Ledger, wanted: Subscription) -> Bool {
  any owner: Owner {
    owner.account != wanted.account
      and saved.subscriptions.find(owner.account, owner.id)?.url == wanted.url
  }
}

spec fn is_posted_to_for_another(saved: Ledger, wanted: Subscription) -> Bool {
  saved.endpoints.get(wanted.url)?.in_flight is some(post)
    and saved.events.get(post.key.event)?.event.account != wanted.account
}
