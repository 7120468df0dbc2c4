// Answers a request once for its `request_id`, and passes it to the part that carries it out.
part of dispatcher

// A hold lasts until its release or an unsubscribe, even if its address changes.
pub spec fn ends_only_its_hold(request: Request, before: Ledger, after: Ledger) -> Bool {
  every owner: Owner {
    if is_on_hold(before, owner) {
      is_on_hold(after, owner)
        or (request is :release(released) and released == owner)
        or (request is :unsubscribe(account, id) and account == owner.account and id == owner.id)
    }
  }
}

// Carries out the request, unless its id has been used within the last `keep`.
pub fn Dispatcher.answer(edit self, marked: Marked, now: Moment) -> Answer {
  // While an id is remembered, nothing that has it changes anything, and only the same request gets
  // the first answer. Any other request is carried out, and is remembered if it has an id.
  claim if marked.id is some(id)
      and (old @ledger.receipts).get(id) is some(first)
      and now - first.at <= old @ledger.keep {
    identical(self, old self)
      and if marked.request == first.request {
        result == first.answer
      } else {
        result is :refused(_)
      }
  } else {
    Dispatcher.handle.calls.size == 1
      and last Dispatcher.handle returned given
      and given == result
      and if marked.id is some(id) {
        @ledger.receipts.get(id) == Receipt { request: marked.request, answer: result, at: now }
      }
  }

  claim before Dispatcher.handle(_, request, _) { request == marked.request }
  claim ends_only_its_hold(marked.request, old @ledger, @ledger)

  id = marked.id else return @handle(marked.request, now)
  if @ledger.receipts.get(id) is some(first) and first.at >= now - @ledger.keep {
    if first.request == marked.request { return first.answer }
    return protocol.refusal("another request has that id")
  }

  answer = @handle(marked.request, now)
  @change(:answered(id, Receipt { request: marked.request, answer, at: now }))
  answer
}

pub fn Dispatcher.handle(edit self, request: Request, now: Moment) -> Answer {
  claim if request is :hold(owner) and result is :done { is_on_hold(@ledger, owner) }
  claim ends_only_its_hold(request, old @ledger, @ledger)

  match request {
    :subscribe(subscription) => return @subscribe(subscription, now)
    :unsubscribe(account, id) => @unsubscribe(Owner { account, id }, now)
    :publish(event) => return @publish(event, now)
    :resend(key) => return @resend(key, now)
    :skip(key) => return @skip(key, now)
    :hold(owner) => return @hold(owner, now)
    :release(owner) => return @release(owner, now)
    :recover(owner, since) => return @recover(owner, since, now)
    :drain => @drain()
    :unreadable(reason) => return protocol.refusal(reason)
  }

  :done
}
