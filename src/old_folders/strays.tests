import bytes
import json
import ../dispatcher { Dispatcher }
import ../ledger { Counts, Outcome }
import ../pacing { Pace }
import ../samples { event, policy, start, status }
import ../subscriptions { Subscription }

type Account = ann | bob
type Slot = first | second
type Address = a | b | c

type Step =
  | subscribe(Account, Slot, Address)
  | unsubscribe(Account, Slot)
  | publish(Account)
  | post(Address)    // It's still in flight when the worker ends.
  | resend(Address)  // Its first delivery is rejected, and resent a second later.
  | pass

// What a program from before moves would have saved, and the order in which it queued deliveries.
type OldFolder { saved: Ledger = Ledger.new(), queued: List<Key> = [], now: Moment = start }

fn OldFolder.address_of(self, key: Key) -> Text? {
  owner = @saved.owner_of(key)
  @saved.subscriptions.find(owner.account, owner.id)?.url
}

fn OldFolder.take_step(edit self, step: Step) {
  match step {
    :subscribe(account, slot, url) => @saved.apply(:subscribed(Subscription {
      account: account.name,
      id: slot.name,
      url: url.name,
      kinds: ["*"],
    }))
    :unsubscribe(account, slot) => @saved.apply(:unsubscribed(account.name, slot.name))
    :publish(account) => {
      made = event("e{@saved.events.size}", account.name)
      targets = @saved.subscriptions.targets(made)
      @saved.apply(:accepted(made, targets, @now))
      for subscription, _ in targets { @queued.push(Key { event: made.id, subscription }) }
    }
    :post(url) => if @saved.endpoints.get(url.name)?.due_at() is not none {
      @saved.apply(:started(url.name, @now))
    }
    :resend(url) => @resend(url.name)
    :pass => @now += 1s
  }
}

fn OldFolder.resend(edit self, url: Str) {
  key = @saved.endpoints.get(url)?.in_flight?.key else return
  to = @address_of(key) else return
  rejected = Outcome {
    reply: status(400),
    status: :abandoned(:rejected),
    pace: Pace { next_at: @now },
  }

  @saved.apply(:finished(url, rejected, @now))
  @saved.apply(:resent(key, to, @now + 1s))
  @now += 2s
  @queued.retain(other => other != key)
  @queued.push(key)
}

// Opens the folder, and lets every post succeed. Returns each one's delivery and address.
fn OldFolder.deliver(self) -> (List<(Key, Text)>, Counts) {
  var replayed = bytes.try_decode<Ledger>(bytes.encode(@saved)) else panic("it can be read")
  var dispatcher = Dispatcher.new(replayed, policy, 9, samples.keep, @now)
  var posts = List<(Key, Text)>()
  later = @now + policy.timeout
  while not dispatcher.is_finished() {
    calls = dispatcher.start_due(later)
    expect not calls.is_empty()
    for call in calls {
      body = json.parse(call.body)
      key = Key { event: body.at("id").text(), subscription: body.at("subscription").text() }
      posts.push((key, call.url))
      dispatcher.record_reply(call.url, status(200), later)
    }
  }

  for change in dispatcher.take_unsaved() { replayed.apply(change) }
  expect replayed == dispatcher.ledger
  for _, delivery in replayed.deliveries {
    expect delivery.status is :delivered | :abandoned(:unsubscribed)
  }

  (posts, replayed.counts())
}

fn old_folder(steps: [Step]) -> OldFolder {
  var folder = OldFolder {}
  for (account, slot) in [(Account.ann, Slot.first), (:ann, :second), (:bob, :first)] {
    folder.take_step(:subscribe(account, slot, :a))
  }

  for step in steps { folder.take_step(step) }
  folder
}

test "an old folder's deliveries go in order to their subscriptions' present addresses" (
  steps: List<Step>,
) {
  folder = old_folder([Step.publish(:ann), :publish(:bob)] + steps)
  (posts, counts) = folder.deliver()
  wanted = folder.queued.filter(key => folder.address_of(key) is not none)
  expect counts == Counts { delivered: wanted.size, abandoned: folder.queued.size - wanted.size }
  for (key, url) in posts { expect folder.address_of(key) == url }

  for owner, keys in wanted.group_by(key => folder.saved.owner_of(key)) {
    url = folder.address_of(keys[0]) else panic("it's wanted")
    tried = folder.saved.endpoints.get(url)?.in_flight?.key
    expect posts.map(((key, _)) => key).filter(key => folder.saved.owner_of(key) == owner)
      == keys.sorted_by(key => tried != key)
  }
}

test "strays are merged by age, but stay behind an event that the endpoint has been tried with" {
  var steps = List<Step>()
  for url in [Address.a, :b, :c, :a, :b] {
    steps += [:subscribe(:bob, :first, url), :publish(:bob)]
  }

  (last, order) = each((Step.pass, "e0 e1 e2 e3 e4"), (:post(:b), "e1 e0 e2 e3 e4"))
  (posts, _) = old_folder(steps + [last]).deliver()
  expect posts.all(((_, url)) => url == "b")
    and posts.map(((key, _)) => key.event).join(" ") == order
}
