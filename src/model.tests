// Checks the dispatcher against a model of README.md and NOTES.md. The model shares no logic with
// it, and says what each answer, each post and each delivery's status has to be.
import bytes
import json
import random
import ./dispatcher { Call, Dispatcher }
import ./endpoints { Key }
import ./ledger { Counts, Ledger }
import ./pacing { Count, Policy, Reply, Status }
import ./protocol { Answer, Matched }
import ./samples { start }
import ./subscriptions { Event, Name, Owner, Pattern, Subscription }

type Account = ann | bob
type Slot = first | second | third  // a subscription's id
type Address = a | b | c | d | e

table Kind | text: Name {
  paid     | "invoice.paid"
  added    | "user.added"
}

table Interest | pattern: Pattern | wants_paid: Bool | wants_added: Bool {
  everything   | "*"              | true             | true
  invoices     | "invoice.*"      | true             | false
  users        | "user.added"     | false            | true
}

table Code | status: u16 | retry_after: Duration {
  ok       | 200         | 0s
  bad      | 400         | 0s
  gone     | 410         | 0s
  busy     | 429         | 0s
  away     | 503         | 90s
  broken   | 500         | 0s
  repairs  | 500         | 2s
  silent   | 0           | 0s
}

table Pause | length: Duration {
  second    | 1s
  minute    | 1m
  hours     | 2h
}

table Room | places: Count {
  ample    | 9
  four     | 4
  two      | 2
  one      | 1
}

// A `u8` picks one of the posts in flight, or one of the latest events.
type Step =
  | subscribe(Account, Slot, Address, Interest)
  | unsubscribe(Account, Slot)
  | come_back(u8, by_way_of: Address?)  // A post's subscription moves or is removed, and returns.
  | publish(Account, Kind)
  | repeat(u8, is_altered: Bool)
  | resend(u8, Slot)
  | skip(u8, Slot)
  | skip_first(Address)
  | hold(Account, Slot)
  | release(Account, Slot)
  | recover(Account, Slot, ago: Pause?)
  | reply(u8, Code)
  | outage(Address, Code)  // It gives that reply for five minutes.
  | pass(Pause)
  | drain
  | restart(Room, from_snapshot: Bool)

const policy = Policy { ..samples.policy, pause_after: 2, max_failures: 3, give_up_after: 3m }

data Sent { event: Event, account: Account, kind: Kind, at: Moment, is_remembered: Bool = true }

data Record {
  url: Text,
  status: Status = :pending,
  since: Moment,
  number: Int,  // counts up as deliveries are queued
  failures: Int = 0,
  is_tried: Bool = false,         // since it last joined a backlog
  has_just_failed: Bool = false,  // in its latest post
}

// What has become of a post's subscription since the post began.
type Meanwhile = nothing | moved | unsubscribed

data Customer {
  owed: List<Key> = [],
  is_in_status: Bool = false,
  joined: Int = 0,  // counts up as endpoints come into the status
  is_busy: Bool = false,
  meanwhile: Meanwhile = :nothing,
  is_paused: Bool = false,
  failures: Int = 0,
  gap: Duration = 0s,
  failing_for: Duration = 0s,
  ready_at: Moment = start,
  slowed_until: Moment = start,  // by the last reply's Retry-After, or the gap
}

type World {
  dispatcher: Dispatcher,
  saved: Ledger = Ledger.new(),
  places: Count,
  now: Moment = start,
  is_draining: Bool = false,
  subscriptions: Map<(Account, Slot), (Address, Interest)> = Map(),
  on_hold: Set<(Account, Slot)> = Set(),
  sent: Map<Text, Sent> = Map(),
  customers: Map<Text, Customer> = Map.of(Address.all, url => (copy url.name, Customer {})),
  records: Map<Key, Record> = Map(),  // of every delivery that there has ever been
  queued: Int = 0,
  joined: Int = 0,
  forgotten: Set<Key> = Set(),
  shared_addresses: Set<Text> = Set.of(["b"]),
  last_cut: Moment = start,
  seen: Set<Text> = Set(),  // the rare cases that this run has reached
}

fn subscription(account: Account, slot: Slot, url: Address, interest: Interest) -> Subscription {
  Subscription { account: account.name, id: slot.name, url: url.name, kinds: [interest.pattern] }
}

// Two of ann's subscriptions share an endpoint. The third shares one with bob, as it may in a
// folder from before moves.
fn World.new(room: Room) -> World {
  var saved = Ledger.new()
  for (account, slot) in [(Account.ann, Slot.third), (:bob, :first)] {
    saved.apply(:subscribed(subscription(account, slot, :b, :everything)))
  }

  places = room.places
  var world = World {
    dispatcher: Dispatcher.new(saved, policy, places, samples.keep, start),
    saved,
    places,
  }

  world.subscriptions[(:ann, :third)] = (:b, :everything)
  world.subscriptions[(:bob, :first)] = (:b, :everything)
  world.subscribe(:ann, :first, :a, :everything)
  world.subscribe(:ann, :second, :a, :everything)
  world.take_step(:publish(:ann, :paid))
  world
}

fn World.use_by_another(self, account: Account, url: Address) -> Text? {
  if @subscriptions.any((owner, made) => owner.0 != account and made.0 == url) { return "taken" }
  if @customers[url.name].owed.any(key => @sent[key.event].account != account) { return "owed" }
  none
}

fn World.subscribe(edit self, account: Account, slot: Slot, url: Address, interest: Interest) {
  answer = @dispatcher.handle(:subscribe(subscription(account, slot, url, interest)), @now)
  if @use_by_another(account, url) is some(how) {
    expect answer == protocol.refusal("another account uses that address")
    @seen.add("an address that's {how}")
    return
  }

  expect answer == :done
  earlier = @subscriptions.put((account, slot), (url, interest))
  if earlier is some((address, _)) and address != url {
    if @on_hold.has((account, slot)) { @seen.add("a hold that follows a new address") }
    for key in @take_owed(account, slot, :moved) { @move(key, url, @customers[url.name].owed.size) }
  }
}

fn World.unsubscribe(edit self, account: Account, slot: Slot) {
  expect @dispatcher.handle(:unsubscribe(account.name, slot.name), @now) == :done
  @subscriptions.swap_remove((account, slot))
  if @on_hold.swap_remove((account, slot)) { @seen.add("a hold that an unsubscribe ends") }
  for key in @take_owed(account, slot, :unsubscribed) { @end(key, :abandoned(:unsubscribed)) }
}

const no_subscription = protocol.refusal("no such subscription")

fn World.hold(edit self, account: Account, slot: Slot) {
  answer = @dispatcher.handle(:hold(Owner { account: account.name, id: slot.name }), @now)
  if not @subscriptions.has((account, slot)) {
    expect answer == no_subscription
  } else if @use_by_another(account, @subscriptions[(account, slot)].0) is not none {
    expect answer == protocol.refusal("another account uses that address")
    @seen.add("a hold at a shared address")
  } else {
    expect answer == :done
    @on_hold.add((account, slot))
  }
}

fn World.release(edit self, account: Account, slot: Slot) {
  answer = @dispatcher.handle(:release(Owner { account: account.name, id: slot.name }), @now)
  expect answer == if @subscriptions.has((account, slot)) { :done } else { no_subscription }
  @on_hold.swap_remove((account, slot))
}

fn World.is_held(self, url: Str) -> Bool {
  @on_hold.any(owner => @subscriptions[owner].0.name == url)
}

fn World.come_back(edit self, pick: u8, by_way_of: Address?) {
  busy = @busy()
  if busy.is_empty() { return }
  (account, slot) = @subscription_of(@customers[busy[Int(pick) % busy.size]].owed[0])
  (url, interest) = @subscriptions.get((account, slot)) else return
  @take_step(match by_way_of {
    some(other) => :subscribe(account, slot, other, interest)
    none => :unsubscribe(account, slot)
  })

  @subscribe(account, slot, url, interest)
}

fn World.subscription_of(self, key: Key) -> (Account, Slot) {
  (@sent[key.event].account, Slot.from_name(key.subscription) else panic("it's a slot"))
}

// Takes the subscription's deliveries out of every backlog, except one that's being posted.
fn World.take_owed(edit self, account: Account, slot: Slot, why: Meanwhile) -> List<Key> {
  var taken = List<Key>()
  for url in @customers.keys() {
    var own = @customers[url].owed.filter(key => @subscription_of(key) == (account, slot))
    edit customer = @customers[url]
    if customer.is_busy and own.first() == customer.owed[0] {
      _ = own.remove(0)
      if customer.meanwhile is not :unsubscribed { customer.meanwhile = why }
    }

    customer.owed.retain(key => not own.has(key))
    taken += own
  }

  taken
}

fn World.join(edit self, key: Key, url: Address, place: Int) {
  edit customer = @customers[url.name]
  if not customer.is_in_status {
    @joined += 1
    (customer.is_in_status, customer.ready_at, customer.joined) = (true, @now, @joined)
  }

  customer.owed.insert(place, key)
}

fn World.move(edit self, key: Key, url: Address, place: Int) {
  @join(key, url, place)
  @records[key] = Record { ..@records[key], url: url.name, failures: 0, is_tried: false }
}

// The post at this address has ended without a 2xx, after its subscription had left.
fn World.catch_up(edit self, url: Str, meanwhile: Meanwhile) {
  key = @customers[url].owed.remove(0)
  owner = @subscription_of(key)
  if meanwhile is :unsubscribed {
    if @subscriptions.has(owner) {
      @seen.add("a post that outlasts an unsubscribe and a subscribe")
    }

    return @end(key, :abandoned(:unsubscribed))
  }

  address = @subscriptions[owner].0
  if address.name == url { @seen.add("a post that outlasts a move there and back") }
  owed = copy @customers[address.name].owed
  @move(key, address, owed.find_where(other => @subscription_of(other) == owner) else owed.size)
}

fn World.address_for(self, sent: Sent, slot: Slot) -> Address? {
  (url, interest) = try @subscriptions.get((sent.account, slot))
  is_wanted = if sent.kind is :paid { interest.wants_paid } else { interest.wants_added }
  if is_wanted { url } else { none }
}

fn World.owe(edit self, key: Key, url: Address) {
  @join(key, url, @customers[url.name].owed.size)
  @records[key] = Record { url: url.name, since: @now, number: @queued }
  @queued += 1
}

fn World.publish(edit self, account: Account, kind: Kind) {
  id = "e{@sent.size}"
  event = Event { id, account: account.name, kind: kind.text, payload: "[{@sent.size}]" }
  sent = Sent { event, account, kind, at: @now }
  @sent[id] = sent
  answer = @dispatcher.handle(:publish(event), @now)

  // No rule says in which order one event's deliveries join a backlog that they share.
  slots = Slot.all.filter(slot => @address_for(sent, slot) is not none).sorted_by(slot => {
    @dispatcher.ledger.deliveries.keys().find(Key { event: id, subscription: slot.name }) else -1
  })

  expect answer == :accepted(Matched { deliveries: slots.size })
  for slot in slots {
    url = @address_for(sent, slot) else panic("it's wanted")
    @owe(Key { event: id, subscription: slot.name }, url)
  }
}

fn World.recent(self, pick: u8) -> Sent {
  @sent["e{@sent.size - 1 - Int(pick) % min(@sent.size, 8)}"]
}

fn World.resend(edit self, sent: Sent, slot: Slot) {
  key = Key { event: sent.event.id, subscription: slot.name }
  answer = @dispatcher.handle(:resend(key), @now)
  if not @records.has(key) or @forgotten.has(key) {
    expect answer is :refused(_)
    if @forgotten.has(key) { @seen.add("a resend of what's forgotten") }
  } else if @records[key].status is :pending {
    expect answer == :duplicate
  } else if @address_for(sent, slot) is some(url) {
    expect answer == :done
    if url.name != @records[key].url { @seen.add("a resend to a new address") }
    @owe(key, url)
  } else {
    expect answer is :refused(_)
    @seen.add("a resend that's no longer wanted")
  }
}

fn World.skip(edit self, key: Key) {
  answer = @dispatcher.handle(:skip(key), @now)
  if not @records.has(key) or @forgotten.has(key) {
    expect answer == protocol.refusal("the history has no such delivery")
    return
  }

  record = copy @records[key]
  edit customer = @customers[record.url]
  if record.status is :abandoned(:skipped) {
    expect answer == :duplicate
  } else if record.status is not :pending {
    expect answer == protocol.refusal("that delivery has ended")
  } else if customer.is_busy and customer.owed[0] == key {
    expect answer == protocol.refusal("that delivery is being posted")
    @seen.add("a skip of a post in flight")
  } else {
    expect answer == :done
    is_retry = customer.owed[0] == key and record.is_tried and record.has_just_failed
    if is_retry and customer.ready_at > @now {
      due = if customer.is_paused { customer.ready_at } else { max(customer.slowed_until, @now) }
      customer.failing_for -= customer.ready_at - due
      customer.ready_at = due
      @seen.add(if due == @now { "a skip that ends a wait" } else { "a skip that leaves a wait" })
    }

    customer.owed.retain(other => other != key)
    @end(key, :abandoned(:skipped))
  }
}

fn World.arrival(self, key: Key) -> Int { @sent.position(key.event) else panic("it was sent") }

fn World.is_in_order(self, keys: [Key]) -> Bool { keys.map(key => @arrival(key)).is_sorted() }

fn World.recover(edit self, account: Account, slot: Slot, since: Moment?) {
  answer = @dispatcher.handle(:recover(Owner { account: account.name, id: slot.name }, since), @now)
  (url, _) = @subscriptions.get((account, slot)) else {
    expect answer == no_subscription
    return
  }

  lost = @sent.keys().map(event => Key { event, subscription: slot.name }).filter(key => {
    record = @records.get(key) else return false
    record.status is :abandoned(_)
      and not @forgotten.has(key)
      and record.since >= (since else start)
      and @sent[key.event].account == account
      and @address_for(@sent[key.event], slot) is not none
  })

  expect answer == :accepted(Matched { deliveries: lost.size })
  if lost.is_empty() { return }

  before = copy @customers[url.name].owed
  kept = if before.first() is some(first) and @records[first].is_tried { 1 } else { 0 }
  for key in lost {
    later = before[kept..].first_where(other => @arrival(other) > @arrival(key))
    owed = copy @customers[url.name].owed
    @join(key, url, owed.find_where(other => later == other) else owed.size)
    @records[key] = Record { url: url.name, since: @now, number: 0 }
    if later is not none { @seen.add("a recover ahead of what waits") }
    if kept == 1 and @arrival(key) < @arrival(before[0]) {
      @seen.add("a recover behind what was tried")
    }
  }

  // Each was queued at the place that it was given.
  for key in @customers[url.name].owed.filter(key => @subscription_of(key) == (account, slot)) {
    @records[key].number = @queued
    @queued += 1
  }

  after = @dispatcher.ledger.endpoints[url.name].backlog.into_list()
  expect after.filter(key => not lost.has(key)) == before
  if @is_in_order(before[kept..]) {
    expect @is_in_order(after[kept..])
  } else {
    @seen.add("a recover into a backlog that's out of order")
  }
}

fn World.end(edit self, key: Key, status: Status) {
  @records[key] = Record { ..@records[key], status, since: @now }
  @seen.add("{status}")
}

fn World.end_first(edit self, url: Str, status: Status) {
  key = @customers[url].owed.remove(0)
  @end(key, status)
}

fn Customer.wait(edit self, at_least: Duration, now: Moment) {
  length = max(max(at_least, @gap), if @is_paused { 1m } else { 0s })
  (@is_busy, @ready_at, @failing_for) = (false, now + length, @failing_for + length)
}

fn World.reply(edit self, url: Str, code: Code) {
  if not @customers[url].is_busy { return }
  reply: Reply = if code is :silent {
    :no_answer("")
  } else {
    :status(code.status, code.retry_after)
  }

  @dispatcher.record_reply(url, reply, @now)

  edit customer = @customers[url]
  had_long_failed = customer.failing_for >= policy.give_up_after
  has_failed = code is :broken | :repairs | :silent
  customer.failures = if has_failed or code is :gone { customer.failures + 1 } else { 0 }
  if code is :busy | :away { customer.gap = min(max(customer.gap * 2, 1s), 1m) }
  if code is :ok {
    customer.gap = max(customer.gap / 2, if customer.is_paused { 1s } else { 0s })
    if customer.gap < 10ms { customer.gap = 0s }
  }

  customer.is_paused =
    code is :gone or customer.failures >= 2 or (customer.is_paused and code is not :ok)
  customer.wait(max(if has_failed { 1s } else { 0s }, code.retry_after), @now)
  customer.slowed_until = @now + max(customer.gap, code.retry_after)
  if code is :ok | :bad and not customer.is_paused { customer.failing_for = 0s }
  is_hopeless = had_long_failed and customer.failing_for > 0s

  meanwhile = replace(edit customer.meanwhile, :nothing)
  edit record = @records[customer.owed[0]]
  if has_failed { record.failures += 1 }
  record.has_just_failed = has_failed
  if code is :ok {
    @end_first(url, :delivered)
  } else if meanwhile is not :nothing {
    @catch_up(url, meanwhile)
  } else {
    if record.failures == 3 { @end_first(url, :abandoned(:too_many_failures)) }
    if code is :bad { @end_first(url, :abandoned(:rejected)) }
    if code is :gone { @end_first(url, :abandoned(:gone)) }
  }

  while is_hopeless
      and not @is_held(url)
      and @customers[url].owed.first() is some(key)
      and @now - @records[key].since >= 3m {
    @end_first(url, :abandoned(:expired))
  }
}

fn World.restart(edit self, room: Room, from_snapshot: Bool) {
  if from_snapshot {
    @saved = bytes.try_decode<Ledger>(bytes.encode(@saved)) else panic("a snapshot can be read")
  }

  (@places, @is_draining) = (room.places, false)
  @dispatcher = Dispatcher.new(@saved, policy, @places, samples.keep, @now)
  @last_cut = @saved.forgotten_before  // A cut that found nothing isn't remembered.

  // No rule says in which order the posts that were in flight end.
  for url in @busy().sorted_by(url => @saved.endpoints.position(url) else -1) {
    @customers[url].wait(policy.timeout, @now)
    meanwhile = replace(edit @customers[url].meanwhile, :nothing)
    if meanwhile is not :nothing {
      @seen.add("a crash during a post whose subscription has {meanwhile}")
      @catch_up(url, meanwhile)
    }
  }
}

fn World.forget(edit self) {
  before = @now - samples.keep
  if @last_cut - 6m <= before <= @last_cut + 6m { return }
  @last_cut = before
  for key, record in @records {
    if record.status is not :pending and record.since < before { @forgotten.add(key) }
  }

  for id, edit sent in @sent {
    is_needed = @records.any((key, _) => key.event == id and not @forgotten.has(key))
    if sent.at < before and not is_needed { sent.is_remembered = false }
  }

  for _, edit customer in @customers {
    is_healthy = not customer.is_paused and customer.failures == 0
    if is_healthy and customer.owed.is_empty() and customer.ready_at < before {
      customer = Customer {}
    }
  }
}

// A wait counts as failing from its start, except for what turns out to be spent on hold.
fn World.pass(edit self, length: Duration) {
  for url in @customers.keys().filter(url => @is_held(url)) {
    edit customer = @customers[url]
    if customer.failing_for > 0s and customer.ready_at > @now {
      customer.failing_for -= min(length, customer.ready_at - @now)
      @seen.add("a wait on hold")
    }
  }

  @now += length
}

fn World.busy(self) -> List<Text> { @customers.keys().filter(url => @customers[url].is_busy) }
fn World.pending(self) -> Size { @records.count((_, record) => record.status is :pending) }

fn World.take_step(edit self, step: Step) {
  match step {
    :subscribe(account, slot, url, interest) => @subscribe(account, slot, url, interest)
    :unsubscribe(account, slot) => @unsubscribe(account, slot)
    :come_back(pick, by_way_of) => @come_back(pick, by_way_of)
    :publish(account, kind) => @publish(account, kind)
    :repeat(pick, is_altered) => if @recent(pick) is Sent { event, is_remembered: true, .. } {
      again = if is_altered { Event { ..event, payload: "0" } } else { event }
      answer = @dispatcher.handle(:publish(again), @now)
      expect if is_altered { answer is :refused(_) } else { answer == :duplicate }
    }
    :resend(pick, slot) => @resend(@recent(pick), slot)
    :skip(pick, slot) => @skip(Key { event: @recent(pick).event.id, subscription: slot.name })
    :skip_first(url) => if @customers[url.name].owed.first() is some(key) { @skip(key) }
    :hold(account, slot) => @hold(account, slot)
    :release(account, slot) => @release(account, slot)
    :recover(account, slot, ago) => @recover(account, slot, ago.map(pause => @now - pause.length))
    :reply(pick, code) => {
      busy = @busy()
      if not busy.is_empty() { @reply(busy[Int(pick) % busy.size], code) }
    }
    :outage(url, code) => for _ in 0..5 {
      @take_step(:pass(:minute))
      @reply(url.name, code)
    }
    :pass(pause) => @pass(pause.length)
    :drain => {
      expect @dispatcher.handle(:drain, @now) == :done
      @is_draining = true
    }
    :restart(room, from_snapshot) => @restart(room, from_snapshot)
  }

  @dispatcher.forget_if_due(@now)
  @forget()
  for call in @dispatcher.start_due(@now) { @receive(call) }
  for change in @dispatcher.take_unsaved() { @saved.apply(change) }
  @check_nobody_is_held_up()
  @check_nothing_is_slept_through()
  @check_history()
  @check_order_of_reports()
  @check_nothing_becomes_shared()
}

fn World.is_being_posted(self, owner: (Account, Slot)) -> Bool {
  @busy().any(url => @subscription_of(@customers[url].owed[0]) == owner)
}

// However a subscription has changed, its events go to the address that it has now, one at a time,
// and in the order in which they were queued.
fn World.check_post(self, key: Key, url: Str) {
  owner = @subscription_of(key)
  expect @subscriptions.get(owner) is some((address, _)) and address.name == url
  expect not @is_being_posted(owner) and not @is_held(url)
  for other, record in @records {
    if record.status is :pending and @subscription_of(other) == owner {
      expect record.number >= @records[key].number
    }
  }
}

fn World.receive(edit self, call: Call) {
  key = @customers[call.url].owed.first() else panic("only what's owed is posted")
  @check_post(key, call.url)
  edit customer = @customers[call.url]
  expect not @is_draining and not customer.is_busy and @now >= customer.ready_at
  customer.is_busy = true
  @records[key].is_tried = true
  @records[key].has_just_failed = false

  event = @sent[key.event].event
  body = json.parse(call.body)
  expect ["id", "subscription", "account", "kind"].map(name => body.at(name).text())
    == [key.event, key.subscription, event.account, event.kind]
  expect call.body.ends_with(`"payload":` + event.payload + "}")
}

// Returns whose event this endpoint is owed next, unless it's failing.
fn World.healthy_owner(self, url: Str) -> Account? {
  customer = @customers[url]
  if customer.is_paused or customer.failures > 0 { return none }
  @sent[customer.owed[0].event].account
}

fn World.check_nobody_is_held_up(edit self) {
  busy = @busy()
  free = @places - busy.size
  is_all_held = @customers.all((url, customer) => customer.owed.is_empty() or @is_held(url))
  expect free >= 0 and @dispatcher.is_finished() == (busy.is_empty() and is_all_held)
  expect @dispatcher.is_drained() == (@is_draining and busy.is_empty())
  if @dispatcher.is_drained() and @pending() > 0 { @seen.add("a drain that leaves a backlog") }

  // The worker sleeps until then, so it mustn't spin, or sleep through the end of a wait.
  wake_at = @dispatcher.next_due()
  if wake_at is some(at) { expect at > @now }
  for url, customer in @customers {
    if @is_draining or customer.is_busy or customer.owed.is_empty() or @is_held(url) { continue }
    if @is_being_posted(@subscription_of(customer.owed[0])) {
      @seen.add("a wait for a post at another address")
      continue
    }

    if customer.ready_at > @now {
      expect free == 0 or (wake_at is some(at) and at <= customer.ready_at)
      continue
    }

    // It's due, so it can only be waiting for a place. Those that are kept back are for a healthy
    // endpoint whose account holds none.
    owner = @healthy_owner(url)
    is_entitled = owner is not none and busy.all(other => @healthy_owner(other) != owner)
    expect free <= if is_entitled { 0 } else { @places / 4 }
    @seen.add(if free == 0 { "no room" } else { "a place that's kept back" })
  }
}

// Whatever the passing of time gives the worker to do, it has to wake for. So a round just before
// it would wake has to change nothing.
fn World.check_nothing_is_slept_through(self) {
  if @is_draining { return }  // It ends within a timeout.

  asleep_at = (@dispatcher.next_due() else @now + 1000h) - 1us
  var early = copy @dispatcher
  early.forget_if_due(asleep_at)
  expect early.start_due(asleep_at).is_empty() and early.take_unsaved().is_empty()
}

fn World.check_history(self) {
  expect @saved == @dispatcher.ledger and @saved.matched == @records.size
  expect @saved.counts() == Counts {
    pending: @pending(),
    delivered: @records.count((_, record) => record.status is :delivered),
    abandoned: @records.count((_, record) => record.status is :abandoned(_)),
  }

  for key, record in @records {
    if @forgotten.has(key) {
      expect not @saved.deliveries.has(key)
    } else {
      kept = @saved.deliveries[key]
      expect kept.status == record.status and kept.url == record.url
      expect kept.since == record.since and kept.failures == record.failures
    }
  }

  for id, sent in @sent { expect @saved.events.has(id) == sent.is_remembered }
  for url, customer in @customers {
    expect @saved.endpoints.has(url) == customer.is_in_status
    expect @saved.holds.is_held(url) == @is_held(url)
    if customer.is_in_status {
      expect @saved.endpoints[url].backlog.into_list() == customer.owed
      expect @is_held(url) or @saved.endpoints[url].pace.failing_for == customer.failing_for
      expect @saved.endpoints[url].is_first_tried(@saved.deliveries)
        == (customer.owed.first() is some(first) and @records[first].is_tried)
    }
  }
}

// However much has been cut from among them, deliveries and endpoints are listed oldest first.
fn World.check_order_of_reports(self) {
  expect @saved.oldest_first().map(at => copy @saved.deliveries.key_at(at))
    == @records.keys().filter(key => not @forgotten.has(key))
  expect @saved.endpoints.keys().sorted_by(url => @saved.endpoints[url].number)
    == @saved.endpoints.keys().sorted_by(url => @customers[url].joined)
}

// An account's events can only be held up or lost for another's if they're at the same endpoint. No
// step may bring that about, whether by a subscribe, a move, a resend or a restart.
fn World.check_nothing_becomes_shared(edit self) {
  var users = Set<(Text, Text)>()
  for account in Account.all {
    for slot in Slot.all {
      if @saved.subscriptions.find(account.name, slot.name) is some(found) {
        users.add((found.url, found.account))
      }
    }
  }

  for url, endpoint in @saved.endpoints {
    for key in endpoint.backlog { users.add((url, @sent[key.event].event.account)) }
  }

  both = Set.of(@customers.keys().filter(url => users.count(user => user.0 == url) > 1))
  expect @shared_addresses.has_all(both)
  @shared_addresses = both
}

// Once every hold is released and every endpoint works, all that's pending is delivered.
fn World.deliver_all(edit self) {
  for (account, slot) in @on_hold.keys() { @take_step(:release(account, slot)) }
  if @is_draining { @take_step(:restart(:one, false)) }
  var rounds = 0
  pending = @pending()
  while @pending() > 0 {
    rounds += 1
    expect rounds <= pending + 2  // The longest wait is under two rounds.
    @take_step(:pass(:minute))
    for url in @busy() { @reply(url, :ok) }
  }

  @take_step(:pass(:second))
  expect @dispatcher.is_finished()
}

test "the rules hold at every step, and the backlog is delivered in the end" (
  room: Room,
  steps: List<Step>,
) {
  var world = World.new(room)
  for step in steps { world.take_step(step) }
  world.deliver_all()
}

fn one_of<T: Copy>(edit rng: random.Rng, choices: [T]) -> T { choices[rng.below(choices.size)] }

fn random_step(edit rng: random.Rng) -> Step {
  (account, slot) = (one_of(edit rng, Account.all), one_of(edit rng, Slot.all))
  (url, code) = (one_of(edit rng, Address.all), one_of(edit rng, Code.all))
  (pick, coin) = (u8(rng.below(256)), rng.below(2) == 0)
  match rng.below(134) {
    0..=11 => :subscribe(account, slot, url, one_of(edit rng, Interest.all))
    12..=14 => :unsubscribe(account, slot)
    15..=26 => :publish(account, one_of(edit rng, Kind.all))
    27..=29 => :repeat(pick, coin)
    30..=44 => :resend(pick, slot)
    45..=74 => :reply(pick, if coin { :ok } else { code })
    75..=78 => :outage(url, code)
    79..=91 => :pass(if coin { :second } else { :minute })
    92 | 93 => :pass(:hours)
    94 => :drain
    95..=98 => :come_back(pick, if coin { url } else { none })
    99..=102 => :hold(account, slot)
    103..=112 => :release(account, slot)
    113..=120 => :recover(account, slot, if coin { one_of(edit rng, Pause.all) } else { none })
    121..=124 => :skip(pick, slot)
    125..=128 => :skip_first(url)
    else => :restart(one_of(edit rng, Room.all), coin)
  }
}

fn long_run(seed: u64) -> Set<Text> {
  var rng = random.new(seed), world = World.new(one_of(edit rng, Room.all))
  for _ in 0..200 { world.take_step(random_step(edit rng)) }
  world.deliver_all()
  world.seen
}

test "the rules hold through a long run" (seed: u64) { _ = long_run(seed) }

test "long runs reach every way for a delivery to end, to wait or to be resent" {
  var seen = Set<Text>()
  for seed in 0..60 { seen.add_all(long_run(u64(seed))) }
  expect seen.keys().sorted() == [
    "a crash during a post whose subscription has moved",
    "a crash during a post whose subscription has unsubscribed",
    "a drain that leaves a backlog",
    "a hold at a shared address",
    "a hold that an unsubscribe ends",
    "a hold that follows a new address",
    "a place that's kept back",
    "a post that outlasts a move there and back",
    "a post that outlasts an unsubscribe and a subscribe",
    "a recover ahead of what waits",
    "a recover behind what was tried",
    "a recover into a backlog that's out of order",
    "a resend of what's forgotten",
    "a resend that's no longer wanted",
    "a resend to a new address",
    "a skip of a post in flight",
    "a skip that ends a wait",
    "a skip that leaves a wait",
    "a wait for a post at another address",
    "a wait on hold",
    "abandoned(expired)",
    "abandoned(gone)",
    "abandoned(rejected)",
    "abandoned(skipped)",
    "abandoned(too_many_failures)",
    "abandoned(unsubscribed)",
    "an address that's owed",
    "an address that's taken",
    "delivered",
    "no room",
  ]
}
