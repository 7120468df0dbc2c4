// The JSON that the worker reads, answers and posts.
import bytes { Bytes }
import client
import json { Json }
import time
import ./endpoints { Key }
import ./subscriptions { Event, Name, Owner, Patterns, Subscription }

// A line that can't be read is a request too, so that it's answered in its turn.
pub type Request =
  | subscribe(Subscription)
  | unsubscribe(account: Text, id: Text)
  | publish(Event)
  | resend(Key)
  | skip(Key)
  | hold(Owner)
  | release(Owner)
  | recover(Owner, since: Moment?)
  | drain
  | unreadable(reason: Text)

// A request, and the `request_id` that it came with.
pub data Marked { request: Request, id: Name? = none }

pub type Answer = done | accepted(Matched) | duplicate | refused(Refusal)
pub data Matched { deliveries: Size }
pub data Refusal { reason: Text }
pub Answer is Json { tag = :member("result") }

// What a `request_id` was first used for.
pub data Receipt is Bytes { request: Request, answer: Answer, at: Moment }

pub fn refusal(reason: Str) -> Answer { :refused(Refusal { reason }) }

type Line =
  | subscribe(SubscribeLine)
  | unsubscribe(OwnerLine)
  | event(EventLine)
  | resend(KeyLine)
  | skip(KeyLine)
  | hold(OwnerLine)
  | release(OwnerLine)
  | recover(RecoverLine)
  | drain(DrainLine)

data SubscribeLine { account: Name, id: Name, url: Text, kinds: Patterns, request_id: Name? }
data OwnerLine { account: Name, id: Name, request_id: Name? }
data KeyLine { event: Name, subscription: Name, request_id: Name? }

// `since` is raw, so that null isn't none.
data RecoverLine { account: Name, id: Name, since: json.RawJson?, request_id: Name? }

Line is Json { tag = :member("type") }

// A sender whose `request_id` came out as null mustn't think that the request is safe to repeat.
SubscribeLine is Json { null_is_none = false }
OwnerLine is Json { null_is_none = false }
KeyLine is Json { null_is_none = false }
RecoverLine is Json { null_is_none = false }

// These ignore every other name. Without its field, json would take "stet_version" for its own.
data EventLine { id: Name, account: Name, kind: Name, stet_version: json.RawJson? }
data PayloadMember is Json { payload: json.RawJson, stet_version: json.RawJson? }
data DrainLine { stet_version: json.RawJson? }

// Returns the names that a line may have besides "type", or none if it may have any.
fn names_of(line_type: Str) -> List<Str>? {
  match line_type {
    "subscribe" => ["account", "id", "url", "kinds", "request_id"]
    "unsubscribe" | "hold" | "release" => ["account", "id", "request_id"]
    "resend" | "skip" => ["event", "subscription", "request_id"]
    "recover" => ["account", "id", "since", "request_id"]
    else => none
  }
}

// Returns a request for each line that this chunk of input completes, and keeps the start of the
// next line in `unread`. The end of the input, which is none, completes a line too.
pub fn take_requests(edit unread: List<u8>, chunk: List<u8>?) -> List<Marked> {
  some(piece) = chunk else {
    return if unread.is_empty() { [] } else { [read_line(replace(edit unread, []))] }
  }

  (lines, rest) = piece.cut_last('\n')
  unread.extend(lines)
  next_line = rest else return []
  replace(edit unread, copy next_line).split('\n').map(line => read_line(line))
}

// Names are read strictly, since `json.decode` reads every half of a surrogate pair as the same
// character. A payload is read apart from them, because it may be any JSON.
fn read_line(text: [u8]) -> Marked {
  line = json.decode_strict<Line>(text, ignores_unknown_names: true) catch e {
    return Marked { request: :unreadable(fault_in_names(text) else "{e}") }
  }

  if line is not :event(_) | :drain(_) and fault_in_names(text) is some(reason) {
    return Marked { request: :unreadable(reason) }
  }

  // A line that can't be read doesn't use up its id.
  request = line.request(text)
  Marked { id: if request is :unreadable(_) { none } else { line.request_id() }, request }
}

fn Line.request_id(self) -> Name? {
  match self {
    :subscribe(line) => line.request_id
    :unsubscribe(line) | :hold(line) | :release(line) => line.request_id
    :resend(line) | :skip(line) => line.request_id
    :recover(line) => line.request_id
    :event(_) | :drain(_) => none
  }
}

fn Line.request(self, text: [u8]) -> Request {
  match self {
    :subscribe(SubscribeLine { account, id, url, kinds, .. }) => {
      address = endpoint_address(url) catch e { return :unreadable("\"url\": {e}") }
      :subscribe(Subscription { account, id, url: address, kinds })
    }
    :unsubscribe(OwnerLine { account, id, .. }) => :unsubscribe(account, id)
    :event(EventLine { id, account, kind, .. }) => {
      member = json.decode<PayloadMember>(text) catch e { return :unreadable("{e}") }
      :publish(Event { id, account, kind, payload: member.payload.text() })
    }
    :resend(KeyLine { event, subscription, .. }) => :resend(Key { event, subscription })
    :skip(KeyLine { event, subscription, .. }) => :skip(Key { event, subscription })
    :hold(OwnerLine { account, id, .. }) => :hold(Owner { account, id })
    :release(OwnerLine { account, id, .. }) => :release(Owner { account, id })
    :recover(RecoverLine { account, id, since, .. }) => {
      given = since else return :recover(Owner { account, id }, none)
      earliest = parse_time(given) else return :unreadable(`"since": must be an RFC 3339 time`)
      :recover(Owner { account, id }, earliest)
    }
    :drain(_) => :drain
  }
}

// Returns why a request is refused, if it has a name that its type doesn't. `json.decode_strict`
// could find one too, but doesn't always say which it is.
fn fault_in_names(text: [u8]) -> Text? {
  options = json.Options { allow_duplicates: true, keep_deeper_raw: true }
  line = json.parse_with(text, options) catch _ { return none }
  known = try names_of(try line.at("type").as_text())
  for member in try line.root().as_object() {
    if member.name != "type" and not known.has(member.name) {
      return "{json.quote(member.name)}: unknown name"
    }
  }

  none
}

const four_centuries = 24h * 146_097  // after which the calendar repeats

// `time.parse` refuses a time that its offset takes outside the years 0 to 9999, so it's given the
// same date in a year near ours. It also takes offsets such as +01 and +0100, which RFC 3339
// doesn't.
fn parse_time(value: json.RawJson) -> Moment? {
  text = value.decode<Text>() catch _ { return none }
  year = try (try text.bytes.slice(0, 4)).parse_digits(10)
  near = try time.parse(concat(["{2000 + year % 400}", text.bytes[4..]]))
  if text[text.size - 1] is not 'Z' | 'z' and text[text.size - 3] != ':' { return none }
  near + four_centuries * (year / 400 - 2000 / 400)
}

// An endpoint is known by its address, so two spellings of one have to share a backlog.
fn endpoint_address(url: Str) -> Text {
  address = "{client.normalize_url(url)}"
  client.validate_url(address)
  address
}

// Returns what's posted for an event. It's the same at each attempt, so a repeat can be dropped.
pub fn body(event: Event, subscription: Str) -> Text {
  head = `"id":` + json.quote(event.id) + `,"subscription":` + json.quote(subscription)
  about = `"account":` + json.quote(event.account) + `,"kind":` + json.quote(event.kind)
  "\{{head},{about},\"payload\":{event.payload}}"
}
