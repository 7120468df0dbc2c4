// The JSON that the worker reads, answers and posts.
import bytes { Bytes }
import client
import format
import json { Json }
import time
import ./endpoints { Key }
import ./subscriptions { Event, Name, Owner, Patterns, Subscription }

// A line that can't be read is a request too, so that it's answered in its turn.
pub type Request =
  | subscribe(Subscription)
  | unsubscribe(account: Text, id: Text)
  | publish(Event)
  | resend(Key)
  | skip(Key)
  | hold(Owner)
  | release(Owner)
  | recover(Owner, since: Moment?)
  | drain
  | unreadable(reason: Text)

// A request, and the `request_id` that it came with.
pub data Marked { request: Request, id: Name? = none }

pub type Answer = done | accepted(Matched) | duplicate | refused(Refusal)
pub data Matched { deliveries: Size }
pub data Refusal { reason: Text }
pub Answer is Json { tag = :member("result") }

// What a `request_id` was first used for.
pub data Receipt is Bytes { request: Request, answer: Answer, at: Moment }

pub fn refusal(reason: Str) -> Answer { :refused(Refusal { reason }) }

// To give a request another name, add a field to its record. `names_by_type` is made from these.
type Line =
  | subscribe(SubscribeLine)
  | unsubscribe(OwnerLine)
  | event(EventLine)
  | resend(KeyLine)
  | skip(KeyLine)
  | hold(OwnerLine)
  | release(OwnerLine)
  | recover(RecoverLine)
  | drain(DrainLine)

data SubscribeLine { account: Name, id: Name, url: Text, kinds: Patterns, request_id: Name? }
data OwnerLine { account: Name, id: Name, request_id: Name? }
data KeyLine { event: Name, subscription: Name, request_id: Name? }

// `since` is raw, so that null isn't none.
data RecoverLine { account: Name, id: Name, since: json.RawJson?, request_id: Name? }

Line is Json { tag = :member("type") }

// A sender whose `request_id` came out as null mustn't think that the request is safe to repeat.
SubscribeLine is Json { null_is_none = false }
OwnerLine is Json { null_is_none = false }
KeyLine is Json { null_is_none = false }
RecoverLine is Json { null_is_none = false }

// These ignore every other name. Without its field, json would take "stet_version" for its own.
data EventLine { id: Name, account: Name, kind: Name, stet_version: json.RawJson? }
data PayloadMember is Json { payload: json.RawJson, stet_version: json.RawJson? }
data DrainLine { stet_version: json.RawJson? }

// The names that each type of line may have besides "type", which are the fields of its record. An
// event or a drain may have any, so those aren't here.
const names_by_type: Map<Text, List<Text>> = {
  :cases(choices, _) = format.layout<Line, json.Format>.shape() else panic("Line is a variant")
  Map.of(choices.filter(choice => choice.name is not "event" | "drain"), choice => {
    [:record(fields)] = choice.values else panic("each case of Line holds a record")
    (choice.name, fields.map(field => copy field.name))
  })
}

// Returns a request for each line that this chunk of input completes, and keeps the start of the
// next line in `unread`. The end of the input, which is none, completes a line too.
pub fn take_requests(edit unread: List<u8>, chunk: List<u8>?) -> List<Marked> {
  some(piece) = chunk else {
    return if unread.is_empty() { [] } else { [read_line(replace(edit unread, []))] }
  }

  (lines, rest) = piece.cut_last('\n')
  unread.extend(lines)
  next_line = rest else return []
  replace(edit unread, copy next_line).split('\n').map(line => read_line(line))
}

// An unknown name is reported ahead of any other fault, since a misspelled name would otherwise be
// reported as a missing one. It takes a second parse to find, so events, which may have any names
// and are most of the input, return before that.
fn read_line(text: [u8]) -> Marked {
  marked = decode_line(text)
  if marked.request is :publish(_) | :drain { return marked }
  name = first_unknown_name(text) else return marked
  Marked { request: :unreadable("{json.quote(name)}: unknown name") }
}

// Ids and addresses are read strictly, since `json.decode` reads every half of a surrogate pair as
// the same character.
fn decode_line(text: [u8]) -> Marked {
  line = json.decode_strict<Line>(text, ignores_unknown_names: true) catch e {
    return Marked { request: :unreadable("{e}") }
  }

  // A line that can't be read doesn't use up its id.
  request = line.request(text)
  Marked { id: if request is :unreadable(_) { none } else { line.request_id() }, request }
}

fn Line.request_id(self) -> Name? {
  match self {
    :subscribe(line) => line.request_id
    :unsubscribe(line) | :hold(line) | :release(line) => line.request_id
    :resend(line) | :skip(line) => line.request_id
    :recover(line) => line.request_id
    :event(_) | :drain(_) => none
  }
}

fn Line.request(self, text: [u8]) -> Request {
  match self {
    :subscribe(SubscribeLine { account, id, url, kinds, .. }) => {
      address = endpoint_address(url) catch e { return :unreadable("\"url\": {e}") }
      :subscribe(Subscription { account, id, url: address, kinds })
    }
    :unsubscribe(OwnerLine { account, id, .. }) => :unsubscribe(account, id)
    :event(EventLine { id, account, kind, .. }) => {
      // The payload may be any JSON, so it has a parse of its own that isn't strict.
      member = json.decode<PayloadMember>(text) catch e { return :unreadable("{e}") }
      :publish(Event { id, account, kind, payload: member.payload.text() })
    }
    :resend(KeyLine { event, subscription, .. }) => :resend(Key { event, subscription })
    :skip(KeyLine { event, subscription, .. }) => :skip(Key { event, subscription })
    :hold(OwnerLine { account, id, .. }) => :hold(Owner { account, id })
    :release(OwnerLine { account, id, .. }) => :release(Owner { account, id })
    :recover(RecoverLine { account, id, since, .. }) => {
      given = since else return :recover(Owner { account, id }, none)
      earliest = parse_time(given) else return :unreadable(`"since": must be an RFC 3339 time`)
      :recover(Owner { account, id }, earliest)
    }
    :drain(_) => :drain
  }
}

// Returns the first name in the line that its type doesn't have. `json.decode_strict` could find
// one too, but doesn't always say which it is.
fn first_unknown_name(text: [u8]) -> Text? {
  options = json.Options { allow_duplicates: true, keep_deeper_raw: true }
  line = json.parse_with(text, options) catch _ { return none }
  known = try names_by_type.get(try line.at("type").as_text())
  for member in try line.root().as_object() {
    if member.name != "type" and not known.has(member.name) { return member.name }
  }

  none
}

const four_centuries = 24h * 146_097  // after which the calendar repeats

// `time.parse` refuses a time that its offset takes outside the years 0 to 9999, so it's given the
// same date in a year near ours. It also takes offsets such as +01 and +0100, which RFC 3339
// doesn't.
fn parse_time(value: json.RawJson) -> Moment? {
  text = value.decode<Text>() catch _ { return none }
  year = try (try text.bytes.slice(0, 4)).parse_digits(10)
  near = try time.parse(concat(["{2000 + year % 400}", text.bytes[4..]]))
  if text[text.size - 1] is not 'Z' | 'z' and text[text.size - 3] != ':' { return none }
  near + four_centuries * (year / 400 - 2000 / 400)
}

// An endpoint is known by its address, so two spellings of one have to share a backlog.
fn endpoint_address(url: Str) -> Text {
  address = "{client.normalize_url(url)}"
  client.validate_url(address)
  address
}

// Returns what's posted for an event. It's the same at each attempt, so a repeat can be dropped.
pub fn body(event: Event, subscription: Str) -> Text {
  head = `"id":` + json.quote(event.id) + `,"subscription":` + json.quote(subscription)
  about = `"account":` + json.quote(event.account) + `,"kind":` + json.quote(event.kind)
  "\{{head},{about},\"payload\":{event.payload}}"
}
