fn parse(text: [u8]) -> Request { read_line(text).request }

fn subscribe_to(url: Str) -> Request {
  parse(`{"type":"subscribe","account":"ann","id":"s","kinds":["*"],"url":` + json.quote(url) + "}")
}

test "an event's payload is posted exactly as it was written" {
  line = `{"id":"e\"1","account":"ann","kind":"k","payload":{"n": 1.50},"type":"event"}`
  :publish(event) = parse(line) else panic("it's an event")
  expect body(event, "s")
    == `{"id":"e\"1","subscription":"s","account":"ann","kind":"k","payload":{"n": 1.50}}`
}

test "an address has one spelling" {
  url = each("https://ann.example/in", "HTTPS://Ann.Example.:443/x/../in#top")
  expect subscribe_to(url) is :subscribe(made) and made.url == "https://ann.example/in"
}

test "an address with no path is the same as its root" {
  expect subscribe_to("https://ann.example") == subscribe_to("https://ann.example/")
}

test "an address that can't be called is refused" {
  url = each("", "ann.example", "ftp://ann.example/", "https://me:secret@ann.example/")
  expect subscribe_to(url) is :unreadable(reason) and reason.starts_with(`"url": `)
}

fn recover_since(since: Str) -> Request {
  parse(`{"type":"recover","account":"ann","id":"s","since":` + since + "}")
}

test "a recover may have a time" {
  owner = Owner { account: "ann", id: "s" }
  expect parse(`{"type":"recover","account":"ann","id":"s"}`) == :recover(owner, none)

  since = each("1970-01-01T09:00:00.5Z", "1970-01-01t09:00:00.500z", "1970-01-01 10:30:00.5+01:30")
  expect recover_since(json.quote(since)) == :recover(owner, Moment.epoch() + 9h + 500ms)
}

test "a since may be in the year -1 or 10000 once its offset is taken off" {
  since = each("9999-12-31T23:59:59-08:00", "0000-01-01T00:00:00+23:59", "9999-12-31T23:59:60Z")
  expect recover_since(json.quote(since)) is :recover(_, some(_))
}

type Year = Int where 0 <= it <= 9999
type SecondOfDay = Int where 0 <= it < 86_400

fn clock_face(minutes: Int) -> Text { "{(minutes / 60).zero_pad(2)}:{(minutes % 60).zero_pad(2)}" }

test "a since is the moment that it names, in any year and at any offset" (
  year: Year,
  second: SecondOfDay,
  offset: time.Offset,
) {
  // These count the days from 1970 to the start of that year, and of the next.
  (first, next) = (days_before(year) - days_before(1970), days_before(year + 1) - days_before(1970))
  zone = (if offset < 0 { "-" } else { "+" }) + clock_face(offset.abs())
  for (date, day) in [("01-01", first), ("03-01", next - 306), ("12-31", next - 1)] {
    since = "{year.zero_pad(4)}-{date}T{clock_face(second / 60)}:{(second % 60).zero_pad(2)}{zone}"
    expect recover_since(json.quote(since)) is :recover(_, some(moment))
      and moment.seconds() == day * 86_400 + second - offset * 60
  }
}

fn days_before(year: Int) -> Int {
  year * 365 + year.ceil_div(4) - year.ceil_div(100) + year.ceil_div(400)
}

test "any other since is refused" {
  refused: Request = :unreadable(`"since": must be an RFC 3339 time`)
  expect recover_since(each("null", "0", "true", "[]", `""`, `"now"`, `"2027-01-06"`)) == refused
  expect recover_since(`"2027-01-06T09:00:00` + each("", "+01", "+0100", "Z ") + `"`) == refused
  expect recover_since(each(`"2027-02-30T09:00:00Z"`, `"2027-01-06T09:00Z"`)) == refused
  expect recover_since(`"` + each("1900", "+400", "-400", "400é", "10000") + `-02-29T09:00:00Z"`)
    == refused
}

test "a bad line says what's wrong" {
  expect parse(`{"type":"event","id":"","account":"a","kind":"k","payload":1}`)
    == :unreadable(`"id": can't be empty`)
  expect parse(each("", "[]", `{"type":"event","id":"e"}`, `{"type":"eve`)) is :unreadable(_)
}

// Each of these lines has a $ in one of its texts.
const lines_with_a_name: List<Text> = [
  `{"type":"event","id":"$","account":"a","kind":"k","payload":1}`,
  `{"type":"event","id":"e","account":"$","kind":"k","payload":1}`,
  `{"type":"event","id":"e","account":"a","kind":"$","payload":1}`,
  `{"type":"subscribe","account":"$","id":"s","url":"https://a.example/","kinds":["k"]}`,
  `{"type":"subscribe","account":"a","id":"$","url":"https://a.example/","kinds":["k"]}`,
  `{"type":"subscribe","account":"a","id":"s","url":"https://a.example/$","kinds":["k"]}`,
  `{"type":"subscribe","account":"a","id":"s","url":"https://a.example/","kinds":["$"]}`,
  `{"type":"unsubscribe","account":"$","id":"s"}`,
  `{"type":"unsubscribe","account":"a","id":"$"}`,
  `{"type":"resend","event":"$","subscription":"s"}`,
  `{"type":"resend","event":"e","subscription":"$"}`,
  `{"type":"skip","event":"$","subscription":"s"}`,
  `{"type":"skip","event":"e","subscription":"$"}`,
  `{"type":"recover","account":"$","id":"s"}`,
  `{"type":"hold","account":"$","id":"s"}`,
  `{"type":"release","account":"a","id":"$"}`,
  `{"type":"release","account":"a","id":"s","request_id":"$"}`,
]

test "a name with half of a character is refused, and not mistaken for another" {
  line = each(lines_with_a_name)
  expect parse(line.replace("$", each(`\ud83d`, `\udce9`))) is :unreadable(_)
  expect parse(line.replace("$", each(`\ud83d\ude00`, `\ufffd`))) is not :unreadable(_)
}

test "a payload only has to be JSON, and other members are ignored" {
  deep = "[".repeat(5000) + "]".repeat(5000)
  payload = each(`"\ud83d"`, `{"a":1,"a":2}`, `{"type":"drain"}`, "null", "1e999", deep[..])
  members = `"payload":` + payload + `,"url":` + payload
  line = "\{" + members + `,"id":"e","account":"a","kind":"k","type":"event"}`
  expect parse(line) is :publish(event) and event.payload == payload
}

// A line of each type, with every name that it has.
const full_lines: List<Text> = [
  `{"type":"subscribe","account":"a","id":"s","url":"https://a.b/","kinds":["k"],"request_id":"r"}`,
  `{"type":"unsubscribe","account":"a","id":"s","request_id":"r"}`,
  `{"type":"resend","event":"e","subscription":"s","request_id":"r"}`,
  `{"type":"skip","event":"e","subscription":"s","request_id":"r"}`,
  `{"type":"hold","account":"a","id":"s","request_id":"r"}`,
  `{"type":"release","account":"a","id":"s","request_id":"r"}`,
  `{"type":"recover","account":"a","id":"s","since":"2027-01-06T09:00:00Z","request_id":"r"}`,
  `{"type":"event","id":"e","account":"a","kind":"k","payload":1}`,
  `{"type":"drain"}`,
]

test "only an event or a drain may have other names, and else the first of them is reported" (
  drawn: Text,
  place: u8,
  value: json.Sample,
) {
  names = full_lines.flat_map(line => names_in(line)) + [drawn, "", "Type", "stet_version"]
  for line in full_lines {
    expect parse(line) is not :unreadable(_)
    for name in names.filter(name => not names_in(line).has(name)) {
      var members = line[1..line.size - 1].split(',').map(member => copy member)
      members.insert(Int(place) % (members.size + 1), "{json.quote(name)}:{value.tree().json()}")
      expect parse("\{{members.join(",")},\"also\":1}") == match parse(line) {
        :publish(_) | :drain => parse(line)
        else => :unreadable("{json.quote(name)}: unknown name")
      }
    }
  }
}

fn names_in(line: Str) -> List<Text> {
  json.parse(line).root().entries().map(member => member.name)
}

test "a request_id is text like any other id" {
  line = each(full_lines.filter(line => line.contains("request_id")))
  expect read_line(line).id == "r" and read_line(line.replace(`,"request_id":"r"`, "")).id is none

  bad = read_line(line.replace(`"r"`, each(`""`, "null", "1", `["r"]`)))
  expect bad.request is :unreadable(reason)
    and reason.starts_with(`"request_id": `)
    and bad.id is none
}

test "an event, a drain or a line that can't be read has no request_id" {
  line = each(
    `{"type":"event","id":"e","account":"a","kind":"k","payload":1`,
    `{"type":"drain"`,
    `{"type":"hold","account":"a"`,
    `{"type":"hold","account":"a","id":"s","why":1`,
    `{"type":"recover","account":"a","id":"s","since":"now"`,
    `{"type":"subscribe","account":"a","id":"s","url":"a.example","kinds":["k"]`,
  )

  expect read_line(line + `,"request_id":"r"}`) == Marked { request: parse(line + "}") }
}

test "a misspelled name is reported as such, and not as the one that's missing" {
  expect parse(`{"type":"hold","acount":"a","id":"s"}`) == :unreadable(`"acount": unknown name`)
}

test "a damaged line is refused, or else gives a body that's JSON" (position: u16, byte: u8) {
  var line = copy `{"type":"event","id":"e","account":"a","kind":"k","payload":[{"n":"x"}]}`.bytes
  line[Int(position) % line.size] = byte
  if parse(line) is :publish(event) { _ = json.parse(body(event, "s")) }
}

test "an answer is one object" {
  expect json.encode(Answer.done) == `{"result":"done"}`
  expect json.encode(refusal("no")) == `{"result":"refused","reason":"no"}`
}

test "the lines are the same wherever the input is cut" {
  line = `{"type":"unsubscribe","account":"ann","id":"s"}`
  input = "{line}\r\n\n{line}{each("", "\n")}"
  cut = each(0..=input.size)
  var unread = List<u8>(), lines = List<Marked>()
  for chunk in [input.bytes[..cut], input.bytes[cut..]] {
    lines += take_requests(edit unread, copy chunk)
  }

  lines += take_requests(edit unread, none)
  expect lines.map(marked => copy marked.request)
    is [:unsubscribe("ann", "s"), :unreadable(_), :unsubscribe("ann", "s")]
}

test "a body names its event and subscription, whatever is in the names" (
  event: Event,
  subscription: Text,
) {
  sent = json.parse(body(Event { ..event, payload: "7" }, subscription))
  expect ["id", "subscription", "account", "kind"].map(name => sent.at(name).text())
    == [event.id, subscription, event.account, event.kind]
  expect sent.at("payload").int() == 7
}
