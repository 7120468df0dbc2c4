// The lines that a worker reads and answers. There's one helper for each type of request, and one
// for each type of answer. A request ends in a newline, and an answer doesn't.
import json
import ./customers { url_of }

fn request(name: Str) -> json.Writer { json.object().text("type", name) }

fn for_subscription(name: Str, id: Str, account: Str) -> json.Writer {
  request(name).text("account", account).text("id", id)
}

fn for_delivery(name: Str, event: Str, subscription: Str) -> json.Writer {
  request(name).text("event", event).text("subscription", subscription)
}

fn as_line(take members: json.Writer) -> Text { members.finish() + "\n" }

// With no `url`, it's for the fake endpoint that has the subscription's name.
pub fn subscribe(id: Str, url: Str = "", kinds: List<Text> = ["*"], account: Str = "ann") -> Text {
  address = if url == "" { url_of(id) } else { copy url }
  as_line(for_subscription("subscribe", id, account).text("url", address).texts("kinds", kinds))
}

pub fn unsubscribe(id: Str, account: Str = "ann") -> Text {
  as_line(for_subscription("unsubscribe", id, account))
}

pub fn hold(id: Str, account: Str = "ann") -> Text {
  as_line(for_subscription("hold", id, account))
}

pub fn release(id: Str, account: Str = "ann") -> Text {
  as_line(for_subscription("release", id, account))
}

pub fn recover(id: Str, since: Str? = none, account: Str = "ann") -> Text {
  line = as_line(for_subscription("recover", id, account))
  if since is some(time) { having(line, "since", time) } else { line }
}

pub fn resend(event: Str, subscription: Str = "a") -> Text {
  as_line(for_delivery("resend", event, subscription))
}

pub fn skip(event: Str, subscription: Str = "a") -> Text {
  as_line(for_delivery("skip", event, subscription))
}

// Returns a line for each word of `ids`. `payload` is JSON.
pub fn events(ids: Str, kind: Str = "k", account: Str = "ann", payload: Str = "1") -> Text {
  start = request("event").text("account", account).text("kind", kind).finish().trim_suffix("}")
  ids.words().map(id => "{start},\"payload\":{payload},\"id\":\"{id}\"}\n").join("")
}

pub const drain = `{"type":"drain"}` + "\n"

// Adds a member to a line.
pub fn having(line: Str, name: Str, value: Str) -> Text {
  line.replace("}", ",{json.quote(name)}:{json.quote(value)}}")
}

pub fn marked(line: Str, id: Str) -> Text { having(line, "request_id", id) }

pub const done = `{"result":"done"}`
pub const duplicate = `{"result":"duplicate"}`

pub fn accepted(deliveries: Int) -> Text { `{"result":"accepted","deliveries":` + "{deliveries}}" }

pub fn refused(reason: Str) -> Text { `{"result":"refused","reason":` + json.quote(reason) + "}" }
