// Fake endpoints, and what they've received. An endpoint is named by a word, such as "a".
import server/scenarios { FakeResponse, PeerRequest, Peers, peer_address }

pub data Received { endpoint: Text, event: Text, at: Moment }

// Each endpoint gives the replies in its script, and then 200s.
pub shared type Customers {
  pub scripts: Map<Text, Deque<FakeResponse>> = Map(),
  pub received: List<Received> = [],
}

pub Customers is Peers {
  fn respond(edit self, request: PeerRequest) -> FakeResponse {
    expect request.route == ["POST", "hook"]
    @received.push(Received {
      endpoint: request.peer,
      event: request.text_at("id"),
      at: request.at,
    })

    edit script = @scripts.get(request.peer) else return FakeResponse {}
    script.pop_front() else FakeResponse {}
  }
}

with Peers = Customers {}

pub fn url_of(endpoint: Str) -> Text { "{peer_address(endpoint)}/hook" }

pub fn reply_with(endpoint: Str, codes: [Int]) {
  Peers.scripts[endpoint] = Deque.of(codes.map(status => FakeResponse { status }))
}

fn received_by(endpoint: Str) -> List<Received> {
  Peers.received.filter(post => post.endpoint == endpoint)
}

pub fn events_at(endpoint: Str) -> Text { received_by(endpoint).map(post => post.event).join(" ") }

// Returns the whole seconds between one post to this endpoint and the next.
pub fn gaps_at(endpoint: Str) -> List<Int> {
  posts = received_by(endpoint)
  List.filled_by(posts.size - 1, i => (posts[i + 1].at - posts[i].at).seconds())
}

// Fails unless the endpoint got exactly these events, in order. A repeat may follow its original.
pub fn expect_in_order(endpoint: Str, ids: Str) {
  var seen = received_by(endpoint).map(post => post.event)
  seen.dedup()
  expect seen.join(" ") == ids
}
