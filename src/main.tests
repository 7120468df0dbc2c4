// These tests run the real main on a simulated machine, against fake endpoints.
import server/scenarios {
  CommandResult, FakeResponse, PeerRequest, Peers, peer_address, run_command, set_peer,
}

data Received { endpoint: Text, event: Text, at: Moment }

// Each endpoint gives the replies in its script, and then 200s.
shared type Customers {
  scripts: Map<Text, Deque<FakeResponse>> = Map(),
  received: List<Received> = [],
}

Customers is Peers {
  fn respond(edit self, request: PeerRequest) -> FakeResponse {
    expect request.route == ["POST", "hook"]
    @received.push(Received {
      endpoint: request.peer,
      event: request.text_at("id"),
      at: request.at,
    })

    edit script = @scripts.get(request.peer) else return FakeResponse {}
    script.pop_front() else FakeResponse {}
  }
}

with Peers = Customers {}

fn with_courier(scene: fn()) { scenarios.run(main, autostart: false, scene) }

fn reply_with(endpoint: Str, codes: [Int]) {
  Peers.scripts[endpoint] = Deque.of(codes.map(status => FakeResponse { status }))
}

fn received_by(endpoint: Str) -> List<Received> {
  Peers.received.filter(post => post.endpoint == endpoint)
}

fn events_at(endpoint: Str) -> Text { received_by(endpoint).map(post => post.event).join(" ") }

// Returns the whole seconds between one post to this endpoint and the next.
fn gaps_at(endpoint: Str) -> List<Int> {
  posts = received_by(endpoint)
  List.filled_by(posts.size - 1, i => (posts[i + 1].at - posts[i].at).seconds())
}

// The subscription has the same name as its endpoint.
fn subscribe(endpoint: Str, url: Str = "") -> Text {
  address = if url == "" { "{peer_address(endpoint)}/hook" } else { copy url }
  `{"type":"subscribe","account":"ann","kinds":["*"],`
    + "\"id\":\"{endpoint}\",\"url\":\"{address}\"}\n"
}

fn events(ids: Str) -> Text {
  start = `{"type":"event","account":"ann","kind":"k","payload":1,"id":`
  ids.words().map(id => "{start}\"{id}\"}\n").join("")
}

test "each line is answered, and each event reaches every subscriber in order" with scenarios {
  with_courier(() => {
    input = events("e0") + subscribe("a") + subscribe("b") + events("e1 e2 e1") + "[]\n"
    result = run_command("run state", input: input)
    expect result.exit_code == 0
      and result.stderr.ends_with("4 delivered, 0 abandoned, 0 pending\n")
    expect result.stdout.lines() == [
      `{"result":"accepted","deliveries":0}`,
      `{"result":"done"}`,
      `{"result":"done"}`,
      `{"result":"accepted","deliveries":2}`,
      `{"result":"accepted","deliveries":2}`,
      `{"result":"duplicate"}`,
      `{"result":"refused","reason":"must be an object"}`,
    ]
    expect events_at("a") == "e1 e2" and events_at("b") == "e1 e2"
  })
}

test "a failing endpoint is backed away from, probed, and then released" with scenarios {
  with_courier(() => {
    reply_with("a", [500, 500, 500, 500, 500, 500])
    expect run_command("run state", input: subscribe("a") + events("e1 e2 e3")).exit_code == 0
    expect events_at("a") == "e1 e1 e1 e1 e1 e1 e1 e2 e3"
    expect gaps_at("a") == [1, 2, 4, 8, 300, 300, 1, 0]
  })
}

test "Retry-After is obeyed, and a rejected event is given up" with scenarios {
  with_courier(() => {
    slow_down = FakeResponse { status: 429, headers: [("retry-after", "90")] }
    Peers.scripts["a"] = Deque.of([slow_down, FakeResponse { status: 422 }])
    result = run_command("run state", input: subscribe("a") + events("e1 e2"))
    expect result.stderr.ends_with("1 delivered, 1 abandoned, 0 pending\n")
    expect events_at("a") == "e1 e1 e2" and gaps_at("a") == [90, 1]
  })
}

test "an endpoint that hangs or is down doesn't hold up another" with scenarios {
  with_courier(() => {
    input = subscribe("a") + subscribe("b") + events("e1 e2 e3")
    set_peer("a", each(:stall, :down, :drop))
    result = run_command("run state --max-failures 1", input: input)
    expect result.stderr.ends_with("3 delivered, 3 abandoned, 0 pending\n")
    expect gaps_at("b") == [0, 0]
  })
}

test "a private address is never called" with scenarios {
  with_courier(() => {
    private = "{peer_address("a")}/hook".replace("127.0.0.1", "localhost")
    result =
      run_command("run state --max-failures 1", input: subscribe("a", private) + events("e1"))
    expect result.stderr.ends_with("0 delivered, 1 abandoned, 0 pending\n") and events_at("a") == ""
  })
}
