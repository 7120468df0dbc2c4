// Runs the dispatcher against the real world. One task owns the ledger and the journal. It hears
// from a task that reads the input and from a pool of senders, so it never waits for either.
import io
import json
import queue
import system
import tasks
import web
import ./dispatcher { Call, Dispatcher }
import ./journal { Journal }
import ./ledger { Counts }
import ./pacing { Policy, Reply }
import ./protocol { Answer, Request }

type News =
  | requests(List<Request>)
  | replied(url: Text, Reply)
  | input_ended
  | stream_failed(io.Error)

shared port Inbox = queue.Queue<News> { handle }
shared port Calls = queue.Queue<Call> { handle }
shared port Answers = queue.Queue<List<Answer>> { handle }

fn inbox(take request: queue.Request<News>) -> queue.Response<News> { Inbox.handle(request) }
fn calls(take request: queue.Request<Call>) -> queue.Response<Call> { Calls.handle(request) }

fn answers(take request: queue.Request<List<Answer>>) -> queue.Response<List<Answer>> {
  Answers.handle(request)
}

// Tells the date by how long the worker has run, so that setting the clock can't change a wait.
type SteadyClock { date: Moment, began: MonotonicTime }

fn SteadyClock.now(self) -> Moment { @date + (Clock.monotonic() - @began) }

type Worker {
  dispatcher: Dispatcher,
  journal: Journal,
  clock: SteadyClock,
  has_input_ended: Bool = false,
  is_draining: Bool = false,
  stream_failure: io.Error? = none,
}

// Works until the input has ended and nothing is pending.
pub fn run(folder: Path, policy: Policy, max_in_flight: pacing.Count) -> Counts {
  (log, saved) = journal.open(folder)
  clock = SteadyClock { date: Clock.now(), began: Clock.monotonic() }
  var worker = Worker {
    dispatcher: Dispatcher.new(saved, policy, max_in_flight, clock.now()),
    journal: log,
    clock,
  }

  with Inbox = queue.Queue<News>.new(max_in_flight),
      Calls = queue.Queue<Call>.new(max_in_flight),
      Answers = queue.Queue<List<Answer>>.new(1) {
    tasks.cancel_when(
      () => worker.coordinate(),
      () => {
        _ = tasks.all(read_input, () => tasks.each_index(max_in_flight, _ => send_calls(policy)))
      },
    )
  }

  if worker.stream_failure is some(failure) { fail failure }
  worker.dispatcher.ledger.counts()
}

fn Worker.coordinate(edit self) {
  loop {
    @handle_news(queue.drain(inbox))
    if @is_done() { return }

    due = if @is_draining { none } else { @dispatcher.next_due() }
    wait = due.map(at => at - @clock.now()) else forever
    _ = tasks.limit_waits(wait, () => queue.wait_for_item(inbox))
  }
}

fn Worker.is_done(self) -> Bool {
  if @is_draining {
    @dispatcher.in_flight == 0
  } else {
    @has_input_ended and @dispatcher.is_finished()
  }
}

// Everything that has happened since the last round is saved with one sync.
fn Worker.handle_news(edit self, take all_news: List<News>) {
  now = @clock.now()
  var answered: List<Answer>? = none
  for news in take all_news {
    match take news {
      :requests(requests) => answered = requests.map(request => @dispatcher.handle(request, now))
      :replied(url, reply) => @dispatcher.record_reply(url, reply, now)
      :input_ended => @has_input_ended = true
      :stream_failed(failure) => (@is_draining, @stream_failure) = (true, failure)
    }
  }

  started: List<Call> = if @is_draining { [] } else { @dispatcher.start_due(now) }
  changes = @dispatcher.take_unsaved()
  @journal.save(changes, @dispatcher.ledger)
  release(answered, started)
}

fn release(take answered: List<Answer>?, take started: List<Call>) {
  if take answered is some(batch) and not queue.try_put(answers, batch) {
    panic("the reader takes each batch of answers before it reads on")
  }

  for call in take started {
    if not queue.try_put(calls, call) { panic("there's room for every call in flight") }
  }
}

fn read_input() {
  answer_requests() catch failure {
    _ = queue.put(inbox, :stream_failed(failure))
    return
  }

  _ = queue.put(inbox, :input_ended)
}

// Hands over the lines that have come, and prints their answers before it reads any more.
fn answer_requests() {
  var unread = List<u8>(), has_ended = false
  while not has_ended {
    chunk = io.read_stdin_chunk()
    has_ended = chunk is none
    requests = protocol.take_requests(edit unread, chunk)
    if requests.is_empty() { continue }

    if not queue.put(inbox, :requests(requests)) { return }
    :ok(batch) = queue.pop(answers) else return
    io.write_stdout(batch.map(answer => json.encode(answer) + "\n").join(""))
  }
}

fn send_calls(policy: Policy) {
  while queue.pop(calls) is :ok(call) {
    _ = queue.put(inbox, :replied(call.url, post(call, policy.timeout)))
  }
}

// Customers choose the addresses, so only public ones are called, and no redirect is followed.
fn post(call: Call, timeout: Duration) -> Reply {
  request = web.Request {
    method: "POST",
    body: :json(call.body),
    timeout,
    status_only: true,
    max_body: 0,
  }

  match web.send_public(web.full_url(call.url), request) {
    :response(response) => :status(response.status, response.retry_after(Clock.now()) else 0s)
    other => :no_answer(other.describe())
  }
}
