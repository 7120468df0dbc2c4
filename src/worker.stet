// Runs the dispatcher against the real world. One task owns the ledger and the journal. It hears
// from a task that reads the input and from a pool of senders, so it never waits for either.
import error
import io
import json
import queue
import sockets
import system
import tasks
import web
import ./dispatcher { Call, Dispatcher }
import ./journal { Journal }
import ./ledger { Counts }
import ./pacing { Policy, Reply }
import ./protocol { Answer, Marked }

type News = requests(List<Marked>) | replied(url: Text, Reply) | input_ended | stop

shared port Inbox = queue.Queue<News> { handle }
shared port Calls = queue.Queue<Call> { handle }
shared port Answers = queue.Queue<List<Answer>> { handle }

fn inbox(take request: queue.Request<News>) -> queue.Response<News> { Inbox.handle(request) }
fn calls(take request: queue.Request<Call>) -> queue.Response<Call> { Calls.handle(request) }

fn answers(take request: queue.Request<List<Answer>>) -> queue.Response<List<Answer>> {
  Answers.handle(request)
}

// Tells the date by how long the worker has run, so that setting the clock can't change a wait.
type SteadyClock { date: Moment, began: MonotonicTime }

fn SteadyClock.now(self) -> Moment { @date + (Clock.monotonic() - @began) }

type Worker {
  dispatcher: Dispatcher,
  journal: Journal,
  clock: SteadyClock,
  has_input_ended: Bool = false,
}

// Works until it has drained, or until the input has ended and only held endpoints are owed
// anything.
pub fn run(
  folder: Path,
  policy: Policy,
  max_in_flight: pacing.Count,
  new_keep: pacing.Wait?,
  snapshot_bytes: Int,
  signals: sockets.SignalQueue,
) -> Counts {
  (log, saved) = journal.open(folder, snapshot_bytes)
  clock = SteadyClock { date: Clock.now(), began: Clock.monotonic() }
  var worker = Worker {
    dispatcher: Dispatcher.new(saved, policy, max_in_flight, new_keep, clock.now()),
    journal: log,
    clock,
  }

  with Inbox = queue.Queue<News>.new(max_in_flight),
      Calls = queue.Queue<Call>.new(max_in_flight),
      Answers = queue.Queue<List<Answer>>.new(1) {
    (journal_failure, stream_failure) =
      tasks.race(() => worker.work(), () => serve(policy, max_in_flight, signals))
    if journal_failure is some(failure) { fail failure }
    if stream_failure is some(failure) { fail failure }
  }

  worker.dispatcher.ledger.counts()
}

// If the journal fails, the ledger in memory is ahead of it, so the worker can't go on.
fn Worker.work(edit self) -> error.Error? {
  failure: error.Error? = {
    @coordinate()
    none
  } catch e {
    e
  }

  queue.close(answers)
  failure
}

// Runs the tasks that do the waiting, until it's canceled.
fn serve(policy: Policy, senders: Int, signals: sockets.SignalQueue) -> io.Error? {
  (failure, _, _) = tasks.all(
    read_input,
    () => while signals.next() is not none { _ = queue.put(inbox, :stop) },
    () => tasks.each_index(senders, _ => send_calls(policy)),
  )

  failure
}

fn Worker.coordinate(edit self) {
  loop {
    @handle_news(queue.drain(inbox))
    if @dispatcher.is_drained() or (@has_input_ended and @dispatcher.is_finished()) { return }

    wait = @dispatcher.next_due().map(at => at - @clock.now()) else forever
    _ = tasks.limit_waits(wait, () => queue.wait_for_item(inbox))
  }
}

// Everything that has happened since the last round is saved with one sync.
fn Worker.handle_news(edit self, take all_news: List<News>) {
  // Nothing is answered or posted until this round's changes are on disk.
  claim before hand_out(_, _) { Journal.save returned _ }

  // What's saved is what the dispatcher changed, and what's posted is what it started.
  claim before Journal.save(_, saved, _) {
    last Dispatcher.take_unsaved returned taken and identical(taken, saved)
  }

  claim before hand_out(_, posted) {
    last Dispatcher.start_due returned due and identical(due, posted)
  }

  claim before Dispatcher.start_due(_, _) { not Dispatcher.take_unsaved called }

  now = @clock.now()
  var answered: List<Answer>? = none
  for news in take all_news {
    match take news {
      :requests(requests) => answered = requests.map(request => @dispatcher.answer(request, now))
      :replied(url, reply) => @dispatcher.record_reply(url, reply, now)
      :input_ended => @has_input_ended = true
      :stop => @dispatcher.drain()
    }
  }

  @dispatcher.forget_if_due(now)
  started = @dispatcher.start_due(now)
  changes = @dispatcher.take_unsaved()
  @journal.save(changes, @dispatcher.ledger)
  hand_out(answered, started)
}

fn hand_out(take answered: List<Answer>?, take started: List<Call>) {
  if take answered is some(batch) and not queue.try_put(answers, batch) {
    panic("the reader takes each batch of answers before it reads on")
  }

  for call in take started {
    if not queue.try_put(calls, call) { panic("there's room for every call in flight") }
  }
}

fn read_input() -> io.Error? {
  answer_requests() catch failure {
    _ = queue.put(inbox, :stop)
    return failure
  }

  _ = queue.put(inbox, :input_ended)
  none
}

// Hands over the lines that have come, and prints their answers before it reads any more.
fn answer_requests() {
  var unread = List<u8>(), has_ended = false
  while not has_ended {
    chunk = io.read_stdin_chunk() catch io.Error { reason: :canceled, .. } { return }
    has_ended = chunk is none
    requests = protocol.take_requests(edit unread, chunk)
    if requests.is_empty() { continue }

    if not queue.put(inbox, :requests(requests)) { return }

    // A drain can end the worker in the round that saved these requests.
    as_cleanup(print_answers)
  }
}

fn print_answers() {
  :ok(batch) = queue.pop(answers) else return
  io.write_stdout(batch.map(answer => json.encode(answer) + "\n").join(""))
}

fn send_calls(policy: Policy) {
  while queue.pop(calls) is :ok(call) {
    _ = queue.put(inbox, :replied(call.url, post(call, policy.timeout)))
  }
}

// Customers choose the addresses, so only public ones are called, and no redirect is followed.
fn post(call: Call, timeout: Duration) -> Reply {
  claim web.send_public.calls.size == 1
  claim before web.send_public(to, sent) {
    to == web.full_url(call.url)
      and sent.method == "POST"
      and sent.body is :json(body)
      and body == call.body
  }

  // It goes out at most once, to no other address, and gives up its place at the timeout.
  claim before web.send_public(_, sent) {
    sent.status_only and sent.max_redirects == 0 and sent.timeout == timeout
  }

  // A status is only ever the endpoint's own.
  claim if result is :status(code, _) {
    last web.send_public returned :response(response) and response.status == code
  }

  request = web.Request {
    method: "POST",
    body: :json(call.body),
    timeout,
    status_only: true,
    max_body: 0,
  }

  match web.send_public(web.full_url(call.url), request) {
    :response(response) => :status(response.status, response.retry_after(Clock.now()) else 0s)
    other => :no_answer(other.describe())
  }
}
