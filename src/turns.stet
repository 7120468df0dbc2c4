// Decides which endpoint is posted to next. There are only so many places for posts in flight, and
// an endpoint that hangs keeps its place until the timeout, so some places are always kept back.
import sorted { SortedMap }
import ./pacing { Count }

// An endpoint's request for a place. `account` owns the delivery that would be posted.
pub data Turn { url: Text, account: Text, is_failing: Bool, due: Moment }

// Of two turns that are due at once, the one with the lower `number` has waited longer.
data Ticket is Ordered { due: Moment, number: Size }
data Waiting { turn: Turn, ticket: Ticket }

// The lowest rank goes first: whoever has taken the fewest places, and then has waited longest.
data Rank is Ordered { taken: Size, ticket: Ticket }

// One account's places, and the addresses of its turns that are due.
data Share { taken: Size = 0, waiting: SortedMap<Ticket, Text> = SortedMap.new() }

fn Share.rank(self) -> Rank? { Rank { taken: @taken, ticket: (try @waiting.first()).key } }

// The places and the due turns of the healthy endpoints, or of the failing ones, by account.
type Line {
  shares: Map<Text, Share> = Map(),
  by_rank: SortedMap<Rank, Text> = SortedMap.new(),  // the accounts that have a turn waiting
  taken: Size = 0,
}
  claim @taken == @shares.values().sum(share => share.taken)
  claim @by_rank.is_valid()

spec fn Line.taken_by(self, account: Str) -> Int { @shares.get(account)?.taken else 0 }

fn Line.first_rank(self) -> Rank? { @shares[try @by_rank.first()?.value].rank() }

fn Line.join(edit self, next: Waiting) {
  claim @taken == old @taken
    and every other: Text { @taken_by(other) == (old self).taken_by(other) }

  edit share = @shares.get_or_insert(next.turn.account, Share {})
  if share.rank() is some(rank) { _ = @by_rank.remove(rank) }
  _ = share.waiting.put(next.ticket, next.turn.url)
  if share.rank() is some(rank) { _ = @by_rank.put(rank, next.turn.account) }
}

fn Line.leave(edit self, gone: Waiting) {
  claim @taken == old @taken
    and every other: Text { @taken_by(other) == (old self).taken_by(other) }

  edit share = @shares[gone.turn.account]
  if share.rank() is some(rank) { _ = @by_rank.remove(rank) }
  _ = share.waiting.remove(gone.ticket)
  if share.rank() is some(rank) {
    _ = @by_rank.put(rank, gone.turn.account)
  } else if share.taken == 0 {
    @shares.swap_remove(gone.turn.account)
  }
}

fn Line.take_first(edit self) -> Text {
  claim @taken == old @taken + 1
  claim every other: Text {
    @taken_by(other) == (old self).taken_by(other)
      or (@taken_by(other) == (old self).taken_by(other) + 1
        and (old self).first_rank()?.taken == (old self).taken_by(other))
  }

  account = @by_rank.pop_first()?.value else panic("a turn is waiting")
  edit share = @shares[account]
  first = share.waiting.pop_first() else panic("an account that has a rank has a turn")
  share.taken += 1
  @taken += 1
  if share.rank() is some(rank) { _ = @by_rank.put(rank, account) }
  first.value
}

fn Line.give_back(edit self, account: Str) {
  claim @taken == old @taken - 1
    and every other: Text { @taken_by(other) <= (old self).taken_by(other) }

  edit share = @shares[account]
  if share.rank() is some(rank) { _ = @by_rank.remove(rank) }
  share.taken -= 1
  @taken -= 1
  if share.rank() is some(rank) {
    _ = @by_rank.put(rank, account)
  } else if share.taken == 0 {
    @shares.swap_remove(account)
  }
}

pub type Turns {
  places: Count,
  waiting: Map<Text, Waiting> = Map(),  // by address, whether they're due or not
  not_yet_due: SortedMap<Ticket, Text> = SortedMap.new(),
  healthy: Line = Line {},
  failing: Line = Line {},
  in_flight: Map<Text, Turn> = Map(),
  added: Size = 0,
}
  claim @healthy.taken + @failing.taken <= @places

  // The failing endpoints can't take every place, even with the help of any one account.
  claim if @places >= 8 {
    every account: Text { @failing.taken + @healthy.taken_by(account) < @places }
  }

  // Neither has more than three quarters.
  claim @failing.taken <= @places - @places / 4
  claim every account: Text { @healthy.taken_by(account) <= @places - @places / 4 }

pub fn Turns.new(places: Count) -> Turns { Turns { places } }

// An endpoint only has one turn, so it mustn't have a post in flight. If it's already waiting on
// behalf of the same account, it keeps its place in the line, unless it's now due sooner.
pub fn Turns.add(edit self, take turn: Turn) {
  if @waiting.get(turn.url)?.turn is some(had)
      and had.account == turn.account
      and had.due <= turn.due {
    return
  }

  @withdraw(turn.url)
  ticket = Ticket { due: turn.due, number: @added }
  @added += 1
  _ = @not_yet_due.put(ticket, turn.url)
  @waiting[copy turn.url] = Waiting { turn, ticket }
}

// Takes back the endpoint's turn, if it has one that hasn't been given a place.
pub fn Turns.withdraw(edit self, url: Str) {
  gone = @waiting.swap_remove(url) else return
  if @not_yet_due.remove(gone.ticket) is not none { return }
  if gone.turn.is_failing { @failing.leave(gone) } else { @healthy.leave(gone) }
}

pub fn Turns.places_taken(self) -> Int { @healthy.taken + @failing.taken }

pub fn Turns.is_empty(self) -> Bool {
  @not_yet_due.is_empty() and @healthy.shares.is_empty() and @failing.shares.is_empty()
}

// An account has to leave as many places free as it has taken, up to a quarter of them.
fn Turns.has_room_for(self, rank: Rank) -> Bool {
  @places - @places_taken() > min(rank.taken, @places / 4)
}

// Failing endpoints compete for an eighth of the places, so that a busy worker still retries them.
// Beyond that they rank last, as if they had taken every place.
fn Turns.failing_rank(self) -> Rank? {
  rank = try @failing.first_rank()
  if @failing.taken < max(@places / 8, 1) { rank } else { Rank { ..rank, taken: @places } }
}

// Returns the rank of the due turn that goes next, and whether it's a failing endpoint's. If
// there's no room for that one, there's none for any other.
fn Turns.next_up(self) -> (Rank, Bool)? {
  healthy = @healthy.first_rank()
  next = if @failing_rank() is some(failing) and not (healthy is some(rank) and rank < failing) {
    (failing, true)
  } else {
    (try healthy, false)
  }

  if @has_room_for(next.0) { next } else { none }
}

// Returns when to call `start_next`, or none if there's no point until a turn is added or finished.
pub fn Turns.next_due(self) -> Moment? {
  if @next_up() is some((rank, _)) { return rank.ticket.due }
  if @places_taken() < @places { @not_yet_due.first()?.key.due } else { none }
}

// Gives a place to a turn that's due, if there's room for one, and returns its address.
pub fn Turns.start_next(edit self, now: Moment) -> Text? {
  claim @places_taken() == old @places_taken() + Int(result is not none)

  while @not_yet_due.first() is some(soonest) and soonest.key.due <= now {
    next = @waiting[@not_yet_due.pop_first()?.value else panic("a turn is due")]
    if next.turn.is_failing { @failing.join(next) } else { @healthy.join(next) }
  }

  (_, is_failing) = try @next_up()
  url = if is_failing { @failing.take_first() } else { @healthy.take_first() }
  @in_flight[url] = @waiting.swap_remove(url)?.turn else panic("a turn in a line is waiting")
  url
}

// Frees the place that this endpoint was given.
pub fn Turns.finish(edit self, url: Str) {
  claim @places_taken() == old @places_taken() - 1

  turn = @in_flight.swap_remove(url) else panic("a reply follows a post")
  if turn.is_failing { @failing.give_back(turn.account) } else { @healthy.give_back(turn.account) }
}
