// Decides when to cut the history back.
part of dispatcher

// Cuts the history back. That takes a write, so it's only done ten times in each `keep`.
pub fn Dispatcher.forget_if_due(edit self, now: Moment) {
  claim ledger.keeps_history(old @ledger, @ledger, now - old @ledger.keep)
  claim keeps_holds(old @ledger, @ledger)

  before = now - @ledger.keep
  if max(before - @cut_back_to, @cut_back_to - before) <= @ledger.keep / 10 { return }
  @cut_back_to = before
  if @ledger.aging.has_older(before) { @change(:forgot(before)) }
}

// Returns when to wake for the next cut, which a tiny `keep` mustn't make a busy loop of.
fn Dispatcher.next_cut(self) -> Moment {
  @cut_back_to + @ledger.keep + max(@ledger.keep / 10, 1s) + 1us
}
