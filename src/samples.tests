// Values that several modules' tests use.
import ./pacing { Policy, Reply }
import ./subscriptions { Event, Name }

pub const keep = 1h

pub const policy = Policy {
  timeout: 10s,
  first_delay: 1s,
  pause_after: 4,
  probe_every: 1m,
  max_failures: 8,
  give_up_after: 10m,
}

pub const start = Moment.epoch()

pub fn status(code: u16) -> Reply { :status(code, 0s) }

pub fn event(id: Name, account: Name = "ann") -> Event {
  Event { id, account, kind: "invoice.paid", payload: "1" }
}
