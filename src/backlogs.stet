// How the ledger's deliveries and its endpoints' backlogs have to agree.
import ./endpoints { Endpoint, Key }
import ./ledger { Delivery }

pub spec fn is_pending_at(deliveries: Map<Key, Delivery>, key: Key, url: Str) -> Bool {
  deliveries.get(key) is some(delivery) and delivery.status is :pending and delivery.url == url
}

pub spec fn backlog_at(endpoints: Map<Text, Endpoint>, url: Str) -> [Key] {
  if endpoints.get(url) is some(endpoint) { endpoint.backlog.into_list() } else { [] }
}

pub spec fn each_waits_once(
  deliveries: Map<Key, Delivery>,
  endpoints: Map<Text, Endpoint>,
) -> Bool {
  every url: Text, key: Key {
    backlog_at(endpoints, url).count_of(key) == Int(is_pending_at(deliveries, key, url))
  }
}

// Tests that rule in one pass, for a snapshot that's being read.
pub fn check_backlogs(deliveries: Map<Key, Delivery>, endpoints: Map<Text, Endpoint>) -> Bool {
  claim result == each_waits_once(deliveries, endpoints)
  claim never panics

  var is_found = List.filled(deliveries.size, false)
  for url, endpoint in endpoints {
    invariant every key: Key {
      if deliveries.position(key) is some(at) {
        is_found[at]
          == (not _rest.has(deliveries[key].url)
            and backlog_at(endpoints, deliveries[key].url).count_of(key) > 0)
      }
    }

    invariant every other: Text, key: Key {
      _rest.has(other)
        or backlog_at(endpoints, other).count_of(key) <= Int(is_pending_at(deliveries, key, other))
    }

    if not mark_backlog(deliveries, url, endpoint.backlog, edit is_found) { return false }
  }

  deliveries.all(
    (key, delivery) => delivery.status is not :pending
      or (deliveries.position(key) is some(at) and is_found[at])
  )
}

// Marks each of the backlog's deliveries by its position in `deliveries`. Returns false if one
// comes twice, or isn't pending at this address.
fn mark_backlog(
  deliveries: Map<Key, Delivery>,
  url: Str,
  backlog: Deque<Key>,
  edit is_found: [Bool],
) -> Bool {
  proved require is_found.size == deliveries.size
  proved require every key: Key {
    if deliveries.position(key) is some(at) and deliveries[key].url == url { not is_found[at] }
  }

  claim result == every key: Key {
    backlog.into_list().count_of(key) <= Int(is_pending_at(deliveries, key, url))
  }

  claim if result {
    every key: Key {
      if deliveries.position(key) is some(at) {
        is_found[at] == ((old is_found)[at] or backlog.into_list().count_of(key) > 0)
      }
    }
  }

  claim never panics

  spec keys = backlog.into_list()
  for i in 0..backlog.size {
    invariant every key: Key {
      keys[..i].count_of(key) <= Int(is_pending_at(deliveries, key, url))
    }

    invariant every key: Key {
      if deliveries.position(key) is some(at) {
        is_found[at] == ((old is_found)[at] or keys[..i].count_of(key) > 0)
      }
    }

    key = backlog[i]
    at = deliveries.position(key) else return false
    delivery = deliveries.value_at(at)
    if delivery.status is not :pending or delivery.url != url or is_found[at] { return false }
    is_found[at] = true
  }

  true
}
