// What the claims about a report mean by a path. This reads paths from their text, and shares
// nothing with the code that collapses them, so that a slip there can't change what's promised.

import ./evidence { Seen }

// Where the path's last step begins.
pub spec fn last_step_at(path: [u8]) -> Int? { path.find_last_where(byte => byte is '.' | '[') }

pub spec fn is_key(step: [u8]) -> Bool { step.starts_with(".") and step != ".?" }

// Whether `shown` is the path, with a `*` in place of none or some of its keys.
pub spec fn stands_for(shown: [u8], path: [u8]) -> Bool {
  decreases path.size

  if shown == path { return true }
  at = last_step_at(path) else return false
  (parent, step) = (path[..at], path[at..])
  (shown.ends_with(step) and stands_for(shown[..shown.size - step.size], parent))
    or (is_key(step) and shown.ends_with(".*") and stands_for(shown[..shown.size - 2], parent))
}

// Whether the path's last key was seen just once, or the caller declared it interchangeable.
pub spec fn lacks_history(path: [u8], seen: Map<Text, Seen>, interchangeable: [Text]) -> Bool {
  (any at, times in seen { at == path and times.requests <= 1 })
    or any declared in interchangeable { declared.ends_with(".*") and stands_for(declared, path) }
}

// Like `stands_for`, but a key that has a history can't be replaced.
pub spec fn keeps_history(
  shown: [u8],
  path: [u8],
  seen: Map<Text, Seen>,
  interchangeable: [Text],
) -> Bool {
  decreases path.size

  if shown == path { return true }
  at = last_step_at(path) else return false
  (parent, step) = (path[..at], path[at..])
  (shown.ends_with(step)
      and keeps_history(shown[..shown.size - step.size], parent, seen, interchangeable))
    or (is_key(step)
      and lacks_history(path, seen, interchangeable)
      and shown.ends_with(".*")
      and keeps_history(shown[..shown.size - 2], parent, seen, interchangeable))
}

// Whether the path goes through `.?`, where keys that only one reply has are compared.
pub spec fn is_among_unmatched_keys(path: [u8]) -> Bool {
  decreases path.size

  at = last_step_at(path) else return false
  path[at..] == ".?" or is_among_unmatched_keys(path[..at])
}

pub proof fn add_step(shown: [u8], path: [u8], at: Int) {
  require last_step_at(path) == at, stands_for(shown, path[..at])

  claim stands_for(shown + path[at..], path)
  claim if is_key(path[at..]) { stands_for(shown + ".*", path) }
}

pub proof fn add_own_step(
  shown: [u8],
  path: [u8],
  at: Int,
  seen: Map<Text, Seen>,
  interchangeable: [Text],
) {
  require last_step_at(path) == at, keeps_history(shown, path[..at], seen, interchangeable)

  claim keeps_history(shown + path[at..], path, seen, interchangeable)
  claim if is_key(path[at..]) and lacks_history(path, seen, interchangeable) {
    keeps_history(shown + ".*", path, seen, interchangeable)
  }
}
