// What the claims about a report mean by a path. This reads paths from their text, and shares
// nothing with the code that collapses them, so that a slip there can't change what's promised.

import ./diff { Aspect }
import ./evidence { Seen }

// Where the path's last step begins.
pub spec fn last_step_at(path: [u8]) -> Int? { path.find_last_where(byte => byte is '.' | '[') }

pub spec fn is_key(step: [u8]) -> Bool { step.starts_with(".") and step != ".?" }

pub spec fn is_name(step: [u8]) -> Bool { step.starts_with("[=") }

spec fn ends_with_wildcard(shown: [u8], step: [u8]) -> Bool {
  (is_key(step) and shown.ends_with(".*")) or (is_name(step) and shown.ends_with("[]"))
}

// Whether `shown` is the path, with a `*` or `[]` in place of none or some of its keys and names.
pub spec fn stands_for(shown: [u8], path: [u8]) -> Bool {
  decreases path.size

  if shown == path { return true }
  at = last_step_at(path) else return false
  (parent, step) = (path[..at], path[at..])
  (shown.ends_with(step) and stands_for(shown[..shown.size - step.size], parent))
    or (ends_with_wildcard(shown, step) and stands_for(shown[..shown.size - 2], parent))
}

// What's judged of a key or name: whether it's there, or anything that it holds.
pub type Subject = presence | contents

pub spec fn subject_of(aspect: Aspect) -> Subject {
  if aspect is :presence { :presence } else { :contents }
}

// Whether the path's last key or name was seen just once, or was declared interchangeable. Its
// contents also lack a history if the old copies never both had it.
pub spec fn lacks_history(
  path: [u8],
  subject: Subject,
  seen: Map<Text, Seen>,
  interchangeable: [Text],
) -> Bool {
  (any at, times in seen {
    at == path
      and (times.requests <= 1 or (subject is :contents and times.uncompared >= times.requests))
  })
    or any declared in interchangeable {
      (declared.ends_with(".*") or declared.ends_with("[]")) and stands_for(declared, path)
    }
}

// Like `stands_for`, but a key or name that has a history can't be replaced.
pub spec fn keeps_history(
  shown: [u8],
  path: [u8],
  subject: Subject,
  seen: Map<Text, Seen>,
  interchangeable: [Text],
) -> Bool {
  decreases path.size

  if shown == path { return true }
  at = last_step_at(path) else return false
  (parent, step) = (path[..at], path[at..])
  (shown.ends_with(step)
      and keeps_history(shown[..shown.size - step.size], parent, :contents, seen, interchangeable))
    or (ends_with_wildcard(shown, step)
      and lacks_history(path, subject, seen, interchangeable)
      and keeps_history(shown[..shown.size - 2], parent, :contents, seen, interchangeable))
}

// Whether the path goes through `.?`, where keys that only one reply has are compared.
pub spec fn is_among_unmatched_keys(path: [u8]) -> Bool {
  decreases path.size

  at = last_step_at(path) else return false
  path[at..] == ".?" or is_among_unmatched_keys(path[..at])
}

// Whether the path is `top`, or is `top` and then more steps. A route has no `$`, and no steps.
pub spec fn is_at_or_below(path: [u8], top: [u8]) -> Bool {
  top.has('$') and path.starts_with(top) and (path.size == top.size or path[top.size] is '.' | '[')
}

pub proof fn add_step(shown: [u8], path: [u8], at: Int) {
  require last_step_at(path) == at, stands_for(shown, path[..at])

  claim stands_for(shown + path[at..], path)
  claim if is_key(path[at..]) { stands_for(shown + ".*", path) }
  claim if is_name(path[at..]) { stands_for(shown + "[]", path) }
}

pub proof fn add_own_step(
  shown: [u8],
  path: [u8],
  at: Int,
  subject: Subject,
  seen: Map<Text, Seen>,
  interchangeable: [Text],
) {
  require last_step_at(path) == at,
    keeps_history(shown, path[..at], :contents, seen, interchangeable)

  claim keeps_history(shown + path[at..], path, subject, seen, interchangeable)
  claim if is_key(path[at..]) and lacks_history(path, subject, seen, interchangeable) {
    keeps_history(shown + ".*", path, subject, seen, interchangeable)
  }

  claim if is_name(path[at..]) and lacks_history(path, subject, seen, interchangeable) {
    keeps_history(shown + "[]", path, subject, seen, interchangeable)
  }
}

// Whether noise on `other` may count as the path's own. It may if they're the same path, apart from
// keys and names of the path that have no history, and its items that have no name.
pub spec fn shares_history(
  path: [u8],
  other: [u8],
  subject: Subject,
  seen: Map<Text, Seen>,
  interchangeable: [Text],
) -> Bool {
  any own: Text {
    keeps_history(own, path, subject, seen, interchangeable) and stands_for(own, other)
  }
}

// Whether every key and name in the path has a history.
pub spec fn keeps_coming_back(
  path: [u8],
  subject: Subject,
  seen: Map<Text, Seen>,
  interchangeable: [Text],
) -> Bool {
  decreases path.size

  at = last_step_at(path) else return true
  step = path[at..]
  step != ".*"
    and not ((is_key(step) or is_name(step))
      and lacks_history(path, subject, seen, interchangeable))
    and keeps_coming_back(path[..at], :contents, seen, interchangeable)
}

// Whether the path goes through a nameless item, and `other` through a named one of the same list.
pub spec fn is_nameless_beside(path: [u8], other: [u8]) -> Bool {
  any at in 0..min(path.size, other.size) { parts_at_name(path, other, at) }
}

spec fn parts_at_name(path: [u8], other: [u8], at: Int) -> Bool {
  0 <= at
    and at + 2 <= min(path.size, other.size)
    and path[..at] == other[..at]
    and path[at..at + 2] == "[]"
    and other[at..at + 2] == "[="
}

pub proof fn shares_with_none(
  path: [u8],
  other: [u8],
  subject: Subject,
  seen: Map<Text, Seen>,
  interchangeable: [Text],
) {
  require keeps_coming_back(path, subject, seen, interchangeable)

  about shares_history(path, other, subject, seen, interchangeable)

  claim if shares_history(path, other, subject, seen, interchangeable) {
    other == path or is_nameless_beside(path, other)
  }

  prove every own: Text {
    if keeps_history(own, path, subject, seen, interchangeable) { own == path }
  } by {
    nothing_replaced(own, path, subject, seen, interchangeable)
  }

  stands_for_itself(path, other, subject, seen, interchangeable)
}

proof fn nothing_replaced(
  own: [u8],
  path: [u8],
  subject: Subject,
  seen: Map<Text, Seen>,
  interchangeable: [Text],
) {
  require keeps_coming_back(path, subject, seen, interchangeable)
  decreases path.size

  claim if keeps_history(own, path, subject, seen, interchangeable) { own == path }

  if last_step_at(path) is some(at) and own.ends_with(path[at..]) {
    nothing_replaced(
      own[..own.size - (path.size - at)],
      path[..at],
      :contents,
      seen,
      interchangeable,
    )
  }
}

proof fn stands_for_itself(
  path: [u8],
  other: [u8],
  subject: Subject,
  seen: Map<Text, Seen>,
  interchangeable: [Text],
) {
  require keeps_coming_back(path, subject, seen, interchangeable)
  decreases other.size

  claim if stands_for(path, other) { other == path or is_nameless_beside(path, other) }

  if last_step_at(other) is some(at) and path.ends_with(other[at..]) {
    start = path.size - (other.size - at)
    stands_for_itself(path[..start], other[..at], :contents, seen, interchangeable)
  }

  if last_step_at(other) is some(at) and is_name(other[at..]) and path.ends_with("[]") {
    stands_for_itself(path[..path.size - 2], other[..at], :contents, seen, interchangeable)
  }
}
