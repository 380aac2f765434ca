// Finds what a caller gave that had no effect, and so was probably mistyped.

import ./collapse { Collapsed }
import ./evidence { Evidence }
import ./report { Options }

// An identity that named no item, or an interchangeable or muted path that matched nothing.
pub data Unused {
  path: Text,
  field: Text? = none,  // Only an identity has one.
}

pub Unused is Shown {
  fn text(self) -> Text {
    if @field is some(field) { "{@path} by {field}" } else { @path }
  }
}

pub fn find(evidence: Evidence, collapsed: Collapsed, options: Options) -> List<Unused> {
  var found = List<Unused>()
  for written, usage in evidence.identities {
    if usage.used == 0 {
      found.push(Unused { path: written.path, field: written.field })
    }
  }

  for path in options.interchangeable {
    can_match = path.ends_with(".*") or path.ends_with("[]")
    if not (can_match and collapsed.seen.has(path)) { found.push(Unused { path }) }
  }

  // If a path was compared, so was each one above it.
  for path in options.muted {
    if not collapsed.seen.has(path) { found.push(Unused { path }) }
  }

  // A key can have " by " in it, so two of these can have the same text.
  found.sort_by(each => ("{each}", each.path.size))
  found.dedup()
  found
}
