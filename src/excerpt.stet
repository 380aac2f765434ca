// Short quotations of values, to show in a report.

import json
import ./value { Value, kept_json }

const max_bytes = 60

// How much of what two long strings share is shown before they part.
const lead_in_bytes = 12

// The start of the value's JSON.
pub fn of(value: Value) -> Text {
  var text = ""
  write(edit text, value)
  if text.size > max_bytes { "{text.first_bytes(max_bytes)}…" } else { text }
}

// Quotes two values that differ. Long strings are quoted from where they part.
pub fn of_pair(left: Value, right: Value) -> (Text, Text) {
  if (left, right) is (:scalar(:string, a), :scalar(:string, b)) {
    shared = a.common_prefix(b)
    if shared.size > max_bytes / 2 {
      start = shared.size - shared.last_bytes(lead_in_bytes).size
      return (of(:scalar(:string, "…{a[start..]}")), of(:scalar(:string, "…{b[start..]}")))
    }
  }

  (of(left), of(right))
}

// Stops soon after `max_bytes`, so that a large value costs no more than a small one.
fn write(edit text: Text, value: Value) {
  match value {
    :scalar(:string, string) => text.add(quote(string))
    :scalar(_, spelling) => text.add(spelling.first_bytes(max_bytes + 1))
    :not_json(bytes) =>
      text.add("not JSON: {json.quote(bytes.first_items(max_bytes).utf8_lossy())}")
    :list(items) => {
      text.push('[')
      for at, item in items {
        if text.size > max_bytes { return }
        if at > 0 { text.push(',') }
        write(edit text, item)
      }

      text.push(']')
    }
    :object(fields) => {
      text.push('{')
      for at in 0..fields.size {
        if text.size > max_bytes { return }
        if at > 0 { text.push(',') }
        text.add("{quote(fields.key_at(at))}:")
        write(edit text, fields.value_at(at))
      }

      text.push('}')
    }
  }
}

fn quote(string: Str) -> Text {
  if kept_json(string) is some(written) { return written.first_chars(max_bytes + 1) }
  json.quote(string.first_chars(max_bytes))
}
