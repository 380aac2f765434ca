// Short quotations of values, to show in a report.

import json
import ./value { Value, kept_json }

const max_bytes = 60

// How much of what two long values share is shown before they part.
const lead_in_bytes = 12

const not_json_opening = `not JSON: "`

// The start of the value's JSON.
pub fn of(value: Value) -> Text { cut(written(value, max_bytes)) }

// Quotes two values that differ. Long ones that begin alike are quoted from where they part.
pub fn of_pair(left: Value, right: Value) -> (Text, Text) {
  starts = (written(left, max_bytes), written(right, max_bytes))
  both_fit = max(starts.0.size, starts.1.size) <= max_bytes
  if both_fit or starts.0.common_prefix(starts.1).size <= max_bytes / 2 {
    return (cut(starts.0), cut(starts.1))
  }

  (a, b) = (written(left, no_limit), written(right, no_limit))
  shared = a.common_prefix(b)
  start = shared.size - shared.last_bytes(lead_in_bytes).size
  opening = match left.type_of() {
    :string => `"`
    :not_json => not_json_opening
    else => ""
  }

  (cut("{opening}…{a[start..]}"), cut("{opening}…{b[start..]}"))
}

fn cut(take text: Text) -> Text {
  if text.size > max_bytes { "{text.first_bytes(max_bytes)}…" } else { text }
}

const no_limit = 1 << 55

fn written(value: Value, limit: Size) -> Text {
  var text = ""
  write(edit text, value, limit)
  text
}

// Stops soon after `limit` bytes, so that the start of a large value costs no more than a small
// one.
fn write(edit text: Text, value: Value, limit: Size) {
  match value {
    :scalar(:string, string) => text.add(quote(string, limit))
    :scalar(_, spelling) => text.add(spelling.first_bytes(limit + 1))
    :not_json(bytes) => text.add("{not_json_opening}{escaped(bytes.first_items(limit))}\"")
    :list(items) => {
      text.push('[')
      for at, item in items {
        if text.size > limit { return }
        if at > 0 { text.push(',') }
        write(edit text, item, limit)
      }

      text.push(']')
    }
    :object(fields) => {
      text.push('{')
      for at in 0..fields.size {
        if text.size > limit { return }
        if at > 0 { text.push(',') }
        text.add("{quote(fields.key_at(at), limit)}:")
        write(edit text, fields.value_at(at), limit)
      }

      text.push('}')
    }
  }
}

fn quote(string: Str, limit: Size) -> Text {
  if kept_json(string) is some(kept) { return kept.first_chars(limit + 1) }
  json.quote(string.first_chars(limit))
}

// As inside a JSON string, but with an escape such as \xe9 for each byte that isn't UTF-8.
fn escaped(bytes: [u8]) -> Text {
  var text = "", start = 0
  while start < bytes.size {
    var end = start
    while bytes.decode_char(end) is some((_, size)) { end += size }

    quoted = json.quote(bytes[start..end].utf8_lossy())
    text.add(quoted[1..quoted.size - 1])
    if bytes.get(end) is some(stray) { text.add("\\x{Int(stray).hex(2)}") }
    start = end + 1
  }

  text
}
