// A reply, read into a form that is easy to compare.

import json
import siphash
import splitmix

// Replies are compared by recursion, so their depth has to fit on the stack.
pub const max_levels = 1000

pub type Type = null | bool | number | string | list | object | not_json

pub type Value =
  // A scalar has one spelling for each value, so 1.0 is spelled as 1.
  | scalar(Type, Text)
  | list(List<Value>)
  // The keys are sorted, so the order in which they were sent can't affect any result.
  | object(Map<Text, Value>)
  // A reply that isn't JSON, such as an error page, is still a reply, and is compared whole.
  | not_json(List<u8>)

// A reply that can't be compared.
pub type Unreadable = too_deep | too_large

pub Unreadable is Shown {
  fn text(self) -> Text {
    match self {
      :too_deep => "a reply is nested more than {max_levels} levels deep"
      :too_large => "a reply is 1 GiB or more"
    }
  }
}

pub fn parse(reply: [u8]) -> Value fails Unreadable {
  options = json.Options { max_depth: max_levels, allow_duplicates: true }
  document = json.parse_with(reply, options) catch e {
    if e.cause is :too_deep { fail :too_deep }
    if e.cause is :too_large { fail :too_large }
    return :not_json(copy reply)
  }

  from_node(document.root())
}

// allow(may-not-terminate): the parser refused anything deeper than `max_levels`.
fn from_node(node: json.Node) -> Value {
  match node.value() {
    :null => :scalar(:null, "null")
    :bool(truth) => :scalar(:bool, "{truth}")
    :number(written) => :scalar(:number, normal_spelling(written))
    :text(text) if may_be_inexact(text) => :scalar(:string, exact(text, node.json()))
    :text(text) => :scalar(:string, text)
    :list(items) => :list(items.map(from_node))
    :object(entries) => {
      var members = entries.list()
      names = if members.any(each => may_be_inexact(each.name)) {
        exact_names(node, members)
      } else {
        []
      }

      for at, name in names { members[at].name = name }
      members.sort_by(each => each.name)

      var fields = Map<Text, Value>()
      for member in members { fields[member.name] = from_node(member.value) }
      :object(fields)
    }
    :missing | :raw => panic("the whole document was parsed")
  }
}

// The parser reads half a surrogate pair as U+FFFD, so only a string's JSON tells them apart.
const replacement = "\u{fffd}"

fn may_be_inexact(string: Str) -> Bool { string.contains(replacement) }

// Text can't hold half a pair, so such a string or key is kept as U+FFFD and then its JSON. So is
// one that could be mistaken for that.
fn exact(string: Str, written: Str) -> Text {
  if json.has_lone_surrogate(written) or kept_json(string) is not none {
    "{replacement}{written}"
  } else {
    string
  }
}

// The JSON of a string or key that is kept in that form.
pub fn kept_json(string: Str) -> Str? {
  rest = try string.strip_prefix(replacement)
  if rest.starts_with(`"`) { rest } else { none }
}

// The parser doesn't give a key's JSON, so it's cut from the object's, which has no whitespace.
fn exact_names(object: json.Node, members: [json.Member]) -> List<Text> {
  written = object.json()
  var names = List<Text>(), start = 1
  for member in members {
    var end = start + 1
    while written[end] != '"' {
      end += if written[end] == '\\' { 2 } else { 1 }
    }

    names.push(exact(member.name, written[start..end + 1]))
    start = end + `":`.size + member.value.json().size + ",".size
  }

  names
}

fn normal_spelling(number: Str) -> Text {
  // Most numbers are small integers, which can only be written in one way.
  if number.to_u64() is not none { return number }
  json.normalize(number) catch _ { panic("a JSON number is JSON") }
}

pub fn Value.type_of(self) -> Type {
  match self {
    :scalar(of_type, _) => of_type
    :list(_) => :list
    :object(_) => :object
    :not_json(_) => :not_json
  }
}

// A hash that ignores the order of keys and, if asked, of list items at every level. It only guides
// which items are paired, and is never taken as proof that two values are equal.
pub fn Value.digest(self, ignores_order: Bool = false) -> u64 {
  var sum = u64(Int(@type_of()))
  match self {
    :scalar(_, spelling) => sum = sum +% hash(spelling)
    :not_json(bytes) => sum = sum +% hash(bytes)
    :list(items) => for item in items {
      sum = sum +% item.digest(ignores_order)
      if not ignores_order { sum = splitmix.mix(sum) }
    }
    :object(fields) => for key, field in fields {
      sum = sum +% splitmix.mix(hash(key) ^ field.digest(ignores_order))
    }
  }

  splitmix.mix(sum +% splitmix.increment)
}

// Two values with one hash can be paired wrongly, which looks like noise in their contents. So this
// isn't FNV, whose collisions are easy to make. The key is fixed, so that batches can be merged.
pub fn hash(bytes: [u8], seed: u64 = 0) -> u64 {
  if bytes.size >= 8 { return siphash.siphash13([0; 16], seed, bytes) }

  // Most keys and numbers fit in one word with their size, which is quicker and can't collide.
  var word = u64(bytes.size)
  for byte in bytes { word = (word <<% 8) | u64(byte) }
  splitmix.mix(seed +% word +% splitmix.increment)
}
