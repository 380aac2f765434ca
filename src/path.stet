// Paths are text, such as `GET /orders $.items[].price`. A character that could be mistaken for
// punctuation is percent-encoded, so two places never share a path.

import ./rules

// What identifies an item. A number is in its one spelling, so names are compared by value.
pub type Name = string(Text) | number(Text)

pub type Step =
  | key(Text)
  | item            // Any item of a list.
  | named(Name)     // The items of a list that have this name.
  | unmatched_item  // An item that the other reply's list doesn't have.
  | any_key         // Any of an object's changing keys.
  | unmatched_key   // A key that the other reply's object doesn't have.

const separators = ascii_set(".[")
const plain_in_key = ascii_set_where(c => c is ' '..='~' and c is not '.' | '[' | '*' | '?' | '%')
const plain_in_name = ascii_set_where(c => plain_in_key.has(c) and c != '"')
const plain_in_route = ascii_set_where(c => c is ' '..='~' and c is not '$' | '%')

// The path of a whole reply.
pub fn root(route: Str) -> Text {
  if route.is_empty() { return "$" }
  var path = ""
  add_escaped(edit path, route, plain_in_route)
  path + " $"
}

pub fn add_key(edit path: Text, key: Str) {
  path.push('.')
  add_escaped(edit path, key, plain_in_key)
}

pub fn add_step(edit path: Text, step: Step) {
  match step {
    :key(key) => add_key(edit path, key)
    :item => path.add("[]")
    :named(:string(string)) => add_name(edit path, `[="`, string, `"]`)
    :named(:number(number)) => add_name(edit path, "[=", number, "]")
    :unmatched_item => path.add("[?]")
    :any_key => path.add(".*")
    :unmatched_key => path.add(".?")
  }
}

fn add_name(edit path: Text, opening: Str, spelling: Str, closing: Str) {
  path.add(opening)
  add_escaped(edit path, spelling, plain_in_name)
  path.add(closing)
}

pub fn child(parent: Str, step: Step) -> Text {
  var path: Text = parent
  add_step(edit path, step)
  path
}

// Undoes `child`. Returns none for a root.
pub fn split_last(path: Str) -> (Str, Step)? {
  claim never panics
  claim if result is some((parent, step)) {
    rules.last_step_at(path) == parent.size
      and parent == path[..parent.size]
      and (step is :unmatched_key) == (path[parent.size..] == ".?")
      and (step is not :key(_) or rules.is_key(path[parent.size..]))
      and (step is not :named(_) or rules.is_name(path[parent.size..]))
  }

  steps = try path.cut('$').1
  at = try steps.bytes.find_last_where(byte => separators.has(byte))
  step: Step = match steps[at..] {
    "[]" => :item
    "[?]" => :unmatched_item
    ".*" => :any_key
    ".?" => :unmatched_key
    written if written.starts_with("[=") => :named(try read_name(written))
    else => :key(try (try steps[at..].strip_prefix(".")).percent_decode())
  }

  (path[..path.size - steps.size + at], step)
}

// If the path ends in a name, returns its list's path and that step as it's written.
pub fn split_name(path: Str) -> (Str, Str)? {
  if not path.ends_with("]") { return none }
  some((list_path, :named(_))) = split_last(path) else return none
  (list_path, path[list_path.size..])
}

pub fn has_name(path: Str) -> Bool { (path.cut('$').1 else "").contains("[=") }

// Whether the path is one of `tops`, or is below one by whole steps.
pub fn is_within(path: Str, tops: Set<Text>) -> Bool {
  claim result == any top in tops { rules.is_at_or_below(path, top) }

  root_at = path.bytes.find('$') else return false  // A `.` or `[` in a route isn't a step.
  for at in root_at..path.size {
    if separators.has(path[at]) and tops.has(path[..at]) { return true }
  }

  tops.has(path)
}

fn read_name(step: Str) -> Name? {
  written = try (try step.strip_prefix("[=")).strip_suffix("]")
  quoted = written.strip_prefix(`"`) else return Name.number(try written.percent_decode())
  Name.string(try (try quoted.strip_suffix(`"`)).percent_decode())
}

// Reads a path that has no route. Returns none unless it's written just as `child` would write it.
pub fn parse(written: Str) -> List<Step>? {
  var steps = List<Step>(), rewritten = root("")
  for each in written_steps(written) {
    step = (try split_last("${each}")).1
    add_step(edit rewritten, step)
    steps.push(step)
  }

  if rewritten == written { steps } else { none }
}

// The number of steps from the root.
pub fn depth(path: Str) -> Int {
  steps = path.cut('$').1 else ""
  steps.bytes.count(byte => separators.has(byte))
}

// Each step from the root, as it's written.
pub fn written_steps(path: Str) -> List<Str> {
  var rest = path.cut('$').1 else "", steps = List<Str>()
  while rest.bytes.find_last_where(byte => separators.has(byte)) is some(at) {
    steps.push(rest[at..])
    rest = rest[..at]
  }

  steps.reversed()
}

fn add_escaped(edit path: Text, name: Str, plain: AsciiSet) {
  if name.bytes.skip(0, plain) == name.size { return path.add(name) }

  for char in name.chars {
    is_plain = if Int(char) < 128 {
      plain.has(u8(Int(char)))
    } else {
      not char.is_unsafe_to_print()
    }

    if is_plain {
      path.push_char(char)
    } else {
      for byte in "{char}".bytes { path.add("%{Int(byte).hex(2).upper_ascii()}") }
    }
  }
}
