// What a caller says identifies the items of a list.

import json
import ./path { Name }
import ./value { Value }

// Only `new` makes one, so a triple can't hold one that isn't well formed.
pub type Identity {
  pub readonly path: Text,
  pub readonly field: Text,
  steps: List<Text>,  // The path's, as they're written.
  keys: List<Text>,   // From an item to its field.
}

pub Identity is Equal

pub Identity is Shown {
  fn text(self) -> Text { "{@path} by {@field}" }
}

// An identity as its caller wrote it.
pub data Written { path: Text, field: Text }

pub data BadIdentity { path: Text, field: Text, reason: Text }

pub BadIdentity is Shown {
  fn text(self) -> Text {
    "{json.quote(@path)} by {json.quote(@field)} isn't an identity: {@reason}"
  }
}

const path_rule = "its path has to be $ and then any keys, .* and [], written as in a report"
const field_rule = "its field has to be keys with dots between them, written as in a report"

// `list_path` has no route, as in `$.shops.*.orders[].lines`. `field` may be nested, as `sku.id`
// is.
pub fn Identity.new(list_path: Str, field: Str) -> Identity fails BadIdentity {
  steps = steps_of(list_path) else fail BadIdentity { path: list_path, field, reason: path_rule }
  keys = keys_of(field) else fail BadIdentity { path: list_path, field, reason: field_rule }
  Identity { path: list_path, field, steps, keys }
}

fn steps_of(list_path: Str) -> List<Text>? {
  steps = try path.parse(list_path)
  if not steps.all(step => step is :key(_) | :any_key | :item) { return none }
  steps.map(step => path.child("", step))
}

fn keys_of(field: Str) -> List<Text>? {
  if field.is_empty() { return none }

  var keys = List<Text>()
  for step in try path.parse("$.{field}") {
    :key(key) = step else return none
    keys.push(key)
  }

  keys
}

// The position of the identity that decides for the list at this path, which may have a route.
pub fn find_deciding(identities: [Identity], list_path: Str) -> Size? {
  if identities.is_empty() { return none }
  steps = path.written_steps(list_path)
  identities.find_where(each => each.matches(steps))
}

fn Identity.matches(self, steps: [Str]) -> Bool {
  if steps.size != @steps.size { return false }
  for level, wanted in @steps {
    is_match = match wanted {
      "[]" => steps[level].starts_with("[")
      ".*" => steps[level].starts_with(".")
      else => steps[level] == wanted
    }

    if not is_match { return false }
  }

  true
}

// Adds the position of each identity that names an item in this part of a reply. The comparison
// can't say that, since it doesn't look into what only one reply has.
// allow(may-not-terminate): each call is on a part of the last one's value, within `max_levels`.
pub fn find_used(identities: [Identity], value: Value, edit here: Text, edit used: Set<Size>) {
  if used.size == identities.size { return }

  size = here.size
  if value is :object(fields) {
    for key, field in fields {
      path.add_key(edit here, key)
      find_used(identities, field, edit here, edit used)
      here.truncate(size)
    }
  } else if value is :list(items) {
    if find_deciding(identities, here) is some(at)
        and items.any(item => identities[at].name_of(item) is not none) {
      used.add(at)
    }

    path.add_step(edit here, :item)
    for item in items { find_used(identities, item, edit here, edit used) }
    here.truncate(size)
  }
}

internal fn Identity.name_of(self, item: Value) -> Name? { name_at(item, @keys) }

// allow(may-not-terminate): each call is on a part of the last one's value, within `max_levels`.
fn name_at(value: Value, keys: [Text]) -> Name? {
  match (value, keys.first()) {
    (:object(fields), some(key)) => name_at(try fields.get(key), keys[1..])
    (:scalar(:string, spelling), none) => Name.string(spelling)
    (:scalar(:number, spelling), none) => Name.number(spelling)
    else => none
  }
}
