// Measures how alike the items of two lists are. A clue is one scalar in one field of an item, such
// as `"cents": 7`, or the whole of an id. Items that share telling clues are probably the same.
// An id here is always a guess. What a caller gives is an identity, and the items then have names.

import splitmix
import ./value { Value, hash }

// Fields that usually say which item is meant. If one is unique, it outweighs several others.
const id_keys: List<Text> = ["id", "_id", "uuid", "key", "name", "sku"]

pub data Clue {
  field: Size,
  left_count: Int = 0,     // How many items on the left have this clue.
  right: List<Size> = [],  // Which items on the right do.
}

// What a field says of its item, to judge by its key.
type Meaning =
  | own_id
  | label     // A field called "name". An item can be renamed, so this is less sure than an id.
  | inner_id  // Either of those further in, which may be of something else, such as an owner.
  | other

fn meaning_of(key: Str, is_inner: Bool) -> Meaning {
  if not id_keys.has(key) { return :other }
  if is_inner { :inner_id } else if key == "name" { :label } else { :own_id }
}

type Field {
  meaning: Meaning,
  left_count: Int = 0,  // How many clues each side has in this field.
  right_count: Int = 0,
  shared_count: Int = 0,
  has_repeats: Bool = false,  // Two items of one list have the same clue in it.
}

fn Field.is_trusted_id(self) -> Bool {
  @meaning is not :other and not @has_repeats and @shared_count > 0
}

pub type Clues {
  pub readonly all: List<Clue>,
  pub readonly of_left: List<List<Size>>,  // For each item, its clues' indexes in order.
  pub readonly of_right: List<List<Size>>,
  pub readonly weights: List<F64>,  // For each clue, what it says for a pair that shares it.
  fields: List<Field>,
  holds_ids: List<Bool>,  // For each field, whether it's taken to tell which item this is.
}

// Which of the items' clues to gather. Reading only their own ids that are objects or lists is far
// quicker.
pub type Scope = all | compound_ids

pub fn gather(left: [Value], right: [Value], scope: Scope = :all) -> Clues {
  var index = Index {}
  of_left = left.map(item => index.clues_of(item, scope))
  of_right = right.map(item => index.clues_of(item, scope))

  var all = index.clues.values(), fields = index.fields.values()
  for clues in of_left {
    for clue in clues { all[clue].left_count += 1 }
  }

  for item, clues in of_right {
    for clue in clues { all[clue].right.push(item) }
  }

  for clue in all {
    edit field = fields[clue.field]
    field.left_count += clue.left_count
    field.right_count += clue.right.size
    field.shared_count += min(clue.left_count, clue.right.size)
    if max(clue.left_count, clue.right.size) > 1 { field.has_repeats = true }
  }

  var most_clues = 0
  for clues in of_left { most_clues = max(most_clues, clues.size) }

  list_size = max(left.size, right.size)
  weights = all.map(clue => weight(clue, fields[clue.field], list_size, most_clues))
  Clues { all, of_left, of_right, weights, holds_ids: guess_id_fields(fields), fields }
}

// Without a trusted id, a field is taken for one if no two items in a list have the same value
// there, and enough of its values are in both lists to show that they aren't made up for each
// reply.
fn guess_id_fields(fields: [Field]) -> List<Bool> {
  has_own_id = fields.any(field => field.is_trusted_id() and field.meaning is :own_id)
  trusted =
    fields.map(field => field.is_trusted_id() and not (has_own_id and field.meaning is :inner_id))
  if trusted.has(true) { return trusted }
  fields.map(field => {
    not field.has_repeats
      and field.shared_count >= max(2, min(field.left_count, field.right_count) / 2)
  })
}

// Added to a list's size, so that a clue which every item has still counts for a little.
const rarity_margin = 0.5

// So high that a field with half of its values in both lists has a 64th of a steady one's weight.
const steadiness_power = 6

// How much a match in a field with no repeats counts, against 1 for a steady field that has some.
const unique_field_factor = 1.25
const id_factor = 8.0
const min_id_factor = 1.5  // This has to be more than `unique_field_factor`.

// A clue counts for more if few items have it. It counts for far less if its field holds different
// values in the two lists, as a timestamp does, since a match there is probably chance. No two
// items share more than `most_clues`.
fn weight(clue: Clue, field: Field, list_size: Int, most_clues: Int) -> F64 {
  if not clue.is_shared() { return 0.0 }
  rarity = ((F64(list_size) + rarity_margin) / F64(max(clue.left_count, clue.right.size))).log2()
  steadiness = F64(field.shared_count) / F64(min(field.left_count, field.right_count))
  trust = steadiness.powi(steadiness_power)
  if field.has_repeats { return rarity * trust }
  if field.meaning is :other { return rarity * trust * unique_field_factor }

  // If one list has every id of the other, an id outweighs all of its item's other fields together.
  if steadiness == 1.0 and field.meaning is :own_id | :label {
    return rarity * id_factor * F64(most_clues)
  }

  // However few ids the lists share, one outweighs any other value. Otherwise an item would be
  // parted from itself by a change in that value, which would pass for the noise among strangers.
  rarity * max(trust * id_factor, min_id_factor)
}

pub fn Clue.is_shared(self) -> Bool { @left_count > 0 and not @right.is_empty() }

// Items with the same digest differ only in clues that the other list doesn't have at all.
pub fn Clues.digest(self, clues: [Size]) -> u64 {
  digest_where(clues, clue => @all[clue].is_shared())
}

// The same, but only of the fields in which no two items of a list have the same value.
pub fn Clues.digest_of_unique(self, clues: [Size]) -> u64 {
  digest_where(clues, clue => @all[clue].is_shared() and not @fields[@all[clue].field].has_repeats)
}

fn digest_where(clues: [Size], counts: fn(Size) -> Bool) -> u64 {
  var sum: u64 = 0
  for clue in clues {
    if counts(clue) { sum = sum +% splitmix.mix(u64(clue) +% splitmix.increment) }
  }

  sum
}

// A left and a right item that could be paired.
pub data Offer { left: Size, right: Size, likeness: F64 }

pub fn Clues.offer(self, left: Size, right: Size) -> Offer {
  Offer { left, right, likeness: @likeness(left, right) }
}

pub fn Clues.likeness(self, left: Size, right: Size) -> F64 {
  var total = 0.0
  @each_shared(left, right, clue => total += @weights[clue])
  total
}

pub fn Clues.shared_count(self, left: Size, right: Size) -> Int {
  var count = 0
  @each_shared(left, right, _ => count += 1)
  count
}

// Whether these are two different things, and not two versions of one thing.
pub fn Clues.are_strangers(self, left: Size, right: Size) -> Bool {
  if not @of_left[left].any(clue => @is_id(clue)) { return false }
  if not @of_right[right].any(clue => @is_id(clue)) { return false }
  not @share_id(left, right)
}

pub fn Clues.share_id(self, left: Size, right: Size) -> Bool {
  var is_shared = false
  @each_shared(left, right, clue => if @is_id(clue) { is_shared = true })
  is_shared
}

fn Clues.is_id(self, clue: Size) -> Bool { @holds_ids[@all[clue].field] }

fn Clues.each_shared(self, left: Size, right: Size, visit: fn(Size)) {
  others = @of_right[right]
  for clue in @of_left[left] {
    if others.get(others.partition_point(other => other < clue)) == clue { visit(clue) }
  }
}

// Numbers the fields and the clues, which it knows by their hashes.
type Index { fields: Map<u64, Field> = Map(), clues: Map<u64, Clue> = Map() }

const whole_item: u64 = 0  // The hash of the field that holds all the others.

fn Index.clues_of(edit self, item: Value, scope: Scope) -> List<Size> {
  var clues = List<Size>()
  match scope {
    :all => _ = @collect(item, whole_item, :other, edit clues)
    :compound_ids => @collect_compound_ids(item, edit clues)
  }

  clues.sort()
  clues.dedup()
  clues
}

// Returns a hash of the field and its whole value, so that ids within ids are only read once.
fn Index.collect(
  edit self,
  value: Value,
  field: u64,
  meaning: Meaning,
  edit clues: List<Size>,
) -> u64 {
  inner = splitmix.mix(field +% splitmix.increment)
  var whole = inner +% u64(Int(value.type_of()))
  match value {
    :object(members) => for key, member in members {
      part = @collect(member, hash(key, inner), meaning_of(key, field != whole_item), edit clues)
      whole = splitmix.mix(whole +% part)
    }
    :list(items) => for item in items {
      whole = splitmix.mix(whole +% @collect(item, inner, :other, edit clues))
    }
    :scalar(_, _) | :not_json(_) => whole = inner ^ value.digest()
  }

  if meaning is not :other or value is not :object(_) | :list(_) {
    clues.push(@number(whole, field, meaning))
  }

  whole
}

fn Index.collect_compound_ids(edit self, item: Value, edit clues: List<Size>) {
  :object(members) = item else return
  for key in id_keys {
    if members.get(key) is some(id) and id is :object(_) | :list(_) {
      clues.push(@number(hash(key, id.digest()), hash(key), meaning_of(key, is_inner: false)))
    }
  }
}

fn Index.number(edit self, clue: u64, field: u64, meaning: Meaning) -> Size {
  @clues.position_or_insert(clue, Clue {
    field: @fields.position_or_insert(field, Field { meaning }),
  })
}
