// Learns which keys are data, such as ids, and not the names of fields. Each such key is replaced
// by `*`, so that the paths under all of them become one.

import ./diff { Site }
import ./evidence { Evidence, Seen }
import ./path { Step }

// A key with a digit in it is called an id here, and any other a word. A record can have many
// optional fields, so it takes much more to show that words are data. The README gives these rules.
const min_ids = 4
const min_words = 16
const min_word_turnover = 5  // Times as many different words as an object has keys.
const min_made_up_words = 8

// Where the report counts a path.
pub data Placement {
  path: Text,
  // The same, with a `*` only for each key that has no history. Paths that share this are judged
  // by themselves too, so that noise under one key that keeps coming back can't excuse another.
  own_path: Text,
}

pub data Collapsed {
  // For each path in the evidence. It's none under a `?` among keys that don't change.
  placements: Map<Text, Placement?> = Map(),
  seen: Map<Text, Seen> = Map(),          // For each collapsed path.
  with_changing_keys: Set<Text> = Set(),  // The collapsed paths of such objects.
}

// Returns none for what only matters among changing keys, if the object has none.
pub fn Collapsed.placement(self, site: Site) -> Placement? {
  claim @placements.has(site.path) and result == @placed(site)

  found = try @placements[site.path]
  if site.aspect is :key_count and not @with_changing_keys.has(found.path) { return none }
  found
}

pub spec fn Collapsed.placed(self, site: Site) -> Placement? {
  some(some(found)) = @placements.get(site.path) else return none
  if site.aspect is :key_count and not @with_changing_keys.has(found.path) { none } else { found }
}

// Each level is done before the next, so that the objects under collapsed keys are studied as one.
// `interchangeable` has paths such as `$.users.*`, whose keys are all anonymous.
pub fn collapse(evidence: Evidence, interchangeable: [Text] = []) -> Collapsed {
  var levels = List<List<Str>>()
  for each_path, _ in evidence.seen {
    depth = path.depth(each_path)
    levels.grow_to(depth + 1, [])
    levels[depth].push(each_path)
  }

  var collapsed = Collapsed {}
  for level in levels {
    var objects = study_objects(level, evidence, collapsed)
    for object_path, edit census in objects {
      census.is_interchangeable = interchangeable.has(path.child(object_path, :any_key))
      if census.keys.any((key, _) => census.role(key) is not :fixed) {
        collapsed.with_changing_keys.add(object_path)
      }
    }

    for each_path in level {
      placement = place(each_path, objects, collapsed)
      if placement is some(found) {
        collapsed.seen.get_or_insert(found.path, Seen {}).add(evidence.seen[each_path])
      }

      collapsed.placements[each_path] = placement
    }
  }

  collapsed
}

fn place(each_path: Str, objects: Map<Text, Census>, collapsed: Collapsed) -> Placement? {
  (parent_path, step) = path.split_last(each_path)
    else return Placement { path: each_path, own_path: each_path }
  parent = try collapsed.placements[parent_path]
  if step is :unmatched_key and not collapsed.with_changing_keys.has(parent.path) { return none }

  role: Role = if step is :key(key) { objects[parent.path].role(key) } else { :fixed }
  Placement {
    path: path.child(parent.path, if role is :fixed { step } else { :any_key }),
    own_path: path.child(parent.own_path, if role is :anonymous { :any_key } else { step }),
  }
}

// Takes a census of the keys that end the paths in `level`, for each collapsed path above them.
fn study_objects(level: [Str], evidence: Evidence, collapsed: Collapsed) -> Map<Text, Census> {
  var objects = Map<Text, Census>()
  for each_path in level {
    some((parent_path, :key(key))) = path.split_last(each_path) else continue
    parent = collapsed.placements[parent_path]?.path else continue
    edit census =
      objects.get_or_insert_by(parent, () => Census { objects: collapsed.seen[parent].as_object })
    edit history = census.keys.get_or_insert(key, History {})
    history.seen += evidence.seen[each_path].requests
    if evidence.tallies.get(Site { path: each_path, aspect: :presence }) is some(tally) {
      history.in_one_old_copy += tally.counts.old_differed
    }
  }

  for _, edit census in objects { census.count_rare_keys() }
  objects
}

type Role =
  | fixed      // It stays in the path.
  | changing   // It's collapsed, but what the old copies did under it still counts by itself.
  | anonymous  // It's collapsed, and is judged with all the others.

type History { seen: Int = 0, in_one_old_copy: Int = 0 }

// The keys of the objects at one path.
type Census {
  objects: Int,
  is_interchangeable: Bool = false,
  keys: Map<Text, History> = Map(),
  total_seen: Int = 0,
  ids: Int = 0,  // These three count different rare keys.
  words: Int = 0,
  made_up_words: Int = 0,
}

fn Census.count_rare_keys(edit self) {
  for key, history in @keys {
    @total_seen += history.seen
    if not is_rare(history, @objects) { continue }
    if is_id(key) {
      @ids += 1
    } else {
      @words += 1
      if history.seen == 1 and history.in_one_old_copy == 1 { @made_up_words += 1 }
    }
  }
}

fn Census.role(self, key: Str) -> Role {
  if @is_interchangeable { return :anonymous }

  history = @keys[key]
  if not is_rare(history, @objects) { return :fixed }

  if is_id(key) {
    if @ids < min_ids { return :fixed }
    return if history.seen == 1 { :anonymous } else { :changing }
  }

  if history.seen == 1 and @made_up_words >= min_made_up_words { return :anonymous }
  if @words >= min_words and @words >= min_word_turnover * (@total_seen / @objects) {
    :changing
  } else {
    :fixed
  }
}

fn is_rare(history: History, objects: Int) -> Bool { history.seen <= objects / 2 }

fn is_id(key: Str) -> Bool { key.bytes.any(byte => byte.is_digit()) }
