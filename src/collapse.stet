// Learns which keys are data, such as ids, and not the names of fields. Each such key is replaced
// by `*`, so that the paths under all of them become one. Every item's name is replaced by `[]`.

import ./diff { Aspect, Site }
import ./evidence { Evidence, Seen }
import ./path
import ./rules

// A key with a digit in it is called an id here, and any other a word. A record can have many
// optional fields, so it takes much more to show that words are data. The README gives these rules.
const min_ids = 4
const min_words = 16
const min_word_turnover = 5  // Times as many different words as an object has keys.
const min_made_up_words = 8

// Where the report counts a path.
pub data Placement {
  path: Text,

  // An *own path* is the same, but with each key or name that has a history left in. Paths that
  // share one are judged by themselves too, so that noise under one key can't excuse another's.
  // These two differ if the last key or name has a history only of its presence.
  for_presence: Text,
  for_contents: Text,
}

pub fn Placement.own_path(self, aspect: Aspect) -> Str {
  if aspect is :presence { @for_presence } else { @for_contents }
}

pub data Collapsed {
  // For each path in the evidence. It's none under a `?` among keys that don't change.
  placements: Map<Text, Placement?> = Map(),
  seen: Map<Text, Seen> = Map(),          // For each collapsed path.
  with_changing_keys: Set<Text> = Set(),  // The collapsed paths of such objects.
  with_names: Set<Text> = Set(),          // Those of lists in which some item had a name.
}

// Returns none for what only matters among changing keys, if the object has none.
pub fn Collapsed.placement(self, site: Site) -> read Placement? {
  claim @placements.has(site.path) and result == @placed(site)

  found = try @placements[site.path]
  if site.aspect is :key_count and not @with_changing_keys.has(found.path) { return none }
  found
}

// The positions of the steps in a collapsed path that lead into a list with names.
pub fn Collapsed.named_levels(self, collapsed_path: Str) -> List<Size> {
  var levels = List<Size>(), end = collapsed_path.size
  if @with_names.is_empty() { return levels }

  for level, step in reverse path.written_steps(collapsed_path) {
    end -= step.size
    if @with_names.has(collapsed_path[..end]) { levels.push(level) }
  }

  levels
}

pub spec fn Collapsed.placed(self, site: Site) -> Placement? {
  some(some(found)) = @placements.get(site.path) else return none
  if site.aspect is :key_count and not @with_changing_keys.has(found.path) { return none }
  found
}

// The path is only changed as the rules allow, and is only left out if it goes through a `.?`.
pub spec fn is_fair(
  placement: Placement?,
  of_path: Str,
  evidence: Evidence,
  interchangeable: [Text],
) -> Bool {
  found = placement else return rules.is_among_unmatched_keys(of_path)
  rules.stands_for(found.path, of_path)
    and rules.stands_for(found.for_contents, of_path)
    and rules.stands_for(found.for_presence, of_path)
    and rules.keeps_history(found.for_contents, of_path, :contents, evidence.seen, interchangeable)
    and rules.keeps_history(found.for_presence, of_path, :presence, evidence.seen, interchangeable)
}

pub spec fn Collapsed.is_fair(self, evidence: Evidence, interchangeable: [Text]) -> Bool {
  every each_path, placement in @placements {
    is_fair(placement, each_path, evidence, interchangeable)
  }
}

// Each level is done before the next, so that the objects under collapsed keys are studied as one.
// `interchangeable` has paths such as `$.users.*` or `$.ads[]`, whose keys or names are anonymous.
pub fn collapse(evidence: Evidence, interchangeable: [Text] = []) -> Collapsed {
  claim result.is_fair(evidence, interchangeable)

  var levels = List<List<Str>>()
  for each_path, _ in evidence.seen {
    depth = path.depth(each_path)
    levels.grow_to(depth + 1, [])
    levels[depth].push(each_path)
  }

  var collapsed = Collapsed {}
  for level in levels { collapsed.add_level(level, evidence, interchangeable) }

  collapsed
}

fn Collapsed.add_level(edit self, level: [Str], evidence: Evidence, interchangeable: [Text]) {
  proved require @is_fair(evidence, interchangeable)
  claim @is_fair(evidence, interchangeable)

  objects = study_objects(level, evidence, self, interchangeable)
  for object_path, census in objects {
    if census.keys.any((key, _) => census.role(key) is not :fixed) {
      @with_changing_keys.add(object_path)
    }
  }

  lists = study_lists(level, evidence, self)
  for list_path, _ in lists { @with_names.add(list_path) }

  var placed = List<(Str, Placement?)>()
  for each_path in level {
    invariant every (done, placement) in placed {
      is_fair(placement, done, evidence, interchangeable)
    }

    placed.push((each_path, place(each_path, objects, lists, self, evidence, interchangeable)))
  }

  for (each_path, placement) in take placed {
    invariant @is_fair(evidence, interchangeable)

    if placement is some(found) {
      @seen.get_or_insert(found.path, Seen {}).add(evidence.seen[each_path])
    }

    @placements[each_path] = placement
  }
}

fn place(
  each_path: Str,
  objects: Map<Text, Census>,
  lists: Map<Text, Roll>,
  collapsed: Collapsed,
  evidence: Evidence,
  interchangeable: [Text],
) -> Placement? {
  proved require collapsed.is_fair(evidence, interchangeable)
  proved require is_counted(each_path, objects, evidence, collapsed)
  proved require are_declared(objects, interchangeable)
  claim is_fair(result, each_path, evidence, interchangeable)

  (parent_path, step) = path.split_last(each_path)
    else return Placement { path: each_path, for_presence: each_path, for_contents: each_path }
  parent = try collapsed.placements[parent_path]
  if step is :unmatched_key and not collapsed.with_changing_keys.has(parent.path) { return none }

  last = each_path[parent_path.size..]
  role: Role = match step {
    :key(key) => objects[parent.path].role(key)
    :named(_) if interchangeable.has(parent.path + "[]") => :anonymous
    :named(_) => lists[parent.path].role(last, evidence.seen[each_path])
    else => :fixed
  }

  proof rules.add_step(parent.path, each_path, parent_path.size)
  proof rules.add_step(parent.for_contents, each_path, parent_path.size)
  proof rules.add_own_step(
    parent.for_contents, each_path, parent_path.size, :presence, evidence.seen, interchangeable,
  )
  proof rules.add_own_step(
    parent.for_contents, each_path, parent_path.size, :contents, evidence.seen, interchangeable,
  )

  wildcard: Str = if step is :named(_) { "[]" } else { ".*" }
  Placement {
    path: parent.path + if role is :fixed { last } else { wildcard },
    for_presence: parent.for_contents + if role is :anonymous { wildcard } else { last },
    for_contents: parent.for_contents
      + if role is :anonymous | :uncompared { wildcard } else { last },
  }
}

// The names in the lists at one path, as their steps are written.
type Roll {
  first_marks: Map<Text, u64?> = Map(),
  recurring: Set<Text> = Set(),
  compared: Set<Text> = Set(),  // Both old copies have had these in some list.
}

// `seen` is of the name in just one of the lists.
fn Roll.role(self, name: Str, seen: Seen) -> Role {
  if seen.requests <= 1 and not @recurring.has(name) { return :anonymous }
  if seen.is_compared() or @compared.has(name) { :changing } else { :uncompared }
}

// Takes a roll of the names that end the paths in `level`, for each collapsed path above them.
fn study_lists(level: [Str], evidence: Evidence, collapsed: Collapsed) -> Map<Text, Roll> {
  var lists = Map<Text, Roll>()
  for each_path in level {
    (parent_path, name) = path.split_name(each_path) else continue
    parent = collapsed.placements[parent_path]?.path else continue
    edit roll = lists.get_or_insert(parent, Roll {})
    mark = evidence.marks.get(each_path)
    if evidence.seen[each_path].requests > 1
        or (roll.first_marks.get(name) is some(first) and (mark is none or mark != first)) {
      roll.recurring.add(name)
    }

    if evidence.seen[each_path].is_compared() { roll.compared.add(name) }
    _ = roll.first_marks.get_or_insert(name, mark)
  }

  lists
}

// Takes a census of the keys that end the paths in `level`, for each collapsed path above them.
fn study_objects(
  level: [Str],
  evidence: Evidence,
  collapsed: Collapsed,
  interchangeable: [Text],
) -> Map<Text, Census> {
  claim every each_path in level { is_counted(each_path, result, evidence, collapsed) }
  claim are_declared(result, interchangeable)

  var objects = Map<Text, Census>()
  for at, each_path in level {
    invariant every done in level[..at] { is_counted(done, objects, evidence, collapsed) }
    invariant are_declared(objects, interchangeable)

    some((parent_path, :key(key))) = path.split_last(each_path) else continue
    parent = collapsed.placements[parent_path]?.path else continue
    edit census = objects.get_or_insert_by(parent, () => Census {
      objects: collapsed.seen[parent].as_object,
      is_interchangeable: interchangeable.has(parent + ".*"),
    })

    edit history = census.keys.get_or_insert(key, History {})
    history.seen += evidence.seen[each_path].requests
    if evidence.seen[each_path].is_compared() { history.is_compared = true }
    if evidence.tallies.get(Site { path: each_path, aspect: :presence }) is some(tally) {
      history.in_one_old_copy += tally.old_differed
    }
  }

  for _, edit census in objects { census.count_rare_keys() }
  objects
}

// If the path ends in a key, that key's history includes the path's requests.
spec fn is_counted(
  each_path: Str,
  objects: Map<Text, Census>,
  evidence: Evidence,
  collapsed: Collapsed,
) -> Bool {
  some((parent_path, :key(key))) = path.split_last(each_path) else return true
  some(some(parent)) = collapsed.placements.get(parent_path) else return true
  objects.get(parent.path) is some(census)
    and census.keys.get(key) is some(history)
    and evidence.seen.get(each_path) is some(seen)
    and history.seen >= seen.requests
    and (history.is_compared or seen.uncompared >= seen.requests)
}

spec fn are_declared(objects: Map<Text, Census>, interchangeable: [Text]) -> Bool {
  every object_path, census in objects {
    not census.is_interchangeable
      or any declared in interchangeable { declared == object_path + ".*" }
  }
}

type Role =
  | fixed       // It stays in the path.
  | changing    // It's collapsed, but what the old copies did under it still counts by itself.
  | uncompared  // The old copies never both had it, so only its presence counts by itself.
  | anonymous   // It's collapsed, and is judged with all the others.

type History { seen: Size = 0, in_one_old_copy: Int = 0, is_compared: Bool = false }

// The keys of the objects at one path.
type Census {
  objects: Int,
  is_interchangeable: Bool = false,
  keys: Map<Text, History> = Map(),
  total_seen: Int = 0,
  ids: Int = 0,  // These three count different rare keys.
  words: Int = 0,
  made_up_words: Int = 0,
}

fn Census.count_rare_keys(edit self) {
  claim identical(@keys, old @keys) and @is_interchangeable == old @is_interchangeable

  for key, history in @keys {
    @total_seen += history.seen
    if not is_rare(history, @objects) { continue }
    if is_id(key) {
      @ids += 1
    } else {
      @words += 1
      if history.seen == 1 and history.in_one_old_copy == 1 { @made_up_words += 1 }
    }
  }
}

fn Census.role(self, key: Str) -> Role {
  claim if result is :anonymous {
    @is_interchangeable or (@keys.get(key) is some(known) and known.seen == 1)
  }

  claim if result is :uncompared { @keys.get(key) is some(known) and not known.is_compared }

  if @is_interchangeable { return :anonymous }

  history = @keys[key]
  if not is_rare(history, @objects) { return :fixed }

  if is_id(key) {
    if @ids < min_ids { return :fixed }
    if history.seen == 1 { return :anonymous }
    return if history.is_compared { :changing } else { :uncompared }
  }

  // Unless words are made up, even one that was seen once is judged by itself.
  are_made_up = @made_up_words >= min_made_up_words
  if history.seen == 1 and are_made_up { return :anonymous }
  if @words < min_words or @words < min_word_turnover * (@total_seen / @objects) { return :fixed }
  if are_made_up and not history.is_compared { :uncompared } else { :changing }
}

fn is_rare(history: History, objects: Int) -> Bool { history.seen <= objects / 2 }

fn is_id(key: Str) -> Bool { key.bytes.any(byte => byte.is_digit()) }
