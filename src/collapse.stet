// Replaces each key that's data, such as an id, by `*`, so that the paths under all of them become
// one. Every item's name is replaced by `[]`.

import ./census { Census, is_id }
import ./diff { Aspect, Site }
import ./evidence { Evidence, Seen }
import ./history { Extent, History }
import ./path
import ./rules

// Where the report counts a path.
pub data Placement {
  path: Text,

  // An *own path* is the same, but with each key or name that has a history left in. Paths that
  // share one are judged by themselves too, so that noise under one key can't excuse another's.
  // These two differ if the last key or name has a history only of its presence.
  for_presence: Text,
  for_contents: Text,
}

pub fn Placement.own_path(self, aspect: Aspect) -> Str {
  if aspect is :presence { @for_presence } else { @for_contents }
}

pub data Collapsed {
  // For each path in the evidence. It's none under a `?` among keys that don't change.
  placements: Map<Text, Placement?> = Map(),
  seen: Map<Text, Seen> = Map(),          // For each collapsed path.
  with_changing_keys: Set<Text> = Set(),  // The collapsed paths of such objects.
  with_names: Set<Text> = Set(),          // Those of lists in which some item had a name.
}

// Returns none for what only matters among changing keys, if the object has none.
pub fn Collapsed.placement(self, site: Site) -> read Placement? {
  claim @placements.has(site.path) and result == @placed(site)

  found = try @placements[site.path]
  if site.aspect is :key_count and not @with_changing_keys.has(found.path) { return none }
  found
}

// The positions of the steps in a collapsed path that lead into a list with names.
pub fn Collapsed.named_levels(self, collapsed_path: Str) -> List<Size> {
  var levels = List<Size>(), end = collapsed_path.size
  if @with_names.is_empty() { return levels }

  for level, step in reverse path.written_steps(collapsed_path) {
    end -= step.size
    if @with_names.has(collapsed_path[..end]) { levels.push(level) }
  }

  levels
}

pub spec fn Collapsed.placed(self, site: Site) -> Placement? {
  some(some(found)) = @placements.get(site.path) else return none
  if site.aspect is :key_count and not @with_changing_keys.has(found.path) { return none }
  found
}

// The path is only changed as the rules allow, and is only left out if it goes through a `.?`.
pub spec fn is_fair(
  placement: Placement?,
  of_path: Str,
  evidence: Evidence,
  interchangeable: [Text],
) -> Bool {
  found = placement else return rules.is_among_unmatched_keys(of_path)
  rules.stands_for(found.path, of_path)
    and rules.stands_for(found.for_contents, of_path)
    and rules.stands_for(found.for_presence, of_path)
    and rules.keeps_history(found.for_contents, of_path, :contents, evidence.seen, interchangeable)
    and rules.keeps_history(found.for_presence, of_path, :presence, evidence.seen, interchangeable)
}

pub spec fn Collapsed.is_fair(self, evidence: Evidence, interchangeable: [Text]) -> Bool {
  every each_path, placement in @placements {
    is_fair(placement, each_path, evidence, interchangeable)
  }
}

// Each level is done before the next, so that the objects under collapsed keys are studied as one.
// `interchangeable` has paths such as `$.users.*` or `$.ads[]`, whose keys or names are anonymous.
pub fn collapse(evidence: Evidence, interchangeable: [Text] = []) -> Collapsed {
  claim result.is_fair(evidence, interchangeable)

  var levels = List<List<Str>>()
  for each_path, _ in evidence.seen {
    depth = path.depth(each_path)
    levels.grow_to(depth + 1, [])
    levels[depth].push(each_path)
  }

  var collapsed = Collapsed {}
  collapsed.placements.reserve(evidence.seen.size)
  for level in levels { collapsed.add_level(level, evidence, interchangeable) }

  collapsed
}

fn Collapsed.add_level(edit self, level: [Str], evidence: Evidence, interchangeable: [Text]) {
  proved require @is_fair(evidence, interchangeable)
  claim @is_fair(evidence, interchangeable)

  censuses = take_censuses(level, evidence, self, interchangeable)
  for parent_path, census in censuses {
    if census.has_changing_keys() { @with_changing_keys.add(parent_path) }
    if not census.names.is_empty() { @with_names.add(parent_path) }
  }

  var placed = List<(Str, Placement?)>()
  for each_path in level {
    invariant every (done, placement) in placed {
      is_fair(placement, done, evidence, interchangeable)
    }

    placed.push((each_path, place(each_path, censuses, self, evidence, interchangeable)))
  }

  for (each_path, placement) in take placed {
    invariant @is_fair(evidence, interchangeable)

    if placement is some(found) {
      @seen.get_or_insert(found.path, Seen {}).add(evidence.seen[each_path])
    }

    @placements[each_path] = placement
  }
}

fn place(
  each_path: Str,
  censuses: Map<Text, Census>,
  collapsed: Collapsed,
  evidence: Evidence,
  interchangeable: [Text],
) -> Placement? {
  proved require collapsed.is_fair(evidence, interchangeable)
  proved require is_counted(each_path, censuses, evidence, collapsed)
  proved require are_declared(censuses, interchangeable)
  claim is_fair(result, each_path, evidence, interchangeable)

  (parent_path, step) = path.split_last(each_path)
    else return Placement { path: each_path, for_presence: each_path, for_contents: each_path }
  parent = try collapsed.placements[parent_path]
  if step is :unmatched_key and not collapsed.with_changing_keys.has(parent.path) { return none }

  last = each_path[parent_path.size..]
  extent: Extent? = match step {
    :key(key) => censuses[parent.path].extent_of_key(key)
    :named(_) => censuses[parent.path].extent_of_name(last)
    else => none
  }

  proof rules.add_step(parent.path, each_path, parent_path.size)
  proof rules.add_step(parent.for_contents, each_path, parent_path.size)
  proof rules.add_own_step(
    parent.for_contents, each_path, parent_path.size, :presence, evidence.seen, interchangeable,
  )
  proof rules.add_own_step(
    parent.for_contents, each_path, parent_path.size, :contents, evidence.seen, interchangeable,
  )

  // A step with no extent isn't collapsed, and so stays in all three paths.
  wildcard: Str = if step is :named(_) { "[]" } else { ".*" }
  Placement {
    path: parent.path + if extent is none { last } else { wildcard },
    for_presence: parent.for_contents + if extent is some(:nothing) { wildcard } else { last },
    for_contents: parent.for_contents
      + if extent is some(:nothing | :presence) { wildcard } else { last },
  }
}

// Takes a census of the keys and names that end the paths in `level`, for each collapsed path above
// them.
fn take_censuses(
  level: [Str],
  evidence: Evidence,
  collapsed: Collapsed,
  interchangeable: [Text],
) -> Map<Text, Census> {
  claim every each_path in level { is_counted(each_path, result, evidence, collapsed) }
  claim are_declared(result, interchangeable)

  var censuses = Map<Text, Census>()
  for at, each_path in level {
    invariant every done in level[..at] { is_counted(done, censuses, evidence, collapsed) }
    invariant are_declared(censuses, interchangeable)

    (parent_path, step) = path.split_last(each_path) else continue
    if step is not :key(_) | :named(_) { continue }
    parent = collapsed.placements[parent_path]?.path else continue
    edit census = censuses.get_or_insert_by(parent, () => Census {
      objects: collapsed.seen[parent].as_object,
      are_keys_interchangeable: interchangeable.has(parent + ".*"),
      are_names_interchangeable: interchangeable.has(parent + "[]"),
    })

    seen = evidence.seen[each_path]
    if step is :key(key) {
      census.keys.get_or_insert(key, History {}).add(seen, mark: none)
      if not is_id(key) and is_disputed(each_path, evidence) { census.disputed_words.add(key) }
    } else {
      name = each_path[parent_path.size..]
      census.names.get_or_insert(name, History {}).add(seen, evidence.marks.get(each_path))
    }
  }

  for _, edit census in censuses { census.totals = census.count_totals() }
  censuses
}

// Whether only one old copy had the path, in some request.
fn is_disputed(each_path: Str, evidence: Evidence) -> Bool {
  evidence.tallies.get(Site { path: each_path, aspect: :presence }) is some(tally)
    and tally.old_differed > 0
}

// If the path ends in a key or a name, that one's history includes what was seen of the path.
spec fn is_counted(
  each_path: Str,
  censuses: Map<Text, Census>,
  evidence: Evidence,
  collapsed: Collapsed,
) -> Bool {
  (parent_path, step) = path.split_last(each_path) else return true
  if step is not :key(_) | :named(_) { return true }
  some(some(parent)) = collapsed.placements.get(parent_path) else return true
  census = censuses.get(parent.path) else return false
  found = if step is :key(key) {
    census.keys.get(key)
  } else {
    census.names.get(each_path[parent_path.size..])
  }

  found is some(history) and evidence.seen.get(each_path) is some(seen) and history.includes(seen)
}

spec fn are_declared(censuses: Map<Text, Census>, interchangeable: [Text]) -> Bool {
  every parent, census in censuses {
    (not census.are_keys_interchangeable
        or any declared in interchangeable { declared == parent + ".*" })
      and (not census.are_names_interchangeable
        or any declared in interchangeable { declared == parent + "[]" })
  }
}
