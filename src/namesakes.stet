// Namesakes are the paths at which one request had the same name, in different lists. They share a
// mark, so that if the lists are collapsed into one, the name doesn't pass for one that came back.

import ./diff { Visited }
import ./path
import ./value

// A mark is a hash of the paths that share it. So if two requests give the same mark, each of those
// paths was seen twice.
pub fn marks_of(visited: Visited) -> Map<Text, u64> {
  var namesakes = Map<(Int, Str), List<Str>>()
  for each_path, _ in visited {
    (list_path, name) = path.split_name(each_path) else continue
    namesakes.get_or_insert((path.depth(list_path), name), []).push(each_path)
  }

  var marks = Map<Text, u64>()
  for _, paths in namesakes {
    if paths.size == 1 { continue }
    var sum: u64 = 0
    for each_path in paths { sum = sum +% value.hash(each_path) }
    for each_path in paths { marks[each_path] = sum }
  }

  marks
}

// A path with two marks was seen twice, so either would do. The least is the same in any order.
pub fn merge(edit total: Map<Text, u64>, more: Map<Text, u64>) {
  for each_path, mark in more {
    edit kept = total.get_or_insert(each_path, mark)
    kept = min(kept, mark)
  }
}
