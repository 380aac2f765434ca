test "paths read as one would write them" {
  expect child(child(child(root(""), :key("items")), :item), :key("名前")) == "$.items[].名前"
  expect child(root("GET /v1.2/orders"), :any_key) == "GET /v1.2/orders $.*"
}

test "a key can't pass for punctuation, or reach a terminal" {
  expect child("$", :key("a.b[]")) == "$.a%2Eb%5B]"
  expect child("$", :key("*")) == "$.%2A"
  expect child("$", :key("\n")) == "$.%0A"
}

test "a name can't pass for punctuation, or for another name" {
  expect child("$", :named(:number("7"))) == "$[=7]"
  expect child("$", :named(:string("7"))) == `$[="7"]`
  expect child("$", :named(:number("-1.5"))) == "$[=-1%2E5]"
  expect child("$", :named(:string("a\"].b[\n"))) == `$[="a%22]%2Eb%5B%0A"]`
}

test "any path can be taken apart again" (route: Text, steps: List<Step>) {
  var path = root(route)
  expect split_last(path) is none
  for step in steps {
    next = child(path, step)
    (parent, last) = try split_last(next)
    expect parent == path and last == step
    path = next
  }

  expect depth(path) == steps.size
  expect written_steps(path).map(step => "{step}") == steps.map(step => child("", step))
}

test "a path is within another only by whole steps" {
  path = "GET /v1.2/a[0] $.timing[].db_ms"
  var tops = List<Text>()
  for size in 0..=path.size {
    if is_within(path, Set.of([copy path[..size]])) { tops.push(path[..size]) }
  }

  expect tops == ["GET /v1.2/a[0] $", "GET /v1.2/a[0] $.timing", "GET /v1.2/a[0] $.timing[]", path]
}

test "a wildcard covers only itself" {
  (top, path) = each(("$.*", "$.a"), ("$.*", "$.?"), ("$[]", "$[?]"), ("$[=1]", "$[]"))
  expect not is_within(path, Set.of([copy top]))
  expect is_within("{top}.b", Set.of([copy top]))
}
