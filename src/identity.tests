import ./value

test "a path that a report wouldn't write for a list is refused" {
  bad = each(
    "headers[",
    "",
    "headers",
    "$headers",
    "$.a[",
    "$.a[0]",
    "$[]a",
    "$[?]",
    "$.?",
    "$[=7].a",
    "$.a*",
    "$.a%",
    "$.%61",
    "$.a\n",
    "GET /a $.b",
  )

  expect Identity.new(bad, "name") fails BadIdentity { .. }
}

test "a field that isn't just keys is refused" {
  expect Identity.new("$", each("", "*", "a.*", "a[]", "a[0].b", "?", "%")) fails BadIdentity { .. }
}

test "a refusal quotes the identity" {
  message = "{Identity.new("headers[", "name")}" catch e { "{e}" }
  expect message.starts_with(`"headers[" by "name" isn't an identity: its path has to be`)
}

test "any key can be given, as a report writes it" (key: Text) {
  at = path.child("$", :key(key))
  given = Identity.new(at, path.child("item", :key(key)))
  expect find_deciding([given], at) == 0
  expect given.name_of(value.parse("\{\"item\": \{{json.quote(key)}: 7}}")) == Name.number("7")
}

fn deciding(list_path: Str) -> Size? {
  find_deciding(["$", "$.a.b", "$.*.b", "$.a[]"].map(each => Identity.new(each, "id")), list_path)
}

test deciding {
  "$"             => 0
  "GET /v1.2/a $" => 0
  "$.a"           => none
  "$.a.b"         => 1
  "$.a.bc"        => none
  "$.c.b"         => 2
  "$.?.b"         => 2
  "$[].b"         => none
  "$.a[]"         => 3
  "$.a[=7]"       => 3
  "$.a[?]"        => 3
  "$.a[][]"       => none
}

fn name(item: Str) -> Name? { Identity.new("$", "a.id").name_of(value.parse(item)) }

test name {
  `{"a": {"id": 1.0}}`      => Name.number("1")
  `{"a": {"id": "\u0031"}}` => Name.string("1")
  `{"a": {"id": ""}}`       => Name.string("")
  `{"a": {"id": null}}`     => none
  `{"a": {"id": true}}`     => none
  `{"a": {"id": [1]}}`      => none
  `{"a": [{"id": 1}]}`      => none
  `{"a": 1, "a.id": 1}`     => none
  "1"                       => none
}
