import random
import ./filling { parse_kept }

fn named(name: Str) -> Piece { :named(Placeholder { name }) }
fn given(name: Str, value: Str) -> Binding { Binding { name, value, until: 9 } }

test "a placeholder is a name or a star, in braces" {
  expect parse(`/a/{Id_7} {*}`) == [:text("/a/"), named("Id_7"), :space, :anything]
  expect parse(`{{a}}é{b}`) == [:text(`{`), named("a"), :text("}é"), named("b")]
}

test "every other brace is plain text" {
  label = each(`{}`, `{a`, `a}`, `{a-b}`, `{a b}`, `{é}`, `{**}`, `{*a}`, `{"key":1}`, `{`)
  expect parse(label).all(piece => piece is :text(_) | :space)
}

test "with no values, a label is shown as it was drawn" (label: Text) {
  expect fill(parse(label), []) == label
}

test "values are filled in once, and other placeholders are left" {
  values = [given("a", `{b}`), given("b", "2")]
  expect fill(parse(`{a} {b}/{B} {*} {b}`), values) == `{b} 2/{B} {*} 2`
}

// Each way is shown as the values that it has, in the order that they were taken.
fn ways(drawn: Str, logged: Str, values: [Binding] = []) -> List<Text> {
  fit(parse_kept(drawn, until: 9), logged, values)
    .map(way => way.map(each => each.value).join(","))
    .sorted()
}

test "a value has one or more characters, with no space or slash" {
  expect ways(`get /{id}`, "get /17") == ["17"]
  expect ways(`get /{id}`, each("get /", "get /1 7", "get /1/7", "get 17")) == []
  expect ways(`{a}{b}`, "注é文") == ["注,é文", "注é,文"]
  expect ways(`{a}{b}`, "é") == []
}

test "a star stands for any text, and the space beside an empty one doesn't count" {
  expect ways(`error {*}`, each("error", "error 5", "error a/b c")) == [""]
  expect ways(each(`a {*} b`, `a {*} {*} b`, `{*} a b`, `a{*}b`, `a {*}b`), "a b") == [""]
  expect ways(each(`a {*} b`, `a {*}`, `{*} b`, `a {*}b`), "ab") == []
  expect ways(`{*} {*}`, "") == [""]
}

test "every way to split a label counts" { expect ways(`{a}-{b}`, "x-y-z") == ["x,y-z", "x-y,z"] }

test "every use of a name has to agree" {
  expect ways(`{a}-{a}`, "x-y-x-y") == ["x-y"]
  expect ways(`{a}-{a}`, "x-y") == []
  expect ways(`{a} {b}`, "1 2", [given("b", "2")]) == ["2,1"]
  expect ways(`{a} {b}`, each("1 3", "1 22"), [given("b", "2")]) == []
}

test "braces in the log are plain text" {
  expect ways(`{a} {a}`, `{b} {b}`) == [`{b}`]
  expect ways(each(`x`, `{a} {a}`), each(`{*}`, `1 {a}`)) == []
}

test "many stars don't take long" { expect ways(`{*}a`.repeat(20) + "b", "a".repeat(2000)) == [] }

fn compare_with_model(drawn: Str, logged: Str, values: [Binding]) {
  found = fit(parse_kept(drawn, until: 9), logged, values).map(way => by_name(way))
  expected = filling.ways_to_fill(drawn, logged, by_name(values))
  expect found.size == expected.size and expected.all(way => found.has(way))
}

test "a label fits in just the ways that it can be filled in" (seed: u64) {
  var rng = random.new(seed)
  for _ in 0..20 {
    drawn = filling.any_drawn(edit rng, 5)
    logged = filling.any_logged(edit rng, drawn)
    compare_with_model(drawn, logged, [given("b", "x"), given("c", "x-")][..rng.below(3)])
  }
}

test "quotes and colons may be in a value, except for a quote and then a colon" (seed: u64) {
  var rng = random.new(seed)
  drawn = each(`{a}`, `{a}{b}`, `{*}{a}{*}`, `{a}:{*}`, `{*}"{a}`, `{*}":{a},{*}`)
  compare_with_model(drawn, filling.any_text(edit rng, [`"`, ":", `":`, ",", "x"], 5), [])
}

test "one name's values don't multiply the ways, whatever text and stars follow it" (seed: u64) {
  var rng = random.new(seed)
  (field, item, after) = each(
    (` {id} `, "N x ", [`{*}`, `{*} `, ` {*} `, " ", "x", "done"]),
    (`"id":{id},`, `{"id":N,"qty":1},`, [`{*}`, `{*},`, `{*}"`, `"qty":`, "}", "done"]),
  )

  count = 60
  logged = List.filled_by(count, id => item.replace("N", "{id}")).join("") + "done"
  pieces =
    parse_kept(`{*}` + field + filling.any_text(edit rng, after.map(x => "{x}"), 5), until: 9)
  var found = Set.of([Partial { end: 0, values: [] }])
  for index, piece in pieces {
    found = past_piece(found, piece, pieces[index + 1..], logged)
    expect found.size <= 5 * count  // A few for each item, and not one for each pair of them.
  }
}

fn by_name(values: [Binding]) -> filling.Values { Map.of(values, each => (each.name, each.value)) }
