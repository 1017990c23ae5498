fn named(name: Str) -> Piece { :named(Placeholder { name, until: 9 }) }
fn given(name: Str, value: Str) -> Binding { Binding { name, value, until: 9 } }

test "a placeholder is a name or a star, in braces" {
  expect parse(`/a/{Id_7} {*}`, 9) == [:text("/a/"), named("Id_7"), :space, :anything]
  expect parse(`{{a}}é{b}`, 9) == [:text(`{`), named("a"), :text("}é"), named("b")]
}

test "every other brace is plain text" {
  label = each(`{}`, `{a`, `a}`, `{a-b}`, `{a b}`, `{é}`, `{**}`, `{*a}`, `{"key":1}`, `{`)
  expect parse(label, 9).all(piece => piece is :text(_) | :space)
}

test "with no values, a label is shown as it was drawn" (label: Text) {
  expect fill(parse(label, 9), []) == label
}

test "values are filled in once, and other placeholders are left" {
  values = [given("a", `{b}`), given("b", "2")]
  expect fill(parse(`{a} {b}/{B} {*} {b}`, 9), values) == `{b} 2/{B} {*} 2`
}
