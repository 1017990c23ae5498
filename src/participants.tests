// Returns the participants and the numbers of the lines that are left, or else the mistake.
fn read(drawing: Str) -> Text {
  var rows = grid.read_rows(drawing)
  found = take_from(edit rows, comments: []) catch e { return "{e}" }
  listed = found.map(participant => "{participant.name}@{participant.column}").join(", ")
  "{listed} {rows.map(row => row.line_number)}"
}

test "a name may have a space in it" {
  expect read("Web App  DB\n   |     |\n   |     |") == "Web App@3, DB@9 [2, 3]"
}

test "names may be in boxes, and be repeated at the bottom" {
  drawing = """
    ┌────┐ +-----+
    │ A  │ | Bob |
    └──┬─┘ +--+--+
       │      |
    ┌──┴─┐ +--+--+
    │ A  │ | Bob |
    └────┘ +-----+
    """
  expect read(drawing) == "A@3, Bob@10 [4]"
  expect read("A  B\n|  |\nA  B") == "A@0, B@3 [2]"
}

test "other names at the bottom aren't taken for a repeat" {
  expect read("A  B\n|  |\nB  A") == "A@0, B@3 [2, 3]"
}

test "each name needs a line of its own" {
  expect read("A  B\n|") == "1:4: expected one vertical line just below the name \"B\", but found 0"
  expect read("A") == "1:1: expected one vertical line just below the name \"A\", but found 0"
  expect read("A|B\n |") == "1:3: expected one vertical line just below the name \"B\", but found 0"
  expect read("A B\n| |")
    == "1:1: expected one vertical line just below the name \"A B\", but found 2"
}

test "names that a log couldn't use are refused" {
  expect read("A  A\n|  |") == "1:4: two participants are named \"A\""
  expect read("db:1\n|") == "1:1: a name can't begin with \"#\", or contain \":\" or \"->\""
}

test "a drawing needs a participant" {
  expect read("") == "1:1: the diagram has no participants"
  expect read("|  |\n|  |") == "1:1: expected the participants' names"
}
