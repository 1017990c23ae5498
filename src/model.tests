// Draws random conversations in random styles, and compares what the program makes of each drawing
// with a slow model that never sees it.
import random
import ./diagram
import ./grid { BadDrawing }
import ./messages { Message }
import ./routes { Walk }

data Send { from: Int, to: Int, label: Text }
type Part = send(Send) | optional(List<Part>) | repeated(List<Part>) | one_of(List<List<Part>>)

const names: List<Text> = ["A", "B", "C"]
const page_width = 50
const max_nesting = 3

fn Send.message(self) -> Message {
  Message { sender: names[@from], receiver: names[@to], label: @label }
}

fn any_send(edit rng: random.Rng) -> Send {
  Send { from: rng.below(3), to: rng.below(3), label: ["go", "opt", "a b"][rng.below(3)] }
}

// There are only a few `sends`, so that a log often fits more than one route.
fn any_parts(edit rng: random.Rng, sends: [Send], depth: Int) -> List<Part> {
  var parts = List<Part>()
  for _ in 0..rng.below(4) {
    parts.push(match if depth == max_nesting { 3 } else { rng.below(6) } {
      0 => :optional(any_parts(edit rng, sends, depth + 1))
      1 => :repeated(any_parts(edit rng, sends, depth + 1))
      2 => :one_of(List.filled_by(2 + rng.below(2), _ => any_parts(edit rng, sends, depth + 1)))
      else => :send(sends[rng.below(sends.size)])
    })
  }

  parts
}

// The model: how many of the log's messages a route could have used up after `parts`, given how
// many before. One more than the log has means that the route used them all and went on.
fn used_after(parts: [Part], log: [Send], before: Set<Int>) -> Set<Int> {
  var used = copy before
  for part in parts {
    var next = Set<Int>()
    match part {
      :send(send) => for count in used {
        if count >= log.size {
          next.add(log.size + 1)
        } else if log[count] == send {
          next.add(count + 1)
        }
      }
      :optional(body) => next = used_after(body, log, used).union(used)
      :one_of(branches) => for branch in branches { next.add_all(used_after(branch, log, used)) }
      :repeated(body) => {
        var more = copy used
        while not next.has_all(more) {
          next.add_all(more)
          more = used_after(body, log, next)
        }
      }
    }

    used = next
  }

  used
}

type Page { lines: List<List<u8>>, rng: random.Rng }

fn column_of(participant: Int) -> Int { 10 + 10 * participant }

fn Page.new(seed: u64) -> Page {
  var page = Page { lines: [List.filled(page_width, ' ')], rng: random.new(seed) }
  for index, name in names { page.write(0, column_of(index), name) }
  _ = page.add_line()
  page
}

fn Page.text(self) -> Text { @lines.map(line => line.utf8_lossy()).join("\n") }

fn Page.write(edit self, line: Int, column: Int, text: Str) {
  for offset, byte in text.bytes { @lines[line][column + offset] = byte }
}

fn Page.add_line(edit self) -> Int {
  line = @lines.size
  @lines.push(List.filled(page_width, ' '))
  for index in 0..names.size { @write(line, column_of(index), "|") }
  line
}

// Where two lines cross, either may be on top, or they may join.
fn Page.stroke(edit self, line: Int, column: Int, mark: u8) {
  crossing = "|-+".bytes[@rng.below(3)]
  edit cell = @lines[line][column]
  if cell == ' ' { cell = mark } else if cell is '|' | '-' and cell != mark { cell = crossing }
}

fn Page.draw_send(edit self, send: Send) {
  left = column_of(min(send.from, send.to))
  right = column_of(max(send.from, send.to))
  label_line = @add_line()
  line = if @rng.below(2) == 0 { label_line } else { @add_line() }
  if left == right {
    @write(line, left + 1, "--+")
    @write(@add_line(), left + 1, "<-+")
    @write(label_line, left + if line == label_line { 5 } else { 2 }, send.label)
    return
  }

  for column in left + 1..right { @stroke(line, column, '-') }
  if send.from < send.to { @write(line, right - 1, ">") } else { @write(line, left + 1, "<") }
  @write(label_line, left + 3 + @rng.below(right - left - 9), " {send.label} ")
}

fn Page.draw_edge(edit self, line: Int, left: Int, right: Int, title: Str) {
  for column in left..right { @stroke(line, column, '-') }
  @write(line, left, "+-{title}")
  @write(line, right, "+")
}

fn Page.draw_box(edit self, top: Int, bottom: Int, left: Int, right: Int, keyword: Str) {
  for line in top..bottom {
    for side in [left, right] { @stroke(line, side, '|') }
  }

  @draw_edge(top, left, right, keyword)
  @draw_edge(bottom, left, right, "")
}

fn Page.draw_frame(edit self, keyword: Str, branches: [List<Part>], depth: Int) {
  left = 1 + 3 * depth + @rng.below(3)
  right = page_width - 1 - 3 * depth - @rng.below(3)
  top = @add_line()
  for index, branch in branches {
    if index > 0 {
      @draw_edge(@add_line(), left, right, ["else", " [no] "][@rng.below(2)])
    }

    @draw(branch, depth + 1)
  }

  @draw_box(top, @add_line(), left, right, keyword)
}

fn Page.draw(edit self, parts: [Part], depth: Int) {
  for part in parts {
    match part {
      :send(send) => @draw_send(send)
      :optional(body) => @draw_frame("opt", [body], depth)
      :repeated(body) => @draw_frame(" loop [more] ", [body], depth)
      :one_of(branches) => @draw_frame(" alt ", branches, depth)
    }

    if @rng.below(3) == 0 { _ = @add_line() }
  }
}

// Tries every way to continue `log`, up to five messages.
fn compare(walk: Walk, parts: [Part], sends: [Send], log: List<Send>) {
  expect walk.can_end() == used_after(parts, log, Set.of([0])).has(log.size)
  if log.size == 5 { return }

  var allowed = Set<Message>()
  for send in sends {
    longer = log + [send]
    is_allowed = used_after(parts, longer, Set.of([0])).any(count => count >= longer.size)
    var further = copy walk
    expect further.accept(send.message()) == is_allowed
    if is_allowed {
      allowed.add(send.message())
      compare(further, parts, sends, longer)
    }
  }

  expect Set.of(walk.next_arrows().map(arrow => arrow.message)) == allowed
}

test "a drawing allows exactly the logs that its conversation does" (seed: u64) {
  var rng = random.new(seed)
  sends = Set.of(List.filled_by(3, _ => any_send(edit rng))).keys()
  parts = any_parts(edit rng, sends, 0)
  var page = Page(seed)
  page.draw(parts, 0)
  compare(Walk(diagram.read(page.text())), parts, sends, [])
}

test "two frames pass only if they nest or follow, and otherwise both are named" (seed: u64) {
  var rng = random.new(seed)
  for _ in 0..20 {
    var page = Page(u64(rng.below(1000)))
    for _ in 0..10 { _ = page.add_line() }

    // The columns are chosen so that no title is drawn over a corner, or a side over a title.
    top = 2 + rng.below(8)
    bottom = top + 1 + rng.below(11 - top)
    left = if top == 2 { 17 } else { [0, 8, 17][rng.below(3)] }
    right = [25, 34, 35, 36, 45][rng.below(5)]
    page.draw_box(2, 7, 8, 35, "loop")
    page.draw_box(top, bottom, left, right, "opt")

    is_allowed = top > 7 or (top > 2 and bottom < 7 and left > 8 and right < 35)
    _ = diagram.read(page.text()) catch e {
      expect not is_allowed
      expect e.explanation
        == "frames partly overlap: the loop at 3:9 and the opt at {top + 1}:{left + 1}"
      continue
    }

    expect is_allowed
  }
}

test "a damaged drawing is read, or else refused at a place on the page" (seed: u64) {
  var rng = random.new(seed), page = Page(seed)
  page.draw(any_parts(edit rng, List.filled_by(3, _ => any_send(edit rng)), 0), 0)
  for _ in 0..20 {
    var damaged = copy page
    for _ in 0..=rng.below(3) {
      edit line = damaged.lines[rng.below(page.lines.size)]
      column = rng.below(line.size)
      if rng.below(4) == 0 {
        _ = line.remove(column)
      } else {
        line[column] = " |+-<>.'[x".bytes[rng.below(10)]
      }
    }

    _ = diagram.read(damaged.text()) catch BadDrawing { position, .. } {
      expect 1 <= position.line_number <= page.lines.size and 1 <= position.column <= page_width
    }
  }
}
