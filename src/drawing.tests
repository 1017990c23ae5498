// Draws random conversations in random styles, for the tests that read them back. It follows
// README.md, and shares no code with the readers.
import random
import unicode
import ./messages { Message }
import ./routes { Arrow }

// `from` and `to` are indexes of participants.
pub data Send { from: Int, to: Int, label: Text }
pub type Part = send(Send) | optional(List<Part>) | repeated(List<Part>) | one_of(List<List<Part>>)

const participant_count = 3
const max_nesting = 3
const names: List<Text> = ["A", "B", "Bob", "Web App", "db-1", "Loop", "注文", "caf\u{e9}"]

const labels: List<Text> = [
  "go", "opt", "a b", "", "-1", "a + b", "List<T>", "wait...", "i += 1", "cd ..", "発送",
  "alt += 1",
]

pub fn any_send(edit rng: random.Rng) -> Send {
  Send {
    from: rng.below(participant_count),
    to: rng.below(participant_count),
    label: labels[rng.below(labels.size)],
  }
}

// There are only a few `sends`, so that a log often fits more than one route.
pub fn any_parts(edit rng: random.Rng, sends: [Send], depth: Int = 0) -> List<Part> {
  var parts = List<Part>()
  for _ in 0..rng.below(4) {
    parts.push(match if depth == max_nesting { 3 } else { rng.below(6) } {
      0 => :optional(any_parts(edit rng, sends, depth + 1))
      1 => :repeated(any_parts(edit rng, sends, depth + 1))
      2 => :one_of(List.filled_by(2 + rng.below(2), _ => any_parts(edit rng, sends, depth + 1)))
      else => :send(sends[rng.below(sends.size)])
    })
  }

  parts
}

// A wide letter is followed by an empty one.
pub type Cell = blank | mark(u8) | letter(Text)

// Both ends are included.
data Columns { left: Int, right: Int }

pub const page_width = 120

pub type Page {
  pub lines: List<List<Cell>>,
  pub names: List<Text>,
  pub columns: List<Int>,        // Where each participant's line is.
  pub arrows: List<Arrow> = [],  // What has been drawn, from the top down.
  pub name_lines: Set<Int> = Set(),
  pub edge_lines: Set<Int> = Set(),
  pub uses_box_characters: Bool,
  hook_text: (Int, Columns)? = none,  // The line and columns of a label on a hook's last row.
  rng: random.Rng,
}

// A page with the participants at the top, and no conversation yet.
pub fn Page.new(seed: u64) -> Page {
  var rng = random.new(seed), cast = copy names
  rng.shuffle(edit cast)
  cast.truncate(participant_count)
  columns = List.filled_by(participant_count, index => 14 + 20 * index + rng.below(4))
  var page = Page { lines: [], names: cast, columns, uses_box_characters: rng.below(2) == 0, rng }
  page.draw_names(is_boxed: page.chance())
  _ = page.add_line()
  page
}

pub fn Page.of(parts: [Part], seed: u64) -> Page {
  var page = Page(seed)
  is_boxed = page.lines.size > 2
  _ = page.draw(parts)
  if page.chance() { page.draw_names(is_boxed) }
  page
}

pub fn empty_page(edit rng: random.Rng) -> Page { Page(u64(rng.below(1_000_000))) }

pub fn any_page(edit rng: random.Rng, seed: u64) -> Page {
  Page.of(any_parts(edit rng, List.filled_by(3, _ => any_send(edit rng))), seed)
}

fn Page.chance(edit self) -> Bool { @rng.below(2) == 0 }
fn Page.pick(edit self, choices: [Text]) -> Text { choices[@rng.below(choices.size)] }

table box_characters(mark: u8) -> Str {
  '|'  => "│┃║┆┇┊┋╎╏╽"
  '-'  => "─━┄┅┉╌╍╼"
  '='  => "═"
  '.'  => "┈"
  '+'  => "┌┐└┘├┤┬┴┼╭╯╬"
  '>'  => "▶►→"
  '<'  => "◀◄←"
  else => ""
}

pub fn Page.line_text(self, line: Int) -> Text {
  var text = ""
  for column, cell in @lines[line] {
    match cell {
      :blank => text.add(" ")
      :letter(letter) => text.add(letter)
      :mark(mark) => {
        shapes = if @uses_box_characters { box_characters(mark).char_list() } else { [] }
        text.push_char(if shapes.is_empty() { Char(mark) } else { shapes[column % shapes.size] })
      }
    }
  }

  text.trim_end()
}

pub fn Page.text(self) -> Text {
  List.filled_by(@lines.size, line => @line_text(line)).join("\n")
}

// For the report of a test that fails.
pub fn Page.print_lines(self, from: Int, to: Int) {
  for line in max(from, 0)..min(to, @lines.size) { Console.print(@line_text(line)) }
}

pub fn Page.print_near(self, line_number: Int) { @print_lines(line_number - 3, line_number + 2) }

pub fn Page.print_changes(self, original: Page) {
  for line, cells in @lines {
    if cells != original.lines[line] { @print_near(line + 1) }
  }
}

fn Page.add_empty_line(edit self) -> Int {
  @lines.push(List.filled(page_width, Cell.blank))
  @lines.size - 1
}

pub fn Page.add_line(edit self) -> Int {
  line = @add_empty_line()
  for column in @columns { @lines[line][column] = :mark('|') }
  line
}

fn width(text: Str) -> Int { unicode.display_width(text) }

pub fn Page.write(edit self, line: Int, first: Int, text: Str) {
  var column = first
  for letter in unicode.graphemes(text) {
    @lines[line][column] = if letter == " " { :blank } else { :letter(letter) }
    if width(letter) == 2 { @lines[line][column + 1] = :letter("") }
    column += width(letter)
  }
}

// Where two lines cross, either may be on top, or they may join. Corners and writing are spared.
fn Page.stroke(edit self, line: Int, column: Int, mark: u8) {
  crossing = ['|', mark, '+'][@rng.below(3)]
  edit cell = @lines[line][column]
  match cell {
    :blank => cell = :mark(mark)
    :mark('|') if mark != '|' => cell = :mark(crossing)
    :mark('-') if mark == '|' => cell = :mark(if crossing == '|' { '|' } else { '+' })
    else => {}
  }
}

fn Page.draw_names(edit self, is_boxed: Bool) {
  top = @lines.size
  for _ in 0..if is_boxed { 3 } else { 1 } { @name_lines.add(@add_empty_line()) }
  for index in 0..participant_count {
    name = @names[index]
    left = @columns[index] - width(name) / 2
    if is_boxed { @draw_box(top, top + 2, left - 2, left + width(name) + 1) }
    @write(if is_boxed { top + 1 } else { top }, left, name)
  }
}

// Draws from `first` to `last`. A dashed shaft has a stroke at each end.
fn Page.draw_shaft(edit self, line: Int, first: Int, last: Int, label: Str) {
  // Nobody could tell the dots of "cd .." from a dotted shaft.
  marks = if label.ends_with(" ..") { "--=" } else { "--=." }
  mark = marks.bytes[@rng.below(marks.size)]
  is_dashed = mark == '-' and @chance()
  for column in first..=last {
    if not is_dashed or (column - first) % 2 == 0 or column == last { @stroke(line, column, mark) }
  }
}

pub fn Page.message(self, send: Send) -> Message {
  Message { sender: @names[send.from], receiver: @names[send.to], label: send.label }
}

fn Page.record(edit self, send: Send, line: Int) {
  @arrows.push(Arrow { message: @message(send), line_number: line + 1 })
}

// An arrow with no label can't be just below a hook's label, which could then be its own.
fn Page.keep_clear(edit self, send: Send, left: Int, right: Int) {
  (line, text) = @hook_text else return
  is_below = line == @lines.size - 1 and text.left <= right and left < text.right
  if is_below and send.label.is_empty() { _ = @add_line() }
}

fn Page.draw_straight(edit self, send: Send) -> Columns {
  left = @columns[min(send.from, send.to)]
  right = @columns[max(send.from, send.to)]
  @keep_clear(send, left, right)
  label_line = @add_line()
  line = if @chance() { label_line } else { @add_line() }
  @record(send, line)
  @draw_arrow(send, line, label_line)
  Columns { left, right }
}

// Draws a straight arrow over whatever is on the line.
pub fn Page.draw_arrow(edit self, send: Send, line: Int, label_line: Int) {
  left = @columns[min(send.from, send.to)]
  right = @columns[max(send.from, send.to)]

  // Either end may stop a space short of its line.
  first = left + 1 + @rng.below(2)
  last = right - 1 - @rng.below(2)
  if send.from < send.to {
    @draw_shaft(line, first, last - 1, send.label)
    @lines[line][last] = :mark('>')
  } else {
    @draw_shaft(line, first + 1, last, send.label)
    @lines[line][first] = :mark('<')
  }

  if not send.label.is_empty() {
    room = last - first - width(send.label) - 4
    start = first + 2 + @rng.below(room)
    @write(label_line, start, " {send.label} ")

    if label_line == line {
      @meet_label(line, start - 1, outward: -1)
      @meet_label(line, start + width(send.label) + 2, outward: 1)
    }
  }
}

// Brings a dashed shaft up to the space beside its label.
fn Page.meet_label(edit self, line: Int, column: Int, outward: Int) {
  if @lines[line][column] == :blank { @lines[line][column] = :mark('-') }

  // "- + go" is also the picture of the label "+ go", so nobody could tell that it's a crossing.
  is_set_off = @lines[line][column] == :mark('+') and @lines[line][column + outward] == :blank
  if is_set_off and not @uses_box_characters { @lines[line][column] = :mark('|') }
}

fn Page.draw_hook(edit self, send: Send) -> Columns {
  left = @columns[send.from]
  turn = left + 3 + @rng.below(3)
  @keep_clear(send, left, turn)
  above = @add_line()
  top = if @chance() { above } else { @add_line() }
  @record(send, top)
  for _ in 0..@rng.below(3) { @stroke(@add_line(), turn, '|') }
  bottom = @add_line()
  for line in [top, bottom] {
    for column in left + 1..turn { @stroke(line, column, '-') }
    @lines[line][turn] = :mark('+')
  }

  @lines[bottom][left + 1] = :mark('<')
  if top == above {
    line = top + @rng.below(bottom - top + 1)
    @write(line, turn + 2, send.label)
    if line == bottom and not send.label.is_empty() {
      @hook_text = (line, Columns { left: turn + 2, right: turn + 1 + width(send.label) })
    }
  } else {
    @write(above, left + 2, send.label)
  }

  Columns { left, right: turn + 1 + width(send.label) }
}

pub fn Page.draw_edge(edit self, line: Int, left: Int, right: Int) {
  for column in left..right { @stroke(line, column, '-') }
  for corner in [left, right] { @lines[line][corner] = :mark('+') }
}

pub fn Page.draw_box(edit self, top: Int, bottom: Int, left: Int, right: Int) {
  for line in top..bottom {
    for side in [left, right] { @stroke(line, side, '|') }
  }

  for line in [top, bottom] { @draw_edge(line, left, right) }
}

fn around(a: Columns?, b: Columns?) -> Columns? {
  (some(first), some(second)) = (a, b) else return a else b
  Columns { left: min(first.left, second.left), right: max(first.right, second.right) }
}

// The frame is often only a little wider than what's in it.
fn Page.draw_frame(edit self, titles: [Text], branches: [List<Part>]) -> Columns {
  var edges = List<Int>(), inside: Columns? = none
  for branch in branches {
    edges.push(@add_line())
    inside = around(inside, @draw(branch))
  }

  title = @pick(titles) + @pick(["", "", " n += opt ", " is 1+ or a+b+c+d or e + f "])
  anywhere = 12 + @rng.below(50)
  content = inside else Columns { left: anywhere, right: anywhere }
  var left = content.left - 1 - @rng.below(3)
  if @columns.has(left) { left -= 1 }
  var right = max(content.right, left + max(14, width(title) + 2)) + 1 + @rng.below(3)
  if @columns.has(right) { right += 1 }

  bottom = @add_line()
  @edge_lines.extend(edges + [bottom])
  @draw_box(edges[0], bottom, left, right)
  @write(edges[0], left + 2, title)
  for divider in edges[1..] {
    @draw_edge(divider, left, right)
    @write(divider, left + 2, @pick(["else", " ELSE [b] ", " [no] ", ""]))
  }

  Columns { left, right }
}

// Returns the columns that it used, if any.
fn Page.draw(edit self, parts: [Part]) -> Columns? {
  var used: Columns? = none
  for part in parts {
    drawn = match part {
      :send(send) => if send.from == send.to { @draw_hook(send) } else { @draw_straight(send) }
      :optional(body) => @draw_frame(["opt", " Opt [a>b] "], [body])
      :repeated(body) => @draw_frame(["LOOP", " loop 1+ ", " loop [opt] "], [body])
      :one_of(branches) => @draw_frame([" alt ", "alt [yes]"], branches)
    }

    used = around(used, drawn)
    if @rng.below(3) == 0 { _ = @add_line() }
  }

  used
}
