// Draws frames of every kind on top of one another, and checks which are named in the refusal.
import random
import ./diagram
import ./drawing { Page, any_send, empty_page }
import ./reading { mistake_in }

// `edges` are the lines of its top, any dividers and its bottom. `titles` has the writing on each.
data Sketch { edges: List<Int>, titles: List<Text>, left: Int, right: Int }

const first_line = 4  // This is below the names, even if they're in boxes.
const line_count = 16

// These are clear of the participants' lines, and leave room for a title between any two.
const sides: List<Int> = [0, 7, 20, 27, 41, 48, 61, 68]

fn some_of(edit rng: random.Rng, choices: [Int], count: Int) -> List<Int> {
  var shuffled = copy choices
  rng.shuffle(edit shuffled)
  shuffled[..count].sorted()
}

fn any_sketch(edit rng: random.Rng, free_lines: [Int], free_sides: [Int]) -> Sketch {
  var titles: List<Text> = [["loop", "opt", "alt"][rng.below(3)]]
  if titles[0] == "alt" {
    for _ in 0..=rng.below(2) { titles.push(["else", "[no]", ""][rng.below(3)]) }
  }

  titles.push("")
  edges = some_of(edit rng, free_lines, titles.size)
  columns = some_of(edit rng, free_sides, 2)
  Sketch { edges, titles, left: columns[0], right: columns[1] }
}

// Puts a space on each side of most titles.
fn space_titles(edit sketches: [Sketch], edit rng: random.Rng) {
  for edit sketch in sketches {
    for edit title in sketch.titles {
      if not title.is_empty() and rng.below(4) > 0 { title = " {title} " }
    }
  }
}

fn Sketch.top(self) -> Int { @edges[0] }
fn Sketch.bottom(self) -> Int { @edges[@edges.size - 1] }
fn Sketch.name(self) -> Text { "the {@titles[0].trim()} at {@top() + 1}:{@left + 1}" }

fn Sketch.written_lines(self) -> List<Int> {
  var lines = List<Int>()
  for index, line in @edges {
    if not @titles[index].is_empty() { lines.push(line) }
  }

  lines
}

// If so, one title would be written over the other.
fn hides_title(a: Sketch, b: Sketch) -> Bool {
  a.left == b.left and a.written_lines().any(line => b.written_lines().has(line))
}

// A bare divider with a title below it, in the same columns, is also the picture of one frame that
// ends and another that begins, unless the sides can be seen on `line`, just below the divider.
fn seems_to_follow(later: Sketch, earlier: Sketch, line: Int) -> Bool {
  index = earlier.edges.find(line - 1) else return false
  is_bare_divider = index < earlier.edges.size - 1 and earlier.titles[index].is_empty()
  is_in_line = later.left == earlier.left and later.right == earlier.right
  is_bare_divider and is_in_line and line <= later.top()
}

fn Sketch.surrounds(self, other: Sketch) -> Bool {
  for index in 1..@edges.size {
    if @edges[index - 1] < other.top() and other.bottom() < @edges[index] {
      return @left < other.left and other.right < @right
    }
  }

  false
}

fn clashes(a: Sketch, b: Sketch) -> Bool {
  shares_a_line = max(a.top(), b.top()) <= min(a.bottom(), b.bottom())
  shares_a_line and not a.surrounds(b) and not b.surrounds(a)
}

fn beside_lines(page: Page, edit rng: random.Rng) -> List<Int> {
  page.columns.map(column => column + [-2, -1, -1, 1, 2][rng.below(5)])
}

fn draw_sketches(edit page: Page, sketches: [Sketch]) {
  while page.lines.size < first_line + line_count { _ = page.add_line() }
  for sketch in sketches {
    page.draw_box(sketch.top(), sketch.bottom(), sketch.left, sketch.right)
    for line in sketch.edges { page.draw_edge(line, sketch.left, sketch.right) }
  }

  for sketch in sketches {
    for index, line in sketch.edges { page.write(line, sketch.left + 2, sketch.titles[index]) }
  }
}

// Draws arrows and longer titles, which may hide the frames' sides but not their corners.
fn draw_over(edit page: Page, sketches: [Sketch], edit rng: random.Rng) {
  for line in first_line..first_line + line_count {
    if rng.below(2) == 0 { continue }
    if sketches.any(a => sketches.any(b => seems_to_follow(a, b, line))) { continue }

    send = any_send(edit rng)
    match sketches.filter(sketch => sketch.edges.has(line)) {
      [] if send.from != send.to => page.draw_arrow(send, line, label_line: line)
      [owner] if owner.written_lines().has(line) => {
        title = owner.titles[owner.edges.find(line) else panic("the line is one of its edges")]
        start = owner.left + 2 + max(title.size, 4)
        words = " if a b or a c".repeat(5).first_bytes(rng.below(owner.right - start))
        page.write(line, start, words)
      }
      else => {}
    }
  }
}

fn any_sketches(
  edit rng: random.Rng,
  count: Int,
  may_share_edges: Bool,
  columns: [Int] = sides,
) -> List<Sketch> {
  var sketches = List<Sketch>(), free_sides = copy columns

  // With fewer lines to choose from, edges often meet.
  var free_lines =
    List.filled_by(if may_share_edges { 10 } else { line_count }, i => first_line + i)
  while sketches.size < count {
    sketch = any_sketch(edit rng, free_lines, free_sides)
    is_unclear = sketches.any(other => {
      hides_title(sketch, other)
        or seems_to_follow(sketch, other, sketch.top())
        or seems_to_follow(other, sketch, other.top())
    })

    if is_unclear { continue }
    if not may_share_edges {
      free_lines.retain(line => not sketch.edges.has(line))
      free_sides.retain(side => side != sketch.left and side != sketch.right)
    }

    sketches.push(sketch)
  }

  sketches
}

// The ways that a refusal can end, if it names these two.
fn naming(a: Sketch, b: Sketch) -> List<Text> {
  [": {a.name()} and {b.name()}", ": {b.name()} and {a.name()}"]
}

// Expects a refusal just if some frames clash, and that it names a pair that `may_be_named`.
fn check(
  take page: Page,
  sketches: [Sketch],
  edit rng: random.Rng,
  may_be_named: fn(Sketch, Sketch) -> Bool,
) {
  var has_clash = false, endings = List<Text>()
  for index, a in sketches {
    for b in sketches[index + 1..] {
      if clashes(a, b) { has_clash = true }
      if may_be_named(a, b) { endings += naming(a, b) }
    }
  }

  draw_sketches(edit page, sketches)
  check_page(page, has_clash, endings)
  if has_clash {
    draw_over(edit page, sketches, edit rng)
    check_page(page, has_clash, endings)
  }
}

fn check_page(page: Page, has_clash: Bool, endings: [Text]) {
  var is_right = not has_clash
  _ = diagram.read(page.text()) catch e {
    is_right = has_clash and endings.any(ending => e.explanation.ends_with(ending))
    if not is_right { Console.print(e.explanation) }
  }

  if not is_right { page.print_lines(first_line, first_line + line_count) }
  expect is_right
}

test "two frames of any kind pass only if they don't clash, or else both are named" (seed: u64) {
  var rng = random.new(seed)
  for _ in 0..20 {
    sketches = any_sketches(edit rng, 2, may_share_edges: true)
    check(empty_page(edit rng), sketches, edit rng, clashes)
  }
}

test "of several frames that cross, two that do clash are named" (seed: u64) {
  var rng = random.new(seed)
  for _ in 0..20 {
    sketches = any_sketches(edit rng, 3 + rng.below(2), may_share_edges: false)
    check(empty_page(edit rng), sketches, edit rng, clashes)
  }
}

// Where edges lie on one another, the picture may not say which corner is whose.
test "of several frames that may share edges, two are named" (seed: u64) {
  var rng = random.new(seed)
  for _ in 0..20 {
    sketches = any_sketches(edit rng, 3 + rng.below(2), may_share_edges: true)
    check(empty_page(edit rng), sketches, edit rng, (_, _) => true)
  }
}

test "frames are found just where they're drawn, however close that is to the lines" (seed: u64) {
  var rng = random.new(seed)
  for _ in 0..200 {
    var page = empty_page(edit rng)
    columns = beside_lines(page, edit rng)
    var sketches = [first_line, first_line + line_count / 2].map(top => {
      any_sketch(edit rng, List.filled_by(line_count / 2, i => top + i), columns)
    })

    space_titles(edit sketches, edit rng)
    draw_sketches(edit page, sketches)
    check_page(page, has_clash: false, endings: [])
    found = diagram.read(page.text()).frames
    expect found.size == sketches.size
    for index, frame in found {
      sketch = sketches[index]
      expect frame.left == sketch.left and frame.right == sketch.right
      expect (frame.dividers + [frame.bottom]).map(row => row - frame.top)
        == sketch.edges[1..].map(line => line - sketch.top())
    }
  }
}

test "two frames that cross are both named, however close they are to the lines" (seed: u64) {
  var rng = random.new(seed)
  for _ in 0..50 {
    page = empty_page(edit rng)
    columns = [0, 68] + beside_lines(page, edit rng)
    var sketches = any_sketches(edit rng, 2, may_share_edges: false, columns)
    space_titles(edit sketches, edit rng)
    check(page, sketches, edit rng, clashes)
  }
}

test "two frames in the same columns are both named, if they share any rows" (seed: u64) {
  var rng = random.new(seed)
  for _ in 0..100 {
    sketches = any_sketches(edit rng, 2, may_share_edges: true, columns: [20, 27])
    check(empty_page(edit rng), sketches, edit rng, clashes)
  }
}

// Each corner needs a side that can be seen, or "+- else ++ opt -+" could be a single title.
test "two frames that clash are both named, however close a title is to a corner" (seed: u64) {
  var rng = random.new(seed)
  for _ in 0..100 {
    var page = empty_page(edit rng)
    columns = [page.columns[0] - 9, page.columns[0] - 1, 48, 68]
    var sketches = any_sketches(edit rng, 2, may_share_edges: true, columns)
    space_titles(edit sketches, edit rng)
    [a, b] = sketches else panic("two were asked for")
    edges = a.edges + b.edges
    if edges.any(line => edges.has(line + 1)) { continue }

    draw_sketches(edit page, sketches)
    check_page(page, clashes(a, b), naming(a, b))
  }
}

fn Sketch.is_on_line(self, page: Page) -> Bool {
  page.columns.has(@left) or page.columns.has(@right)
}

// Expects a refusal at the first frame that has a side on a line, which blames nothing else.
fn check_on_line(page: Page, sketches: [Sketch]) {
  sketch = sketches.filter(each => each.is_on_line(page)).min_by(each => each.top()) else return
  refusal = mistake_in(page.text())
  expected = "{sketch.top() + 1}:{sketch.left + 1}: this {sketch.titles[0].trim()}'s side is on a "
    + "participant's line, and has to be moved clear"
  if refusal != expected { page.print_lines(first_line, first_line + line_count) }
  expect refusal == expected
}

test "a frame with either side on a line is named, whatever is drawn across it" (seed: u64) {
  var rng = random.new(seed)
  for _ in 0..50 {
    var page = empty_page(edit rng)
    columns = [0, 68] + page.columns + beside_lines(page, edit rng)
    var sketches = any_sketches(edit rng, 1, may_share_edges: false, columns)
    if sketches[0].right - sketches[0].left < 10 { continue }  // There's no room for a title.

    space_titles(edit sketches, edit rng)
    draw_sketches(edit page, sketches)
    check_on_line(page, sketches)
    draw_over(edit page, sketches, edit rng)
    check_on_line(page, sketches)
  }
}

test "a frame on a line is named among others, and so are both frames of an overlap" (seed: u64) {
  var rng = random.new(seed)
  for _ in 0..100 {
    var page = empty_page(edit rng)
    columns = [0, 7, 68, 75] + page.columns
    sketches = any_sketches(edit rng, 2, may_share_edges: false, columns)
    [a, b] = sketches else panic("two were asked for")
    draw_sketches(edit page, sketches)
    if clashes(a, b) {
      check_page(page, has_clash: true, naming(a, b))
    } else {
      check_on_line(page, sketches)
    }
  }
}
