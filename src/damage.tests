// Damages random drawings. Each has to be refused with a position, or else read with nothing lost.
import random
import ./diagram
import ./drawing { Page, Send, any_page, any_send, page_width }
import ./grid { BadDrawing }
import ./messages { Message }
import ./routes { Arrow, Step }

// Changes or removes one column of one line, and returns that line. Most of a page is blank, so
// half the time this aims at something that's drawn.
fn damage(edit page: Page, edit rng: random.Rng) -> Int {
  line = rng.below(page.lines.size)
  edit cells = page.lines[line]
  drawn = List.filled_by(cells.size, column => column).filter(column => cells[column] != :blank)
  column = if rng.below(2) == 0 and not drawn.is_empty() {
    drawn[rng.below(drawn.size)]
  } else {
    rng.below(cells.size)
  }

  if rng.below(4) == 0 {
    _ = cells.remove(column)
  } else {
    cells[column] = :mark(" |+-=<>.'[x".bytes[rng.below(11)])
  }

  line
}

// Returns none if the page is refused.
fn read(page: Page) -> List<Step>? {
  diagram.read(page.text()).steps() catch BadDrawing { position, .. } {
    expect 1 <= position.line_number <= page.lines.size and 1 <= position.column <= page_width
    return none
  }
}

// The characters that can't be part of a line or an arrowhead.
fn writing(text: Str) -> List<Char> {
  text.char_list().filter(character => {
    not " |+-=.<>'▶►→◀◄←".chars.has(character) and character is not '─'..='╿'
  })
}

test "all that's written between the frames' edges is in some label, in order" (seed: u64) {
  var rng = random.new(seed)
  page = any_page(edit rng, seed)
  for _ in 0..20 {
    var damaged = copy page
    for _ in 0..=rng.below(3) { _ = damage(edit damaged, edit rng) }
    steps = read(damaged) else continue

    var drawn = List<Char>(), labels = List<Char>()
    for line in 0..page.lines.size {
      if not (page.name_lines.has(line) or page.edge_lines.has(line)) {
        drawn += writing(damaged.line_text(line))
      }
    }

    for step in steps {
      if step is :arrow(arrow) { labels += writing(arrow.message.label) }
    }

    if labels != drawn { damaged.print_changes(page) }
    expect labels == drawn
  }
}

// The steps without their labels, and without their names unless it `keeps_names`.
fn outline(steps: [Step], keeps_names: Bool) -> List<Step> {
  steps.map(step => {
    :arrow(arrow) = step else return step
    blank = Message { sender: "", receiver: "", label: "" }
    message = if keeps_names { Message { ..arrow.message, label: "" } } else { blank }
    :arrow(Arrow { ..arrow, message })
  })
}

test "one slip never loses, adds or redirects an arrow, a frame or a branch" (seed: u64) {
  var rng = random.new(seed)
  page = any_page(edit rng, seed)
  whole = diagram.read(page.text()).steps()
  for _ in 0..20 {
    var damaged = copy page
    keeps_names = not page.name_lines.has(damage(edit damaged, edit rng))
    steps = read(damaged) else continue
    is_alike = outline(steps, keeps_names) == outline(whole, keeps_names)
    if not is_alike { damaged.print_changes(page) }
    expect is_alike
  }
}

// Draws another arrow on the line, in each place where there's room.
fn check_crowded(page: Page, line: Int, edit rng: random.Rng) {
  for (from, to) in [(0, 1), (1, 0), (1, 2), (2, 1)] {
    between = page.lines[line][page.columns[min(from, to)]..page.columns[max(from, to)] + 1]
    if between.filter(cell => cell != :blank) != [:mark('|'), :mark('|')] { continue }

    // A label that fills its arrow leaves the least shaft to know it by.
    label = ["", "x".repeat(between.size - 10), any_send(edit rng).label][rng.below(3)]
    var crowded = copy page
    crowded.draw_arrow(Send { from, to, label }, line, label_line: line)
    is_refused = read(crowded) is none
    if not is_refused { crowded.print_changes(page) }
    expect is_refused
  }
}

test "an arrow that shares its row with another arrow or a label is refused" (seed: u64) {
  var rng = random.new(seed)
  for _ in 0..50 {
    page = Page.of([:send(any_send(edit rng))], u64(rng.below(1_000_000)))
    for line, cells in page.lines {
      is_in_use = cells.any(cell => cell is not (:blank | :mark('|')))
      if is_in_use and not page.name_lines.has(line) { check_crowded(page, line, edit rng) }
    }
  }
}
