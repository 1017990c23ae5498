// Compares what the program makes of a random drawing with a slow model that never sees it.
import random
import ./diagram
import ./drawing { Page, Part, Send, any_parts, any_send, empty_page }
import ./messages { Message }
import ./reading { read_page }
import ./routes { Walk }

// The model: how many of the log's messages a route could have used up after `parts`, given how
// many before. One more than the log has means that the route used them all and went on.
fn used_after(parts: [Part], log: [Send], before: Set<Int>) -> Set<Int> {
  var used = copy before
  for part in parts {
    var next = Set<Int>()
    match part {
      :send(send) => for count in used {
        if count >= log.size {
          next.add(log.size + 1)
        } else if log[count] == send {
          next.add(count + 1)
        }
      }
      :optional(body) => next = used_after(body, log, used).union(used)
      :one_of(branches) => for branch in branches { next.add_all(used_after(branch, log, used)) }
      :repeated(body) => {
        var more = copy used
        while not next.has_all(more) {
          next.add_all(more)
          more = used_after(body, log, next)
        }
      }
    }

    used = next
  }

  used
}

// Tries every way to continue `log`, up to five messages.
fn compare(walk: Walk, page: Page, parts: [Part], sends: [Send], log: List<Send>) {
  expect walk.can_end() == used_after(parts, log, Set.of([0])).has(log.size)
  if log.size == 5 { return }

  var allowed = Set<Message>()
  for send in sends {
    message = page.message(send)
    longer = log + [send]
    is_allowed = used_after(parts, longer, Set.of([0])).any(count => count >= longer.size)
    var further = copy walk
    expect further.accept(message) == is_allowed
    if is_allowed {
      allowed.add(message)
      compare(further, page, parts, sends, longer)
    }
  }

  expect Set.of(walk.next_arrows().map(arrow => arrow.message)) == allowed
}

test "a drawing allows exactly the logs that its conversation does" (seed: u64) {
  var rng = random.new(seed)
  sends = Set.of(List.filled_by(3, _ => any_send(edit rng))).keys()
  parts = any_parts(edit rng, sends)
  page = Page.of(parts, seed)
  steps = read_page(page).steps()
  found = steps.filter_map(step => if step is :arrow(arrow) { arrow } else { none })
  for index, drawn in page.arrows {
    if found.get(index) != drawn { page.print_near(drawn.line_number) }
    expect found.get(index) == drawn
  }

  expect found.size == page.arrows.size
  compare(Walk(steps), page, parts, sends, [])
}

test "two frames pass only if they nest or follow, and otherwise both are named" (seed: u64) {
  var rng = random.new(seed)
  for _ in 0..20 {
    var page = empty_page(edit rng)
    while page.lines.size < 14 { _ = page.add_line() }

    // The columns are chosen so that no title is drawn over a corner, or a side over a title.
    top = 4 + rng.below(8)
    bottom = top + 1 + rng.below(13 - top)
    left = if top == 4 { 19 } else { [0, 8, 19][rng.below(3)] }
    right = [25, 39, 40, 41, 45][rng.below(5)]
    page.draw_box(4, 9, 8, 40)
    page.write(4, 10, "loop")
    page.draw_box(top, bottom, left, right)
    page.write(top, left + 2, "opt")

    is_allowed = top > 9 or (top > 4 and bottom < 9 and left > 8 and right < 40)
    _ = diagram.read(page.text()) catch e {
      expect not is_allowed
      expect e.explanation
        == "frames partly overlap: the loop at 5:9 and the opt at {top + 1}:{left + 1}"
      continue
    }

    expect is_allowed
  }
}

test "arrows on neighboring rows are read one by one, whatever their labels are" (seed: u64) {
  var rng = random.new(seed)
  labels: List<Text> = ["", "'ok'", "+1", "a.b.c", "c++", ".env", "it's", "x > 1"]
  for _ in 0..20 {
    var page = empty_page(edit rng), drawn = List<Message>()
    for _ in 0..5 {
      send = Send { ..any_send(edit rng), label: labels[rng.below(labels.size)] }
      if send.from == send.to { continue }

      line = page.add_line()
      page.draw_arrow(send, line, label_line: line)
      drawn.push(page.message(send))
    }

    expect read_page(page).arrows.filter_map(arrow => arrow?.message) == drawn
  }
}
