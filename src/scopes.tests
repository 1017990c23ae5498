// Compares the walk through a random drawing that has placeholders with a slow model, which knows
// nothing of rows, steps or how long a value is needed.
import random
import ./diagram
import ./drawing { Page, Part, Send, any_parts }
import ./filling { Values }
import ./routes { Walk }

// A route that has used up this many of the log's messages.
data Progress { used: Int, values: Values }

// `next` gathers the arrows that routes come to when the log has run out, each by its number from
// the top, with its label filled in.
type Model { log: List<Send>, next: Set<(Int, Text)> = Set() }

fn count_arrows(parts: [Part]) -> Int {
  parts.sum(part => match part {
    :send(_) => 1
    :optional(body) | :repeated(body) => count_arrows(body)
    :one_of(branches) => branches.sum(branch => count_arrows(branch))
  })
}

fn Model.after(edit self, parts: [Part], first_arrow: Int, start: Progress) -> List<Progress> {
  var routes: List<Progress> = [start], arrow = first_arrow
  for part in parts {
    var further = List<Progress>()
    for route in routes {
      for end in @after_part(part, arrow, route) { further.push_unique(end) }
    }

    routes = further
    arrow += count_arrows([part])
  }

  routes
}

fn Model.after_part(edit self, part: Part, arrow: Int, start: Progress) -> List<Progress> {
  var ends = List<Progress>()
  match part {
    :send(drawn) => if @log.get(start.used) is some(logged) {
      if (drawn.from, drawn.to) != (logged.from, logged.to) { return [] }
      ends = filling.ways_to_fill(drawn.label, logged.label, start.values)
        .map(values => Progress { used: start.used + 1, values })
    } else {
      var label = copy drawn.label
      for name, value in start.values { label = label.replace("\{{name}}", value) }
      @next.add((arrow, label))
    }
    :optional(body) => ends = [start] + @after(body, arrow, start)
    :one_of(branches) => for index, branch in branches {
      ends += @after(branch, arrow + count_arrows(branches[..index].join([])), start)
    }
    :repeated(body) => {
      // Every turn begins with the values that the loop began with.
      ends.push(start)
      var turn = 0
      while turn < ends.size {
        for end in @after(body, arrow, ends[turn]) {
          ends.push_unique(Progress { ..start, used: end.used })
        }

        turn += 1
      }
    }
  }

  ends
}

// The logs that arrows could have to account for. With retries, any repeat may be left out.
fn readings(log: [Send], retries: Bool) -> List<List<Send>> {
  var found = Set.of([List<Send>()])
  for index, send in log {
    var longer = Set.of(found.map(kept => kept + [send]))
    if retries and index > 0 and log[index - 1] == send { longer.add_all(found) }
    found = longer
  }

  found.keys()
}

fn walk_of(page: Page, retries: Bool = false) -> Walk {
  drawn = diagram.read(page.text())
  var steps = drawn.steps()
  allow_placeholders(edit steps, drawn.frames)
  Walk(steps, retries)
}

const drawn_labels: List<Text> = [
  `{a}`,
  `{a}`,
  `{b}`,
  `{c}`,
  `{a}-{b}`,
  `{b}{c}`,
  `{a} {a}`,
  `{*} {b}`,
  `{c}{*}`,
  `x{*}`,
  "x",
]

fn compare_with_model(seed: u64, retries: Bool) {
  var rng = random.new(seed)
  sends = List.filled_by(4, _ => {
    Send { from: 0, to: 1 + rng.below(4) / 3, label: drawn_labels[rng.below(drawn_labels.size)] }
  })

  parts = any_parts(edit rng, sends) + any_parts(edit rng, sends)
  page = Page.of(parts, seed)
  var walk = walk_of(page, retries), log = List<Send>()
  for _ in 0..12 {
    send = sends[rng.below(sends.size)]
    var logged = Send { ..send, label: filling.any_logged(edit rng, send.label) }

    // Often send the last message again, and now and then the one before it.
    if retries and log.get(log.size - [0, 0, 0, 1, 1, 2][rng.below(6)]) is some(again) {
      logged = again
    }

    var model = Model { log: [] }, is_whole = false
    for kept in readings(log + [logged], retries) {
      model.log = kept
      ends = model.after(parts, 0, Progress { used: 0, values: Map() })
      if ends.any(route => route.used == kept.size) { is_whole = true }
    }

    is_allowed = is_whole or not model.next.is_empty()
    expect walk.accept(page.message(logged)) == is_allowed
    if not is_allowed { continue }

    log.push(logged)
    expect walk.can_end() == is_whole
    expect walk.next_arrows().map(arrow => (arrow.line_number, arrow.message.label))
      == model.next.map(((arrow, label)) => (page.arrows[arrow].line_number, label)).sorted()
  }
}

test "a drawing allows exactly the logs whose values agree along one route" (seed: u64) {
  compare_with_model(seed, retries: false)
}

test "with retries, it allows exactly the logs that it would without some repeats" (seed: u64) {
  compare_with_model(seed, retries: true)
}

fn send(label: Str) -> Send { Send { from: 0, to: 1, label } }
fn arrow(label: Str) -> Part { :send(send(label)) }

// How many of the labels, which are parted by spaces, are accepted in a row.
fn count_accepted(parts: [Part], log: Str) -> Int {
  page = Page.of(parts, 0)
  var walk = walk_of(page), count = 0
  for label in log.words() {
    if not walk.accept(page.message(send(label))) { break }
    count += 1
  }

  count
}

test "a value holds through the loops inside its own, and is forgotten with its turn" {
  inner: Part = :repeated([:repeated([arrow(`b{x}`)]), arrow("c")])
  parts: List<Part> = [:repeated([arrow(`a{x}`), inner]), arrow(`d{x}`)]
  expect count_accepted(parts, "a1 b1 b1 c b1 c a2 b2 c d3") == 10
  expect count_accepted(parts, "a1 b1 c b2") == 3
}

test "routes that differ only in values that are done with don't multiply" {
  var body = List<Part>()
  for name in 0..40 { body += [arrow("\{{name}}-\{*}"), arrow("\{{name}}\{*}")] }
  expect count_accepted([:repeated(body)], "x-y-z ".repeat(160)) == 160
}
