// Follows every route through a diagram at once, so that no choice ever has to be taken back.
//
// A diagram is a list of steps, one for each row of the drawing. A place is the index of the step
// that comes next, so the top is 0 and the bottom is `steps.size`.
import ./messages { Message }

part proofs/routes

pub data Arrow { message: Message, line_number: Int }

pub type Step =
  | arrow(Arrow)      // Accounts for one message, and leads to the next place.
  | go_to(List<Int>)  // Leads to any one of these places, with no message.

// The places that a route visits, in order.
pub spec data Route { places: List<Int> }

// Whether `places` starts at the top and follows the steps, and its arrows are exactly `log`.
pub spec fn is_route(steps: [Step], places: [Int], log: [Message]) -> Bool {
  if places.size <= 1 { return places == [0] and log.size == 0 }

  earlier = places[..places.size - 1]
  from = places[places.size - 2]
  to = places[places.size - 1]
  (skips(steps, from, to) and is_route(steps, earlier, log))
    or (log.size > 0
      and sends(steps, from, log[log.size - 1])
      and to == from + 1
      and is_route(steps, earlier, log[..log.size - 1]))
}

pub spec fn skips(steps: [Step], from: Int, to: Int) -> Bool {
  0 <= from < steps.size and steps[from] is :go_to(targets) and targets.has(to)
}

pub spec fn sends(steps: [Step], from: Int, message: Message) -> Bool {
  0 <= from < steps.size and steps[from] is :arrow(arrow) and arrow.message == message
}

// Whether some route to `place` accounts for every message of `log`, in order.
pub spec fn reaches(steps: [Step], log: [Message], place: Int) -> Bool {
  any route: Route {
    is_route(steps, route.places, log) and route.places.last() == place
  }
}

// The places where a route could be, after the messages that have been accepted so far.
pub type Walk {
  pub readonly steps: List<Step>,
  places: Set<Int>,
  pub readonly log: ProofOnly<List<Message>>,
}
  claim every place: Int { @places.has(place) == reaches(@steps, @log, place) }
  claim any place: Int { reaches(@steps, @log, place) }

pub fn Walk.new(take steps: List<Step>) -> Walk {
  claim result.steps == old steps and result.log.size == 0

  var places = Set.of([0])
  proof reaches_top(steps)
  spread(steps, edit places, proof_only([]))
  Walk { steps, places, log: proof_only([]) }
}

// Returns false, and changes nothing, if no route continues with this message.
pub fn Walk.accept(edit self, message: Message) -> Bool {
  claim result == any place: Int { reaches(@steps, old @log + [message], place) }
  claim @log == if result { old @log + [message] } else { old @log }
  claim @steps == old @steps

  var places = past_arrows(@steps, @places, message, @log)
  if places.is_empty() { return false }

  spread(@steps, edit places, proof_only(@log + [message]))
  @places = places
  @log = proof_only(@log + [message])
  true
}

pub fn Walk.can_end(self) -> Bool {
  claim result == reaches(@steps, @log, @steps.size)

  @places.has(@steps.size)
}

// The arrows that could come next, from top to bottom.
pub fn Walk.next_arrows(self) -> List<Arrow> {
  claim every arrow in result {
    any place in 0..@steps.size {
      @steps[place] == :arrow(arrow) and reaches(@steps, @log, place)
    }
  }

  claim every place, step in @steps {
    if step is :arrow(arrow) and reaches(@steps, @log, place) { result.has(arrow) }
  }

  var arrows = List<Arrow>()
  for place, step in @steps {
    if step is :arrow(arrow) and @places.has(place) { arrows.push(arrow) }
  }

  arrows
}

// The places just past those arrows in `places` that show `message`.
fn past_arrows(
  steps: [Step],
  places: Set<Int>,
  message: Message,
  log: ProofOnly<List<Message>>,
) -> Set<Int> {
  proved require every place: Int { places.has(place) == reaches(steps, log, place) }
  claim every place in result { reaches(steps, log + [message], place) }
  claim has_arrivals(steps, log + [message], result)
  claim if result.size == 0 {
    every place: Int { not reaches(steps, log + [message], place) }
  }

  var past = Set<Int>()
  for place in places {
    if steps.get(place) is some(:arrow(arrow)) and arrow.message == message { past.add(place + 1) }
  }

  prove is_past_arrows(steps, places, message, past)
  prove every place in past { reaches(steps, log + [message], place) } by {
    reaches_by_arrow(steps, log, place - 1, message)
  }

  if past.size == 0 {
    proof misses_no_place(steps, log + [message], past)
  }

  past
}

// Adds each place that those in `places` lead to with no message. The set keeps its order, so it's
// also the queue of places to visit.
fn spread(steps: [Step], edit places: Set<Int>, log: ProofOnly<List<Message>>) {
  proved require every place in places { reaches(steps, log, place) }
  proved require has_arrivals(steps, log, places)
  claim every place: Int { places.has(place) == reaches(steps, log, place) }

  var visited = 0
  while visited < places.size {
    invariant every place in places { reaches(steps, log, place) }
    invariant every index in 0..visited { has_targets(steps, places.key_at(index), places) }

    from = places.key_at(visited)
    if steps.get(from) is some(:go_to(targets)) {
      prove every to in targets { reaches(steps, log, to) } by {
        reaches_by_skip(steps, log, from, to)
      }

      places.extend(targets)
    }

    visited += 1
  }

  proof misses_no_place(steps, log, places)
}
