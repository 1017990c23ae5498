// Follows every route through a diagram at once, so that no choice ever has to be taken back.
//
// A diagram is a list of steps, one for each row of the drawing. A place is the index of the step
// that comes next, so the top is 0 and the bottom is `steps.size`.
import ./messages { Message }

pub data Arrow { message: Message, line_number: Int }

pub type Step =
  | arrow(Arrow)      // Accounts for one message, and leads to the next place.
  | go_to(List<Int>)  // Leads to any one of these places, with no message.

// The places where a route could be, after the messages that have been accepted so far.
pub type Walk { steps: List<Step>, places: Set<Int> }

pub fn Walk.new(take steps: List<Step>) -> Walk {
  var places = Set.of([0])
  spread(steps, edit places)
  Walk { steps, places }
}

// Returns false, and changes nothing, if no route continues with this message.
pub fn Walk.accept(edit self, message: Message) -> Bool {
  var places = Set<Int>()
  for place in @places {
    if @steps.get(place) is some(:arrow(arrow)) and arrow.message == message {
      places.add(place + 1)
    }
  }

  if places.is_empty() { return false }

  spread(@steps, edit places)
  @places = places
  true
}

pub fn Walk.can_end(self) -> Bool { @places.has(@steps.size) }

// The arrows that could come next, from top to bottom.
pub fn Walk.next_arrows(self) -> List<Arrow> {
  var arrows = List<Arrow>()
  for place, step in @steps {
    if step is :arrow(arrow) and @places.has(place) { arrows.push(arrow) }
  }

  arrows
}

// Adds each place that those in `places` lead to with no message. The set keeps its order, so it's
// also the queue of places to visit.
fn spread(steps: [Step], edit places: Set<Int>) {
  var visited = 0
  while visited < places.size {
    if steps.get(places.key_at(visited)) is some(:go_to(targets)) { places.extend(targets) }
    visited += 1
  }
}
