// Follows every route through a diagram at once, so that no choice ever has to be taken back.
//
// A diagram is a list of steps, one for each row of the drawing. A place is the index of the step
// that comes next, so the top is 0 and the bottom is `steps.size`.
import ./labels { Binding, Piece, fits }
import ./messages { Message }

part proofs/routes

pub data Arrow { message: Message, line_number: Int }

pub type Step =
  | arrow(Arrow)                  // Accounts for one message, and leads to the next place.
  | template(Arrow, List<Piece>)  // The same, for an arrow whose label has placeholders.
  | go_to(List<Int>)              // Leads to any one of these places, with no message.

// Where a route has got to, and the values that it has there.
pub data State { place: Int, values: Frozen<List<Binding>> }

// The states that a route goes through, in order.
pub spec data Route { states: List<State> }

// Whether `states` starts at the top and follows the steps, and its arrows account for just `log`.
// With retries, it may also stay where it is for a repeat.
pub spec fn is_route(steps: [Step], states: [State], log: [Message], retries: Bool) -> Bool {
  if states.size <= 1 {
    return states.size == 1 and is_top(states[0]) and log.size == 0
  }

  earlier = states[..states.size - 1]
  from = states[states.size - 2]
  to = states[states.size - 1]
  (moves(steps, from, to) and is_route(steps, earlier, log, retries))
    or (log.size > 0
      and (explains(steps, from, log[log.size - 1], to)
        or (retries and is_repeat(log, log.size - 1) and to == from))
      and is_route(steps, earlier, log[..log.size - 1], retries))
}

pub spec fn is_repeat(log: [Message], index: Int) -> Bool {
  1 <= index < log.size and log[index] == log[index - 1]
}

pub spec fn is_top(state: State) -> Bool { state.place == 0 and state.values.size == 0 }

// Whether `state` has just those of `values` that are to be kept at its place.
pub spec fn keeps(state: State, values: [Binding]) -> Bool {
  state.values.value == values.filter(binding => state.place < binding.until)
}

pub spec fn skips(steps: [Step], from: Int, to: Int) -> Bool {
  0 <= from < steps.size and steps[from] is :go_to(targets) and targets.has(to)
}

// Whether a step leads from one state to the other with no message.
pub spec fn moves(steps: [Step], from: State, to: State) -> Bool {
  skips(steps, from.place, to.place) and keeps(to, from.values.value)
}

// Whether an arrow accounts for the message, and leads from one state to the other.
pub spec fn explains(steps: [Step], from: State, message: Message, to: State) -> Bool {
  0 <= from.place < steps.size and to.place == from.place + 1 and match steps[from.place] {
    :arrow(arrow) => arrow.message == message and keeps(to, from.values.value)
    :template(arrow, pieces) => arrow.message.sender == message.sender
      and arrow.message.receiver == message.receiver
      and any values: List<Binding> {
        fits(pieces, message.label, from.values.value, values) and keeps(to, values)
      }
    :go_to(_) => false
  }
}

// Whether some route to `state` accounts for every message of `log`, in order.
pub spec fn reaches_state(steps: [Step], log: [Message], state: State, retries: Bool) -> Bool {
  any route: Route {
    is_route(steps, route.states, log, retries) and route.states.last() == state
  }
}

// The same, for a route to `place` with any values.
pub spec fn reaches(steps: [Step], log: [Message], place: Int, retries: Bool) -> Bool {
  any state: State {
    state.place == place and reaches_state(steps, log, state, retries)
  }
}

// The states that a route could be in, after the messages that have been accepted so far. Copies
// of a walk share its steps.
pub type Walk {
  pub readonly steps: Frozen<List<Step>>,
  pub readonly retries: Bool,  // Whether a repeat may go without an arrow.
  states: Set<State>,
  repeatable: Message? = none,  // With retries, the last message.
  tried: Int = 0,               // How many of the states a repeat of it has been tried on.
  pub readonly log: ProofOnly<List<Message>>,
}
  claim every state: State {
    @states.has(state) == reaches_state(@steps.value, @log, state, @retries)
  }
  claim any place: Int { reaches(@steps.value, @log, place, @retries) }
  claim @repeatable == if @retries { @log.last() } else { none }
  claim 0 <= @tried <= @states.size
  claim if @repeatable is some(message) {
    every index in 0..@tried {
      has_past(@steps.value, @states.key_at(index), message, @states)
    }
  }

pub fn Walk.new(take steps: List<Step>, retries: Bool = false) -> Walk {
  claim result.steps.value == old steps and result.retries == retries and result.log.size == 0

  top = State { place: 0, values: Frozen.of([]) }
  proof reaches_by(steps, [], top, Route { states: [top] }, retries)
  var states = Set.of([top])
  spread(steps, edit states, 0, proof_only([]), proof_only(retries))
  proof reaches_top(steps, retries)
  Walk { steps: Frozen.of(steps), retries, states, log: proof_only([]) }
}

// Returns false, and changes nothing, if no route continues with this message.
pub fn Walk.accept(edit self, message: Message) -> Bool {
  claim result == any place: Int { reaches(@steps.value, old @log + [message], place, @retries) }
  claim @log == if result { old @log + [message] } else { old @log }
  claim @steps == old @steps and @retries == old @retries

  if @repeatable == message {
    @accept_repeat(message)
    return true
  }

  var states = past_arrows(@steps.value, @states, message, @log, proof_only(@retries))
  if states.is_empty() { return false }

  prove reaches(@steps.value, @log + [message], states.key_at(0).place, @retries)
  spread(@steps.value, edit states, 0, proof_only(@log + [message]), proof_only(@retries))
  @states = states
  if @retries { @repeatable = message }
  @tried = 0
  @log = proof_only(@log + [message])
  true
}

// A route may stay where it is, or give the repeat an arrow, so the states only grow. Each is tried
// just once, or a long run of repeats could take quadratic time.
fn Walk.accept_repeat(edit self, message: Message) {
  proved require @repeatable == message
  claim @log == old @log + [message] and @steps == old @steps and @retries == old @retries

  spec log = @log + [message]
  proof repeat_keeps_states(@steps.value, @log, message)
  proof has_all_targets(@steps.value, @log, @states, @retries)
  known = @states.size
  for index in @tried..known {
    invariant has_only_appended(old @states, @states)
    invariant every state in @states { reaches_state(@steps.value, log, state, @retries) }
    invariant every done in 0..index {
      has_past(@steps.value, (old @states).key_at(done), message, @states)
    }

    from = copy @states.key_at(index)
    prove every to: State {
      if explains(@steps.value, from, message, to) {
        reaches_state(@steps.value, log, to, @retries)
      }
    } by {
      state_by_arrow(@steps.value, @log, from, message, to, @retries)
    }

    add_past_arrow(edit @states, @steps.value, from, message)
  }

  spread(@steps.value, edit @states, known, proof_only(@log + [message]), proof_only(@retries))
  @tried = known
  @log = proof_only(@log + [message])
}

pub fn Walk.can_end(self) -> Bool {
  claim result == reaches(@steps.value, @log, @steps.size, @retries)

  @states.any(state => state.place == @steps.size)
}

// The arrow that a route in this state comes to next, if any, with the route's values filled in.
fn arrow_at(steps: [Step], state: State) -> Arrow? {
  claim match steps.get(state.place) {
    some(:arrow(arrow)) => result == arrow
    some(:template(arrow, pieces)) => result is some(shown)
      and shown.line_number == arrow.line_number
      and shown.message.sender == arrow.message.sender
      and shown.message.receiver == arrow.message.receiver
      and shown.message.label == labels.fill(pieces, state.values.value)
    else => result is none
  }

  match try steps.get(state.place) {
    :arrow(arrow) => arrow
    :template(arrow, pieces) => Arrow {
      ..arrow,
      message: Message { ..arrow.message, label: labels.fill(pieces, state.values.value) },
    }
    :go_to(_) => none
  }
}

// The arrows that could come next, from top to bottom. One that routes fill in differently is there
// once for each text, in order of code points.
pub fn Walk.next_arrows(self) -> List<Arrow> {
  claim every arrow in result {
    any state: State {
      reaches_state(@steps.value, @log, state, @retries) and arrow_at(@steps.value, state) == arrow
    }
  }

  claim every state: State {
    if reaches_state(@steps.value, @log, state, @retries)
        and arrow_at(@steps.value, state) is some(arrow) {
      result.has(arrow)
    }
  }

  claim every later, b in result {
    every a in result[..later] {
      a != b
        and (a.line_number < b.line_number
          or (a.line_number == b.line_number and a.message.label <= b.message.label))
    }
  }

  var arrows = Set<Arrow>()
  for state in @states {
    invariant every arrow in arrows {
      any done in @states { arrow_at(@steps.value, done) == arrow }
    }

    invariant every done in @states {
      if not _rest.has(done) and arrow_at(@steps.value, done) is some(arrow) { arrows.has(arrow) }
    }

    if arrow_at(@steps.value, state) is some(arrow) { arrows.put(arrow) }
  }

  arrows.keys().sorted_by(arrow => (arrow.line_number, arrow.message.label[..]))
}

fn arrive(place: Int, values: Frozen<List<Binding>>) -> State {
  claim result.place == place and keeps(result, values.value)

  if values.all(binding => place < binding.until) { return State { place, values } }
  State { place, values: Frozen.of(values.filter(binding => place < binding.until)) }
}

// The states just past those arrows in `states` that account for `message`.
fn past_arrows(
  steps: [Step],
  states: Set<State>,
  message: Message,
  log: ProofOnly<List<Message>>,
  retries: ProofOnly<Bool>,
) -> Set<State> {
  proved require every state: State {
    states.has(state) == reaches_state(steps, log, state, retries)
  }

  proved require not (retries and is_repeat(log + [message], log.size))
  claim every state in result { reaches_state(steps, log + [message], state, retries) }
  claim has_arrivals(steps, log + [message], result, retries)
  claim if result.size == 0 {
    every state: State { not reaches_state(steps, log + [message], state, retries) }
  }

  var past = Set<State>()
  past.reserve(states.size)  // It will be spread, and then be about this large.
  for from in states {
    invariant every done in states {
      _rest.has(done) or every to: State {
        if explains(steps, done, message, to) { past.has(to) }
      }
    }

    add_past_arrow(edit past, steps, from, message)
    prove every to: State {
      if explains(steps, from, message, to) { reaches_state(steps, log + [message], to, retries) }
    } by {
      state_by_arrow(steps, log, from, message, to, retries)
    }
  }

  if past.size == 0 {
    proof misses_no_state(steps, log + [message], past, retries)
  }

  past
}

fn add_past_arrow(edit past: Set<State>, steps: [Step], from: State, message: Message) {
  claim every to: State {
    past.has(to) == ((old past).has(to) or explains(steps, from, message, to))
  }

  claim has_only_appended(old past, past)

  step = steps.get(from.place) else return
  match step {
    :arrow(arrow) => if arrow.message == message { past.put(arrive(from.place + 1, from.values)) }
    :template(arrow, pieces) => {
      drawn = arrow.message
      if drawn.sender != message.sender or drawn.receiver != message.receiver { return }
      for values in take labels.fit(pieces, message.label, from.values.value) {
        past.put(arrive(from.place + 1, Frozen.of(values)))
      }
    }
    :go_to(_) => {}
  }
}

// Adds each state that those in `states` lead to with no message. The set keeps its order, so it's
// also the queue of states to visit. Those before `first` have been visited already.
fn spread(
  steps: [Step],
  edit states: Set<State>,
  first: Int,
  log: ProofOnly<List<Message>>,
  retries: ProofOnly<Bool>,
) {
  proved require every state in states { reaches_state(steps, log, state, retries) }
  proved require has_arrivals(steps, log, states, retries)
  proved require 0 <= first <= states.size
  proved require every index in 0..first { has_targets(steps, states.key_at(index), states) }
  claim has_only_appended(old states, states)
  claim every state: State {
    states.has(state) == reaches_state(steps, log, state, retries)
  }

  var visited = first
  while visited < states.size {
    invariant every state in states { reaches_state(steps, log, state, retries) }
    invariant every index in 0..visited { has_targets(steps, states.key_at(index), states) }

    from = copy states.key_at(visited)
    prove every to: State {
      if moves(steps, from, to) { reaches_state(steps, log, to, retries) }
    } by {
      state_by_skip(steps, log, from, to, retries)
    }

    add_targets(edit states, steps, from)
    visited += 1
  }

  proof misses_no_state(steps, log, states, retries)
}

fn add_targets(edit states: Set<State>, steps: [Step], from: State) {
  claim every to: State {
    states.has(to) == ((old states).has(to) or moves(steps, from, to))
  }

  claim has_only_appended(old states, states)

  some(:go_to(targets)) = steps.get(from.place) else return
  for place in targets { states.put(arrive(place, from.values)) }
}
