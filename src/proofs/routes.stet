// Why a Walk has just the states that routes reach. Each state that's added extends some route,
// and by induction on a route, none is missed.
part of routes

// `states` has every state that a route can be in just after the last message of `log`.
spec fn has_arrivals(steps: [Step], log: [Message], states: Set<State>, retries: Bool) -> Bool {
  if log.size == 0 {
    return every top: State {
      if is_top(top) { states.has(top) }
    }
  }

  every from: State {
    every to: State {
      if reaches_state(steps, log[..log.size - 1], from, retries)
          and (explains(steps, from, log[log.size - 1], to)
            or (retries and is_repeat(log, log.size - 1) and to == from)) {
        states.has(to)
      }
    }
  }
}

spec fn has_targets(steps: [Step], from: State, states: Set<State>) -> Bool {
  every to: State {
    if moves(steps, from, to) { states.has(to) }
  }
}

spec fn has_past(steps: [Step], from: State, message: Message, states: Set<State>) -> Bool {
  every to: State {
    if explains(steps, from, message, to) { states.has(to) }
  }
}

// States have only been added, and at the end.
spec fn has_only_appended(before: Set<State>, after: Set<State>) -> Bool {
  before.size <= after.size
    and every index in 0..before.size { after.key_at(index) == before.key_at(index) }
}

proof fn reaches_by(steps: [Step], log: [Message], state: State, route: Route, retries: Bool) {
  require is_route(steps, route.states, log, retries), route.states.last() == state
  claim reaches_state(steps, log, state, retries)
}

pub proof fn state_by_skip(steps: [Step], log: [Message], from: State, to: State, retries: Bool) {
  require reaches_state(steps, log, from, retries), moves(steps, from, to)
  claim reaches_state(steps, log, to, retries)

  prove every route: Route {
    if is_route(steps, route.states, log, retries) and route.states.last() == from {
      reaches_state(steps, log, to, retries)
    }
  } by {
    reaches_by(steps, log, to, Route { states: route.states + [to] }, retries)
  }
}

pub proof fn state_by_arrow(
  steps: [Step],
  log: [Message],
  from: State,
  message: Message,
  to: State,
  retries: Bool,
) {
  require reaches_state(steps, log, from, retries), explains(steps, from, message, to)
  claim reaches_state(steps, log + [message], to, retries)

  prove every route: Route {
    if is_route(steps, route.states, log, retries) and route.states.last() == from {
      reaches_state(steps, log + [message], to, retries)
    }
  } by {
    reaches_by(steps, log + [message], to, Route { states: route.states + [to] }, retries)
  }
}

pub proof fn state_by_repeat(steps: [Step], log: [Message], state: State, message: Message) {
  require reaches_state(steps, log, state, retries: true), log.last() == message
  claim reaches_state(steps, log + [message], state, retries: true)

  prove every route: Route {
    if is_route(steps, route.states, log, retries: true) and route.states.last() == state {
      reaches_state(steps, log + [message], state, retries: true)
    }
  } by {
    reaches_by(
      steps,
      log + [message],
      state,
      Route { states: route.states + [state] },
      retries: true,
    )
  }
}

proof fn repeat_keeps_states(steps: [Step], log: [Message], message: Message) {
  require log.last() == message
  claim every state: State {
    if reaches_state(steps, log, state, retries: true) {
      reaches_state(steps, log + [message], state, retries: true)
    }
  } by {
    state_by_repeat(steps, log, state, message)
  }
}

proof fn has_all_targets(steps: [Step], log: [Message], states: Set<State>, retries: Bool) {
  require every state: State {
    states.has(state) == reaches_state(steps, log, state, retries)
  }

  claim every from in states { has_targets(steps, from, states) }

  prove every from in states {
    every to: State {
      if moves(steps, from, to) { states.has(to) }
    }
  } by {
    state_by_skip(steps, log, from, to, retries)
  }
}

pub proof fn reaches_top(steps: [Step], retries: Bool) {
  claim reaches(steps, [], 0, retries)

  top = State { place: 0, values: Frozen.of([]) }
  reaches_by(steps, [], top, Route { states: [top] }, retries)
}

spec fn arrived(place: Int, from: State) -> State {
  require Int.min_value() <= place <= Int.max_value()
  claim result.place == place and keeps(result, from.values.value)

  State { place, values: Frozen.of(from.values.filter(binding => place < binding.until)) }
}

pub proof fn reaches_by_skip(steps: [Step], log: [Message], from: Int, to: Int) {
  require reaches(steps, log, from, retries: false), skips(steps, from, to)
  claim reaches(steps, log, to, retries: false)

  prove every state: State {
    if state.place == from and reaches_state(steps, log, state, retries: false) {
      reaches(steps, log, to, retries: false)
    }
  } by {
    state_by_skip(steps, log, state, arrived(to, state), retries: false)
  }
}

pub spec fn sends(steps: [Step], from: Int, message: Message) -> Bool {
  0 <= from < steps.size and steps[from] is :arrow(arrow) and arrow.message == message
}

pub proof fn reaches_by_arrow(steps: [Step], log: [Message], from: Int, message: Message) {
  require reaches(steps, log, from, retries: false),
    sends(steps, from, message),
    from < Int.max_value()
  claim reaches(steps, log + [message], from + 1, retries: false)

  prove every state: State {
    if state.place == from and reaches_state(steps, log, state, retries: false) {
      reaches(steps, log + [message], from + 1, retries: false)
    }
  } by {
    state_by_arrow(steps, log, state, message, arrived(from + 1, state), retries: false)
  }
}

proof fn misses_no_route(
  steps: [Step],
  log: [Message],
  states: Set<State>,
  route: [State],
  retries: Bool,
) {
  require has_arrivals(steps, log, states, retries)
  require every from in states { has_targets(steps, from, states) }
  require is_route(steps, route, log, retries)
  claim route.size > 0 and states.has(route[route.size - 1])

  if route.size > 1 {
    earlier = route[..route.size - 1]
    from = route[route.size - 2]
    if moves(steps, from, route[route.size - 1]) and is_route(steps, earlier, log, retries) {
      misses_no_route(steps, log, states, earlier, retries)
    } else {
      // The route's last step was an arrow or a repeat, so it ends at one of the arrivals.
      reaches_by(steps, log[..log.size - 1], from, Route { states: earlier }, retries)
    }
  }
}

proof fn misses_no_state(steps: [Step], log: [Message], states: Set<State>, retries: Bool) {
  require has_arrivals(steps, log, states, retries)
  require every from in states { has_targets(steps, from, states) }
  claim every state: State {
    if reaches_state(steps, log, state, retries) { states.has(state) }
  }

  prove every route: Route {
    if is_route(steps, route.states, log, retries) {
      route.states.last() is some(state) and states.has(state)
    }
  } by {
    misses_no_route(steps, log, states, route.states, retries)
  }
}

proof fn reaches_earlier(
  steps: [Step],
  log: [Message],
  message: Message,
  route: [State],
  retries: Bool,
) {
  require is_route(steps, route, log + [message], retries)
  claim any place: Int { reaches(steps, log, place, retries) }

  earlier = route[..route.size - 1]
  from = route[route.size - 2]
  if moves(steps, from, route[route.size - 1])
      and is_route(steps, earlier, log + [message], retries) {
    reaches_earlier(steps, log, message, earlier, retries)
  } else {
    prove reaches(steps, log, from.place, retries)
  }
}

// No later message makes up for an unexpected one.
pub proof fn stays_unreached(steps: [Step], log: [Message], message: Message, retries: Bool) {
  require every place: Int { not reaches(steps, log, place, retries) }
  claim every place: Int { not reaches(steps, log + [message], place, retries) }

  prove every route: Route {
    if is_route(steps, route.states, log + [message], retries) { false }
  } by {
    reaches_earlier(steps, log, message, route.states, retries)
  }
}
