// Why a Walk has just the states that routes reach. Each state that's added extends some route,
// and by induction on a route, none is missed.
part of routes

// `states` has every state that a route can be in just after the last message of `log`.
spec fn has_arrivals(steps: [Step], log: [Message], states: Set<State>) -> Bool {
  if log.size == 0 {
    return every top: State {
      if is_top(top) { states.has(top) }
    }
  }

  every from: State {
    every to: State {
      if reaches_state(steps, log[..log.size - 1], from)
          and explains(steps, from, log[log.size - 1], to) {
        states.has(to)
      }
    }
  }
}

spec fn has_targets(steps: [Step], from: State, states: Set<State>) -> Bool {
  every to: State {
    if moves(steps, from, to) { states.has(to) }
  }
}

proof fn reaches_by(steps: [Step], log: [Message], state: State, route: Route) {
  require is_route(steps, route.states, log), route.states.last() == state
  claim reaches_state(steps, log, state)
}

proof fn state_by_skip(steps: [Step], log: [Message], from: State, to: State) {
  require reaches_state(steps, log, from), moves(steps, from, to)
  claim reaches_state(steps, log, to)

  prove every route: Route {
    if is_route(steps, route.states, log) and route.states.last() == from {
      reaches_state(steps, log, to)
    }
  } by {
    reaches_by(steps, log, to, Route { states: route.states + [to] })
  }
}

proof fn state_by_arrow(steps: [Step], log: [Message], from: State, message: Message, to: State) {
  require reaches_state(steps, log, from), explains(steps, from, message, to)
  claim reaches_state(steps, log + [message], to)

  prove every route: Route {
    if is_route(steps, route.states, log) and route.states.last() == from {
      reaches_state(steps, log + [message], to)
    }
  } by {
    reaches_by(steps, log + [message], to, Route { states: route.states + [to] })
  }
}

pub proof fn reaches_top(steps: [Step]) {
  claim reaches(steps, [], 0)

  top = State { place: 0, values: Frozen.of([]) }
  reaches_by(steps, [], top, Route { states: [top] })
}

spec fn arrived(place: Int, from: State) -> State {
  require Int.min_value() <= place <= Int.max_value()
  claim result.place == place and keeps(result, from.values.value)

  State { place, values: Frozen.of(from.values.filter(binding => place < binding.until)) }
}

pub proof fn reaches_by_skip(steps: [Step], log: [Message], from: Int, to: Int) {
  require reaches(steps, log, from), skips(steps, from, to)
  claim reaches(steps, log, to)

  prove every state: State {
    if state.place == from and reaches_state(steps, log, state) { reaches(steps, log, to) }
  } by {
    state_by_skip(steps, log, state, arrived(to, state))
  }
}

pub spec fn sends(steps: [Step], from: Int, message: Message) -> Bool {
  0 <= from < steps.size and steps[from] is :arrow(arrow) and arrow.message == message
}

pub proof fn reaches_by_arrow(steps: [Step], log: [Message], from: Int, message: Message) {
  require reaches(steps, log, from), sends(steps, from, message), from < Int.max_value()
  claim reaches(steps, log + [message], from + 1)

  prove every state: State {
    if state.place == from and reaches_state(steps, log, state) {
      reaches(steps, log + [message], from + 1)
    }
  } by {
    state_by_arrow(steps, log, state, message, arrived(from + 1, state))
  }
}

proof fn misses_no_route(steps: [Step], log: [Message], states: Set<State>, route: [State]) {
  require has_arrivals(steps, log, states)
  require every from in states { has_targets(steps, from, states) }
  require is_route(steps, route, log)
  claim route.size > 0 and states.has(route[route.size - 1])

  if route.size > 1 {
    earlier = route[..route.size - 1]
    from = route[route.size - 2]
    if moves(steps, from, route[route.size - 1]) {
      misses_no_route(steps, log, states, earlier)
    } else {
      // The route's last step was an arrow, so it ends at one of the arrivals.
      reaches_by(steps, log[..log.size - 1], from, Route { states: earlier })
    }
  }
}

proof fn misses_no_state(steps: [Step], log: [Message], states: Set<State>) {
  require has_arrivals(steps, log, states)
  require every from in states { has_targets(steps, from, states) }
  claim every state: State {
    if reaches_state(steps, log, state) { states.has(state) }
  }

  prove every route: Route {
    if is_route(steps, route.states, log) {
      route.states.last() is some(state) and states.has(state)
    }
  } by {
    misses_no_route(steps, log, states, route.states)
  }
}

proof fn reaches_earlier(steps: [Step], log: [Message], message: Message, route: [State]) {
  require is_route(steps, route, log + [message])
  claim any place: Int { reaches(steps, log, place) }

  earlier = route[..route.size - 1]
  from = route[route.size - 2]
  if moves(steps, from, route[route.size - 1]) {
    reaches_earlier(steps, log, message, earlier)
  } else {
    prove reaches(steps, log, from.place)
  }
}

// No later message makes up for an unexpected one.
pub proof fn stays_unreached(steps: [Step], log: [Message], message: Message) {
  require every place: Int { not reaches(steps, log, place) }
  claim every place: Int { not reaches(steps, log + [message], place) }

  prove every route: Route {
    if is_route(steps, route.states, log + [message]) { false }
  } by {
    reaches_earlier(steps, log, message, route.states)
  }
}
