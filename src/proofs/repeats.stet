// Why a route with retries is a route without them, for a log with fewer repeats. Both directions
// are by induction on the route.
part of repeats

spec fn reaches_without_some(steps: [Step], log: [Message], state: State) -> Bool {
  any kept: Log {
    leaves_out_repeats(log, kept.messages)
      and reaches_state(steps, kept.messages, state, retries: false)
  }
}

proof fn takes_repeats_out(steps: [Step], log: [Message], route: [State]) {
  require is_route(steps, route, log, retries: true)
  claim route.size > 0 and reaches_without_some(steps, log, route[route.size - 1])

  to = route[route.size - 1]
  if route.size == 1 { return }

  earlier = route[..route.size - 1]
  from = route[route.size - 2]
  if moves(steps, from, to) and is_route(steps, earlier, log, retries: true) {
    takes_repeats_out(steps, log, earlier)
    prove every kept: Log {
      if reaches_state(steps, kept.messages, from, retries: false) {
        reaches_state(steps, kept.messages, to, retries: false)
      }
    } by {
      routes.state_by_skip(steps, kept.messages, from, to, retries: false)
    }

    return
  }

  before = log[..log.size - 1]
  message = log[log.size - 1]
  takes_repeats_out(steps, before, earlier)
  prove every kept: Log {
    if leaves_out_repeats(before, kept.messages)
        and reaches_state(steps, kept.messages, from, retries: false) {
      reaches_without_some(steps, log, to)
    }
  } by {
    if routes.explains(steps, from, message, to) {
      routes.state_by_arrow(steps, kept.messages, from, message, to, retries: false)
    }
  }
}

proof fn puts_repeats_back(steps: [Step], log: [Message], kept: [Message], route: [State]) {
  require leaves_out_repeats(log, kept), is_route(steps, route, kept, retries: false)
  claim route.size > 0 and reaches_state(steps, log, route[route.size - 1], retries: true)
  decreases log.size + route.size

  to = route[route.size - 1]
  if is_repeat(log, log.size - 1) and leaves_out_repeats(log[..log.size - 1], kept) {
    puts_repeats_back(steps, log[..log.size - 1], kept, route)
    routes.state_by_repeat(steps, log[..log.size - 1], to, log[log.size - 1])
  } else if route.size > 1 {
    earlier = route[..route.size - 1]
    from = route[route.size - 2]
    if moves(steps, from, to) {
      puts_repeats_back(steps, log, kept, earlier)
      routes.state_by_skip(steps, log, from, to, retries: true)
    } else {
      puts_repeats_back(steps, log[..log.size - 1], kept[..kept.size - 1], earlier)
      routes.state_by_arrow(steps, log[..log.size - 1], from, log[log.size - 1], to, retries: true)
    }
  }
}

proof fn leaves_out_resent(log: [Message], kept: [Message], index: Int) {
  require leaves_out_repeats(log, kept), 0 <= index < log.size
  claim leaves_out_repeats(log[..index + 1] + log[index..], kept)

  earlier = log[..log.size - 1]
  if index < log.size - 1 {
    if is_repeat(log, log.size - 1) and leaves_out_repeats(earlier, kept) {
      leaves_out_resent(earlier, kept, index)
    } else {
      leaves_out_resent(earlier, kept[..kept.size - 1], index)
    }
  }
}

proof fn leaves_out_none(log: [Message]) {
  claim leaves_out_repeats(log, log)

  if log.size > 0 { leaves_out_none(log[..log.size - 1]) }
}
