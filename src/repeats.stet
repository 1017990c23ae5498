// What --retries means, in terms of logs that are judged without it. Nothing here is ever run.
import ./meaning { Diagram, Log }
import ./messages { Message }
import ./routes { Route, State, Step, is_repeat, is_route, moves, reaches, reaches_state }

part proofs/repeats

// Whether `kept` is `log` without some of its repeats, which may be none or all of them.
pub spec fn leaves_out_repeats(log: [Message], kept: [Message]) -> Bool {
  if log.size == 0 { return kept.size == 0 }

  earlier = log[..log.size - 1]
  (is_repeat(log, log.size - 1) and leaves_out_repeats(earlier, kept))
    or (kept.size > 0
      and kept[kept.size - 1] == log[log.size - 1]
      and leaves_out_repeats(earlier, kept[..kept.size - 1]))
}

// Whether the frames allow the log, or with retries, the log without some of its repeats.
pub spec fn allows(diagram: Diagram, log: [Message], retries: Bool) -> Bool {
  if not retries { return meaning.allows(diagram, log) }
  any kept: Log {
    leaves_out_repeats(log, kept.messages) and meaning.allows(diagram, kept.messages)
  }
}

// With retries, a log leads to just the places that it would without them, if some of its repeats
// were left out.
pub proof fn retries_leave_out_repeats(steps: [Step], log: [Message], place: Int) {
  claim reaches(steps, log, place, retries: true) == any kept: Log {
    leaves_out_repeats(log, kept.messages) and reaches(steps, kept.messages, place, retries: false)
  }

  prove every route: Route {
    if is_route(steps, route.states, log, retries: true) {
      route.states.last() is some(state) and reaches_without_some(steps, log, state)
    }
  } by {
    takes_repeats_out(steps, log, route.states)
  }

  prove every kept: Log {
    every route: Route {
      if leaves_out_repeats(log, kept.messages)
          and is_route(steps, route.states, kept.messages, retries: false) {
        route.states.last() is some(state) and reaches_state(steps, log, state, retries: true)
      }
    }
  } by {
    puts_repeats_back(steps, log, kept.messages, route.states)
  }
}

// If the steps mean what the frames do without retries, they do with them.
pub proof fn steps_mean_frames(steps: [Step], diagram: Diagram, retries: Bool) {
  require every log: Log {
    reaches(steps, log.messages, steps.size, retries: false)
      == meaning.allows(diagram, log.messages)
  }

  claim every log: Log {
    reaches(steps, log.messages, steps.size, retries) == allows(diagram, log.messages, retries)
  } by {
    retries_leave_out_repeats(steps, log.messages, steps.size)
  }
}
