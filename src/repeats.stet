// What --retries means, in terms of logs that are judged without it. Nothing here is ever run.
import ./conversations { messages_of, passes }
import ./meaning { Diagram, Log }
import ./messages { Message, Tagged }
import ./routes { Route, State, Step, is_repeat, is_route, moves, reaches, reaches_state }

part proofs/repeats

// Whether `kept` is `log` without some of its repeats, which may be none or all of them.
pub spec fn leaves_out_repeats(log: [Message], kept: [Message]) -> Bool {
  if log.size == 0 { return kept.size == 0 }

  earlier = log[..log.size - 1]
  (is_repeat(log, log.size - 1) and leaves_out_repeats(earlier, kept))
    or (kept.size > 0
      and kept[kept.size - 1] == log[log.size - 1]
      and leaves_out_repeats(earlier, kept[..kept.size - 1]))
}

// Whether the frames allow the log, or with retries, the log without some of its repeats.
pub spec fn allows(diagram: Diagram, log: [Message], retries: Bool) -> Bool {
  if not retries { return meaning.allows(diagram, log) }
  any kept: Log {
    leaves_out_repeats(log, kept.messages) and meaning.allows(diagram, kept.messages)
  }
}

// With retries, a log leads to just the places that it would without them, if some of its repeats
// were left out.
pub proof fn retries_leave_out_repeats(steps: [Step], log: [Message], place: Int) {
  claim reaches(steps, log, place, retries: true) == any kept: Log {
    leaves_out_repeats(log, kept.messages) and reaches(steps, kept.messages, place, retries: false)
  }

  prove every route: Route {
    if is_route(steps, route.states, log, retries: true) {
      route.states.last() is some(state) and reaches_without_some(steps, log, state)
    }
  } by {
    takes_repeats_out(steps, log, route.states)
  }

  prove every kept: Log {
    every route: Route {
      if leaves_out_repeats(log, kept.messages)
          and is_route(steps, route.states, kept.messages, retries: false) {
        route.states.last() is some(state) and reaches_state(steps, log, state, retries: true)
      }
    }
  } by {
    puts_repeats_back(steps, log, kept.messages, route.states)
  }
}

// If the steps mean what the frames do without retries, they do with them.
pub proof fn retries_keep_meaning(steps: [Step], diagram: Diagram, retries: Bool) {
  require every log: Log {
    reaches(steps, log.messages, steps.size, retries: false)
      == meaning.allows(diagram, log.messages)
  }

  claim every log: Log {
    reaches(steps, log.messages, steps.size, retries) == allows(diagram, log.messages, retries)
  } by {
    retries_leave_out_repeats(steps, log.messages, steps.size)
  }
}

// Sending a message again, straight after itself, never turns a match into a mismatch.
pub proof fn resending_is_harmless(steps: [Step], log: [Message], index: Int) {
  require reaches(steps, log, steps.size, retries: true), 0 <= index < log.size
  claim reaches(steps, log[..index + 1] + log[index..], steps.size, retries: true)

  retries_leave_out_repeats(steps, log, steps.size)
  prove every kept: Log {
    if leaves_out_repeats(log, kept.messages) {
      leaves_out_repeats(log[..index + 1] + log[index..], kept.messages)
    }
  } by {
    leaves_out_resent(log, kept.messages, index)
  }
}

// Nor does it in a log of many conversations, for the one that sent it or for any other.
pub proof fn resending_harms_no_conversation(steps: [Step], log: [Tagged], index: Int, id: Str) {
  require passes(steps, log, id, retries: true), 0 <= index < log.size
  claim passes(steps, log[..index + 1] + log[index..], id, retries: true)

  before = messages_of(log[..index], id)
  if log[index].id == id {
    resending_is_harmless(steps, messages_of(log, id), before.size)
  }
}

// Turning retries on never fails a log. And it changes nothing unless the log has the same message
// twice in a row.
pub proof fn retries_only_excuse_repeats(steps: [Step], log: [Message], place: Int) {
  claim if reaches(steps, log, place, retries: false) { reaches(steps, log, place, retries: true) }
  claim if every index in 1..log.size { log[index - 1] != log[index] } {
    reaches(steps, log, place, retries: true) == reaches(steps, log, place, retries: false)
  }

  retries_leave_out_repeats(steps, log, place)
  leaves_out_none(log)
  prove every kept: Log {
    if leaves_out_repeats(log, kept.messages)
        and every index in 1..log.size { log[index - 1] != log[index] } {
      kept.messages == log
    }
  }
}
