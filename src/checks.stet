// Checks a log against a diagram, and prints the report.
import cli
import io
import ./conversations { ids_of, passes }
import ./inputs { follow_each, follow_log, logged, logged_with_ids }
import ./meaning { Diagram, Log, is_well_formed }
import ./repeats
import ./report { FileNames }
import ./routes { Walk, reaches }
import ./scopes

// A walk at the top of the diagram, which every conversation starts from.
pub fn start_walk(drawing: Diagram, values: Bool, retries: Bool) -> Walk {
  proved require is_well_formed(drawing)
  claim result.log.size == 0 and result.retries == retries
  claim if not values {
    every log: Log {
      reaches(result.steps.value, log.messages, result.steps.size, retries)
        == repeats.allows(drawing, log.messages, retries)
    }
  }

  var steps = drawing.steps()
  proof repeats.retries_keep_meaning(steps, drawing, retries)
  if values { scopes.allow_placeholders(edit steps, drawing.frames) }
  Walk(steps, retries)
}

// Returns whether the log matches, as one conversation.
pub fn check_alone(start: Walk, file: cli.FileOrDash, names: FileNames) -> Bool {
  proved require start.log.size == 0
  claim if succeeds {
    result == reaches(start.steps.value, logged(), start.steps.size, start.retries)
  }

  conversation = follow_log(start, file, names.log)
  io.with_stdout(add => add(report.text(conversation, names)))
  conversation.verdict() is :matches
}

// Returns whether every conversation matches.
pub fn check_each(start: Walk, file: cli.FileOrDash, names: FileNames) -> Bool {
  proved require start.log.size == 0
  claim if succeeds {
    result == every id in ids_of(logged_with_ids()) {
      passes(start.steps.value, logged_with_ids(), id, start.retries)
    }
  }

  // Each conversation is counted once, by its own messages.
  claim before report.summary(total, failures) {
    total == ids_of(logged_with_ids()).size
      and failures == ids_of(logged_with_ids())
        .count(id => not passes(start.steps.value, logged_with_ids(), id, start.retries))
  }

  // Nothing is printed until the whole log has been read.
  claim before io.with_stdout(_) { follow_each returned _ }

  found = follow_each(start, file, names.log)
  failed = found.count_failed()
  io.with_stdout(add => {
    for id, conversation in found.by_id {
      if conversation.verdict() is :matches { continue }
      add(report.with_id(id, report.text(conversation, names)))
    }

    add(report.summary(found.by_id.size, failed))
  })

  failed == 0
}
