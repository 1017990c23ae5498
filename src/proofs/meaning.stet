// Why the steps mean what the frames do. Both directions are by induction on a block of rows: what
// the frames allow is a route through the block, and a route that enters it uses up what they
// allow.
part of meaning

spec fn is_plain(steps: [Step], diagram: Diagram, row: Int) -> Bool {
  0 <= row < steps.size
    and row < diagram.arrows.size
    and if diagram.arrows[row] is some(arrow) {
      steps[row] == :arrow(arrow)
    } else {
      leads_to(steps, row, row + 1, row + 1)
    }
}

// The step at `from` leads to `a` and `b`, and nowhere else.
spec fn leads_to(steps: [Step], from: Int, a: Int, b: Int) -> Bool {
  0 <= from < steps.size
    and steps[from] is :go_to(targets)
    and targets.has(a)
    and targets.has(b)
    and every to in targets { to == a or to == b }
}

spec fn leads_to_branches(steps: [Step], frame: Frame) -> Bool {
  0 <= frame.top < steps.size
    and steps[frame.top] is :go_to(targets)
    and targets.size == frame.dividers.size + 1
    and every branch, to in targets { to == frame.edge(branch) + 1 }
}

spec fn has_choices(steps: [Step], frame: Frame) -> Bool {
  inside = frame.top + 1
  after = frame.bottom + 1
  (if frame.kind is :alternative {
    leads_to_branches(steps, frame)
  } else {
    leads_to(steps, frame.top, inside, after)
  })
    and leads_to(steps, frame.bottom, if frame.kind is :repeated { inside } else { after }, after)
    and every divider in frame.dividers { leads_to(steps, divider, after, after) }
}

spec fn are_steps_of(steps: [Step], diagram: Diagram) -> Bool {
  opaque

  is_well_formed(diagram)
    and steps.size == diagram.arrows.size
    and (every frame in diagram.frames { has_choices(steps, frame) })
    and every row in 0..steps.size {
      is_plain(steps, diagram, row) or any frame in diagram.frames { frame.has_edge(row) }
    }
}

proof fn keeps_choices(before: [Step], after: [Step], kept: Frame, added: Frame) {
  require has_choices(before, kept), fit_together(kept, added), before.size == after.size
  require every row, step in after { added.has_edge(row) or step == before[row] }
  claim has_choices(after, kept)
}

spec fn stays_out(frame: Frame, from: Int, to: Int) -> Bool {
  not (from <= frame.top < to)
    and not (from <= frame.bottom < to)
    and every divider in frame.dividers { not (from <= divider < to) }
}

// Every frame with an edge on these rows is wholly on them.
spec fn is_block(diagram: Diagram, from: Int, to: Int) -> Bool {
  opaque

  0 <= from <= to <= diagram.arrows.size and every frame in diagram.frames {
    (from <= frame.top and frame.bottom < to) or stays_out(frame, from, to)
  }
}

proof fn block_is_on_page(diagram: Diagram, from: Int, to: Int) {
  require is_block(diagram, from, to)
  claim 0 <= from <= to <= diagram.arrows.size
}

proof fn past_plain_row(steps: [Step], diagram: Diagram, from: Int, to: Int) {
  require are_steps_of(steps, diagram), is_block(diagram, from, to), from < to
  require every frame in diagram.frames { frame.top != from }
  claim is_plain(steps, diagram, from) and is_block(diagram, from + 1, to)
}

proof fn others_fit(steps: [Step], diagram: Diagram, index: Int) {
  require are_steps_of(steps, diagram), 0 <= index < diagram.frames.size
  claim every other, frame in diagram.frames {
    other == index or fit_together(frame, diagram.frames[index])
  }

  claim has_choices(steps, diagram.frames[index])
  claim 0 <= diagram.frames[index].top and diagram.frames[index].bottom < steps.size
  claim steps.size == diagram.arrows.size
  claim diagram.frames[index].kind is :alternative or diagram.frames[index].dividers.size == 0
}

proof fn past_frame(steps: [Step], diagram: Diagram, index: Int, to: Int) {
  require are_steps_of(steps, diagram), 0 <= index < diagram.frames.size
  require is_block(diagram, diagram.frames[index].top, to), diagram.frames[index].top < to
  claim diagram.frames[index].bottom < to
    and is_block(diagram, diagram.frames[index].bottom + 1, to)
}

proof fn branch_is_block(steps: [Step], diagram: Diagram, index: Int, branch: Int) {
  require are_steps_of(steps, diagram), 0 <= index < diagram.frames.size
  require 0 <= branch <= diagram.frames[index].dividers.size
  claim is_block(
    diagram,
    diagram.frames[index].edge(branch) + 1,
    diagram.frames[index].edge(branch + 1),
  )

  others_fit(steps, diagram, index)
}

// Some route gets to `place` with the first `count` messages.
spec fn arrives(steps: [Step], log: [Message], count: Int, place: Int) -> Bool {
  opaque

  0 <= count <= log.size and reaches(steps, log[..count], place, retries: false)
}

proof fn arrives_by_skip(steps: [Step], log: [Message], count: Int, from: Int, to: Int) {
  require arrives(steps, log, count, from), skips(steps, from, to)
  claim arrives(steps, log, count, to)

  routes.reaches_by_skip(steps, log[..count], from, to)
}

proof fn arrives_by_arrow(steps: [Step], log: [Message], count: Int, from: Int) {
  require arrives(steps, log, count, from), 0 <= count < log.size, sends(steps, from, log[count])
  require from < Int.max_value()
  claim arrives(steps, log, count + 1, from + 1)

  routes.reaches_by_arrow(steps, log[..count], from, log[count])
}

proof fn rows_lead_on(
  steps: [Step],
  diagram: Diagram,
  from: Int,
  to: Int,
  log: [Message],
  first: Int,
  last: Int,
) {
  require are_steps_of(steps, diagram), is_block(diagram, from, to)
  require rows_allow(diagram, from, to, log, first, last), arrives(steps, log, first, from)
  claim arrives(steps, log, last, to)
  decreases (max(to - from, 0), 0)

  if from < to {
    if diagram.frames.find_where(each => each.top == from) is some(index) {
      frame = diagram.frames[index]
      past_frame(steps, diagram, index, to)
      prove every cut in first..last + 1 {
        if frame_allows(diagram, frame, log, first, cut)
            and rows_allow(diagram, frame.bottom + 1, to, log, cut, last) {
          arrives(steps, log, last, to)
        }
      } by {
        frame_leads_on(steps, diagram, index, from, log, first, cut)
        rows_lead_on(steps, diagram, frame.bottom + 1, to, log, cut, last)
      }
    } else {
      if diagram.arrows[from] is none {
        arrives_by_skip(steps, log, first, from, from + 1)
        rows_lead_on(steps, diagram, from + 1, to, log, first, last)
      } else {
        arrives_by_arrow(steps, log, first, from)
        rows_lead_on(steps, diagram, from + 1, to, log, first + 1, last)
      }
    }
  }
}

// A loop is entered from its top, and then again from its bottom.
spec fn is_entry(frame: Frame, place: Int) -> Bool {
  place == frame.top or (frame.kind is :repeated and place == frame.bottom)
}

proof fn frame_leads_on(
  steps: [Step],
  diagram: Diagram,
  index: Int,
  entry: Int,
  log: [Message],
  first: Int,
  last: Int,
) {
  require are_steps_of(steps, diagram), 0 <= index < diagram.frames.size
  require is_entry(diagram.frames[index], entry), arrives(steps, log, first, entry)
  require frame_allows(diagram, diagram.frames[index], log, first, last)
  claim arrives(steps, log, last, diagram.frames[index].bottom + 1)
  decreases (diagram.frames[index].bottom - diagram.frames[index].top, max(last - first, 0))

  others_fit(steps, diagram, index)
  frame = diagram.frames[index]
  inside = frame.top + 1
  after = frame.bottom + 1
  if frame.kind is :alternative {
    prove every branch in 0..frame.dividers.size + 1 {
      if rows_allow(diagram, frame.edge(branch) + 1, frame.edge(branch + 1), log, first, last) {
        arrives(steps, log, last, after)
      }
    } by {
      branch_is_block(steps, diagram, index, branch)

      // Into the branch, through it, and out past the frame.
      arrives_by_skip(steps, log, first, entry, frame.edge(branch) + 1)
      rows_lead_on(steps, diagram, frame.edge(branch) + 1, frame.edge(branch + 1), log, first, last)
      arrives_by_skip(steps, log, last, frame.edge(branch + 1), after)
    }
  } else if first == last {
    arrives_by_skip(steps, log, first, entry, after)
  } else {
    arrives_by_skip(steps, log, first, entry, inside)
    if frame.kind is :optional {
      rows_lead_on(steps, diagram, inside, frame.bottom, log, first, last)
    } else {
      prove every cut in first + 1..last + 1 {
        if rows_allow(diagram, inside, frame.bottom, log, first, cut)
            and frame_allows(diagram, frame, log, cut, last) {
          arrives(steps, log, last, after)
        }
      } by {
        rows_lead_on(steps, diagram, inside, frame.bottom, log, first, cut)
        frame_leads_on(steps, diagram, index, frame.bottom, log, cut, last)
      }
    }
  }
}

proof fn branch_steps(steps: [Step], frame: Frame, branch: Int) {
  require has_choices(steps, frame), frame.kind is :alternative, 0 <= branch <= frame.dividers.size
  claim skips(steps, frame.top, frame.edge(branch) + 1)
  claim leads_to(steps, frame.edge(branch + 1), frame.bottom + 1, frame.bottom + 1)
}

// A route from `place` uses the messages from `count` on, and gets to the bottom within `moves`
// moves.
spec fn finishes(steps: [Step], log: [Message], count: Int, place: Int, moves: Int) -> Bool {
  decreases max(moves, 0)

  if place == steps.size { return count == log.size }
  if not (moves > 0 and 0 <= place < steps.size and 0 <= count <= log.size) { return false }

  match steps[place] {
    :template(_, _) => false
    :go_to(targets) => any to in targets { finishes(steps, log, count, to, moves - 1) }
    :arrow(arrow) => count < log.size
      and log[count] == arrow.message
      and finishes(steps, log, count + 1, place + 1, moves - 1)
  }
}

proof fn one_more_move(steps: [Step], log: [Message], count: Int, place: Int, moves: Int) {
  require finishes(steps, log, count, place, moves - 1)
  claim finishes(steps, log, count, place, moves) and 0 <= count <= log.size
  decreases max(moves, 0)

  if place != steps.size {
    match steps[place] {
      :go_to(targets) => {
        prove every to in targets {
          if finishes(steps, log, count, to, moves - 2) {
            finishes(steps, log, count, to, moves - 1)
          }
        } by {
          one_more_move(steps, log, count, to, moves - 1)
        }
      }
      :template(_, _) => {}
      :arrow(_) => one_more_move(steps, log, count + 1, place + 1, moves - 1)
    }
  }
}

proof fn takes_a_choice(
  steps: [Step],
  log: [Message],
  count: Int,
  from: Int,
  a: Int,
  b: Int,
  moves: Int,
) {
  require leads_to(steps, from, a, b), finishes(steps, log, count, from, moves)
  claim moves > 0 and 0 <= count <= log.size
  claim finishes(steps, log, count, a, moves - 1) or finishes(steps, log, count, b, moves - 1)
}

proof fn takes_the_only_choice(
  steps: [Step],
  log: [Message],
  count: Int,
  from: Int,
  to: Int,
  moves: Int,
) {
  require leads_to(steps, from, to, to), finishes(steps, log, count, from, moves)
  claim finishes(steps, log, count, to, moves)

  one_more_move(steps, log, count, to, moves)
}

// Returns how many messages the route has used when it leaves the rows.
spec fn leave_rows(
  steps: [Step],
  diagram: Diagram,
  from: Int,
  to: Int,
  log: [Message],
  first: Int,
  moves: Int,
) -> Int {
  opaque

  require are_steps_of(steps, diagram), is_block(diagram, from, to)
  require finishes(steps, log, first, from, moves)
  claim first <= result and rows_allow(diagram, from, to, log, first, result)
  claim finishes(steps, log, result, to, moves)
  decreases (max(to - from, 0), 0)

  proof block_is_on_page(diagram, from, to)

  if from >= to { return first }
  if diagram.frames.find_where(each => each.top == from) is some(index) {
    proof past_frame(steps, diagram, index, to)
    cut = leave_frame(steps, diagram, index, from, log, first, moves)
    return leave_rows(steps, diagram, diagram.frames[index].bottom + 1, to, log, cut, moves)
  }

  proof past_plain_row(steps, diagram, from, to)
  if diagram.arrows[from] is none {
    proof takes_the_only_choice(steps, log, first, from, from + 1, moves)
    return leave_rows(steps, diagram, from + 1, to, log, first, moves)
  }

  proof one_more_move(steps, log, first + 1, from + 1, moves)
  leave_rows(steps, diagram, from + 1, to, log, first + 1, moves)
}

spec fn leave_frame(
  steps: [Step],
  diagram: Diagram,
  index: Int,
  entry: Int,
  log: [Message],
  first: Int,
  moves: Int,
) -> Int {
  opaque

  require are_steps_of(steps, diagram), 0 <= index < diagram.frames.size
  require is_entry(diagram.frames[index], entry), finishes(steps, log, first, entry, moves)
  claim first <= result and frame_allows(diagram, diagram.frames[index], log, first, result)
  claim finishes(steps, log, result, diagram.frames[index].bottom + 1, moves)
  decreases (diagram.frames[index].bottom - diagram.frames[index].top, max(moves, 0))

  proof others_fit(steps, diagram, index)

  frame = diagram.frames[index]
  inside = frame.top + 1
  after = frame.bottom + 1
  if frame.kind is :alternative {
    branch = branch_taken(steps, frame, log, first, moves)
    proof branch_is_block(steps, diagram, index, branch)
    proof branch_steps(steps, frame, branch)
    end = leave_rows(
      steps,
      diagram,
      frame.edge(branch) + 1,
      frame.edge(branch + 1),
      log,
      first,
      moves,
    )
    proof takes_the_only_choice(steps, log, end, frame.edge(branch + 1), after, moves)
    return end
  }

  proof takes_a_choice(steps, log, first, entry, inside, after, moves)
  if finishes(steps, log, first, after, moves - 1) {
    proof one_more_move(steps, log, first, after, moves)
    return first
  }

  proof branch_is_block(steps, diagram, index, 0)
  cut = leave_rows(steps, diagram, inside, frame.bottom, log, first, moves - 1)
  if frame.kind is :optional {
    proof takes_the_only_choice(steps, log, cut, frame.bottom, after, moves - 1)
    proof one_more_move(steps, log, cut, after, moves)
    return cut
  }

  last = leave_frame(steps, diagram, index, frame.bottom, log, cut, moves - 1)
  proof one_more_move(steps, log, last, after, moves)
  last
}

spec fn branch_taken(steps: [Step], frame: Frame, log: [Message], count: Int, moves: Int) -> Int {
  opaque

  require leads_to_branches(steps, frame), finishes(steps, log, count, frame.top, moves)
  claim 0 <= result <= frame.dividers.size
  claim finishes(steps, log, count, frame.edge(result) + 1, moves)

  :go_to(targets) = steps[frame.top] else return 0
  branch = targets.find_where(to => finishes(steps, log, count, to, moves - 1)) else return 0
  proof one_more_move(steps, log, count, targets[branch], moves)
  branch
}

proof fn route_finishes(steps: [Step], log: [Message], states: [State], count: Int, moves: Int) {
  require every step in steps { step is not :template(_, _) }
  require 0 <= count <= log.size,
    is_route(steps, states, log[..count], retries: false),
    states.size > 0,
    moves >= 0
  require finishes(steps, log, count, states[states.size - 1].place, moves)
  claim finishes(steps, log, 0, 0, moves + states.size - 1)
  decreases states.size

  if states.size > 1 {
    earlier = states[..states.size - 1]
    if skips(steps, states[states.size - 2].place, states[states.size - 1].place) {
      route_finishes(steps, log, earlier, count, moves + 1)
    } else {
      route_finishes(steps, log, earlier, count - 1, moves + 1)
    }
  }
}

proof fn route_is_allowed(steps: [Step], diagram: Diagram, log: [Message], states: [State]) {
  require are_steps_of(steps, diagram), is_route(steps, states, log, retries: false)
  require states.last()?.place == steps.size
  claim allows(diagram, log)

  route_finishes(steps, log, states, log.size, 0)
  prove leave_rows(steps, diagram, 0, steps.size, log, 0, states.size - 1) == log.size
}

proof fn steps_mean_frames(steps: [Step], diagram: Diagram, log: [Message]) {
  require are_steps_of(steps, diagram)
  claim reaches(steps, log, steps.size, retries: false) == allows(diagram, log)

  prove every route: routes.Route {
    if is_route(steps, route.states, log, retries: false)
        and route.states.last()?.place == steps.size {
      allows(diagram, log)
    }
  } by {
    route_is_allowed(steps, diagram, log, route.states)
  }

  if allows(diagram, log) {
    routes.reaches_top(steps, retries: false)
    rows_lead_on(steps, diagram, 0, steps.size, log, 0, log.size)
  }
}
