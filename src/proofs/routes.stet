// Why a Walk has just the places that routes reach. Each place that's added extends some route,
// and by induction on a route, none is missed.
part of routes

spec fn is_past_arrows(steps: [Step], before: Set<Int>, message: Message, past: Set<Int>) -> Bool {
  (every to in past {
    to > 0 and before.has(to - 1) and sends(steps, to - 1, message)
  })
    and every from in before {
      if sends(steps, from, message) { past.has(from + 1) }
    }
}

// `places` has every place where a route can be just after the last message of `log`.
spec fn has_arrivals(steps: [Step], log: [Message], places: Set<Int>) -> Bool {
  if log.size == 0 { return places.has(0) }

  every from in 0..steps.size {
    if reaches(steps, log[..log.size - 1], from) and sends(steps, from, log[log.size - 1]) {
      places.has(from + 1)
    }
  }
}

spec fn has_targets(steps: [Step], from: Int, places: Set<Int>) -> Bool {
  if 0 <= from < steps.size and steps[from] is :go_to(targets) {
    every to in targets { places.has(to) }
  } else {
    true
  }
}

proof fn reaches_by(steps: [Step], log: [Message], place: Int, route: Route) {
  require is_route(steps, route.places, log), route.places.last() == place
  claim reaches(steps, log, place)
}

pub proof fn reaches_top(steps: [Step]) {
  claim reaches(steps, [], 0)

  reaches_by(steps, [], 0, Route { places: [0] })
}

pub proof fn reaches_by_skip(steps: [Step], log: [Message], from: Int, to: Int) {
  require reaches(steps, log, from), skips(steps, from, to)
  claim reaches(steps, log, to)

  prove every route: Route {
    if is_route(steps, route.places, log) and route.places.last() == from {
      reaches(steps, log, to)
    }
  } by {
    reaches_by(steps, log, to, Route { places: route.places + [to] })
  }
}

pub proof fn reaches_by_arrow(steps: [Step], log: [Message], from: Int, message: Message) {
  require reaches(steps, log, from), sends(steps, from, message)
  claim reaches(steps, log + [message], from + 1)

  prove every route: Route {
    if is_route(steps, route.places, log) and route.places.last() == from {
      reaches(steps, log + [message], from + 1)
    }
  } by {
    reaches_by(steps, log + [message], from + 1, Route { places: route.places + [from + 1] })
  }
}

proof fn misses_no_route(steps: [Step], log: [Message], places: Set<Int>, route: [Int]) {
  require has_arrivals(steps, log, places)
  require every from in places { has_targets(steps, from, places) }
  require is_route(steps, route, log)
  claim route.size > 0 and any place in places { place == route[route.size - 1] }

  if route.size > 1 {
    earlier = route[..route.size - 1]
    from = route[route.size - 2]
    if skips(steps, from, route[route.size - 1]) {
      misses_no_route(steps, log, places, earlier)
    } else {
      // The route's last step was an arrow, so it ends at one of the arrivals.
      reaches_by(steps, log[..log.size - 1], from, Route { places: earlier })
    }
  }
}

proof fn misses_no_place(steps: [Step], log: [Message], places: Set<Int>) {
  require has_arrivals(steps, log, places)
  require every from in places { has_targets(steps, from, places) }
  claim every place: Int {
    if reaches(steps, log, place) { places.has(place) }
  }

  prove every route: Route {
    if is_route(steps, route.places, log) {
      any place in places { route.places.last() == place }
    }
  } by {
    misses_no_route(steps, log, places, route.places)
  }
}
