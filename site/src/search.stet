// Finds every way of standing that leaps can reach, and a shortest route to each.
import ./leaps {
  Leap, Places, after, all_fit, follow, possible_leaps, serial_number, ways_to_stand,
}

pub type Route = List<Leap>

pub spec fn leads_to(start: Places, route: [Leap], end: Places) -> Bool {
  all_fit(route, start.size) and follow(start, route) == end
}

// Whether `routes` gets to these places in no more than this many leaps.
pub spec fn is_within(routes: Map<Places, Route>, places: Places, leap_count: Int) -> Bool {
  routes.get(places) is some(route) and route.size <= leap_count
}

// Whether `routes` gets to everything that's one leap on from these places, within that many leaps.
spec fn is_surrounded(routes: Map<Places, Route>, places: Places, leap_count: Int) -> Bool {
  every leap: Leap {
    if leap.fits(places.size) { is_within(routes, after(places, leap), leap_count) }
  }
}

// This is a breadth-first search. Five children have up to 7,680 ways to stand.
pub fn shortest_routes(start: Places) -> Map<Places, Route> {
  claim every end, route in result { leads_to(start, route, end) }
  claim every other: Route {
    if all_fit(other, start.size) { is_within(result, follow(start, other), other.size) }
  }

  choices = possible_leaps(start.size)
  var routes = Map<Places, Route>(), frontier: List<Places> = [start]
  routes[start] = []
  spec var depth = 0

  // The frontier is what's `depth` leaps away, and everything nearer has been surrounded.
  while not frontier.is_empty() {
    invariant is_within(routes, start, 0)
    invariant every end, route in routes { leads_to(start, route, end) and route.size <= depth }
    invariant every places in frontier { routes.get(places) is some(route) and route.size == depth }
    invariant every places, route in routes {
      frontier.has(places) or is_surrounded(routes, places, route.size + 1)
    }

    invariant routes.size <= ways_to_stand
    decreases ways_to_stand - routes.size + frontier.size

    spec known = routes.size
    var next = List<Places>()
    for at, places in frontier {
      invariant routes.size == known + next.size
      invariant is_within(routes, start, 0)
      invariant every end, route in routes {
        leads_to(start, route, end) and route.size <= depth + 1
      }

      invariant every other in frontier { routes.get(other) is some(route) and route.size == depth }
      invariant every other in next { routes.get(other) is some(route) and route.size == depth + 1 }
      invariant every other, route in routes {
        frontier[at..].has(other) or next.has(other) or is_surrounded(routes, other, route.size + 1)
      }

      spec before = routes
      next.append(surround(edit routes, places, choices))

      // These places are now surrounded, and whatever was before still is.
      prove is_surrounded(routes, places, depth + 1)
      prove every other, route in before {
        if is_surrounded(before, other, route.size + 1) {
          is_surrounded(routes, other, route.size + 1)
        }
      }
    }

    proof only_so_many(routes, start.size)
    frontier = next
    spec depth += 1
  }

  prove every other: Route {
    if all_fit(other, start.size) { is_within(routes, follow(start, other), other.size) }
  } by {
    nothing_is_shorter(routes, start, other)
  }

  routes
}

// Adds a route to whatever is new one leap on from these places, and returns what was new.
fn surround(edit routes: Map<Places, Route>, places: Places, choices: [Leap]) -> List<Places> {
  proved require routes.has(places) and all_fit(choices, places.size)
  claim routes.size == (old routes).size + result.size
  claim every known, route in old routes { routes.get(known) == route }
  claim every leap in choices { routes.has(after(places, leap)) }
  claim every end in result { routes.has(end) and not (old routes).has(end) }
  claim every end, route in routes {
    (old routes).has(end)
      or (result.has(end) and any leap in choices {
        end == after(places, leap) and route == (old routes)[places] + [leap]
      })
  }

  so_far = copy routes[places]
  var found = List<Places>()
  for leap in choices {
    end = after(places, leap)
    if routes.has(end) { continue }
    routes[end] = so_far + [leap]
    found.push(end)
  }

  found
}

proof fn only_so_many(routes: Map<Places, Route>, child_count: Int) {
  require every places, _ in routes { places.size == child_count }
  claim routes.size <= ways_to_stand

  pigeonhole_in_range(routes.keys(), serial_number, 0, ways_to_stand)
}

// Once everything found is surrounded, no series of leaps can get out, or get anywhere sooner.
proof fn nothing_is_shorter(routes: Map<Places, Route>, start: Places, other: [Leap]) {
  require is_within(routes, start, 0) and all_fit(other, start.size)
  require every places, route in routes { is_surrounded(routes, places, route.size + 1) }
  claim is_within(routes, follow(start, other), other.size)

  if other.size > 0 { nothing_is_shorter(routes, start, other[..other.size - 1]) }
}
