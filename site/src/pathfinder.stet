// Finds a shortest series of leaps through all of a progression's chords.
import ./chords { Chord }
import ./leaps { Leap, Places, after, possible_leaps, serial_number, ways_to_stand }
import ./names { is_named }
import ./progression { Progression, most_chords }
import ./search { Route }

part proofs/pathfinder

// Where the children stand, and how many of the chords they've reached. The rest of a trip depends
// on nothing else.
pub data Headway { places: Places, reached: Size } where reached <= most_chords

// The headway after a stop on these places. A chord's repeats are all reached at once.
pub fn stop_on(wanted: Progression, places: Places, reached_before: Size) -> Headway {
  proved require reached_before <= wanted.chords.size
  claim result.places == places and reached_before <= result.reached <= wanted.chords.size
  claim every turn in reached_before..result.reached { wanted.chords[turn] == Chord.of(places) }
  claim result.reached == wanted.chords.size or wanted.chords[result.reached] != Chord.of(places)

  chord = Chord.of(places)
  var reached = reached_before
  while reached < wanted.chords.size and wanted.chords[reached] == chord { reached += 1 }
  Headway { places, reached }
}

pub fn is_finished(wanted: Progression, start: Places, headway: Headway) -> Bool {
  headway.reached == wanted.chords.size and (not wanted.comes_home or headway.places == start)
}

// The headway after one more leap. It's none if Named chords only doesn't allow the stop.
pub fn advance(wanted: Progression, start: Places, from: Headway, leap: Leap) -> Headway? {
  proved require leap.fits(from.places.size) and from.reached <= wanted.chords.size

  to = stop_on(wanted, after(from.places, leap), from.reached)
  is_allowed = not wanted.is_named_only
    or to.reached > from.reached
    or is_named(Chord.of(to.places))
    or (wanted.comes_home and is_finished(wanted, start, to))
  if is_allowed { to } else { none }
}

// The headway after all these leaps, if each can be made and is allowed.
pub spec fn headway_along(wanted: Progression, start: Places, route: [Leap]) -> Headway? {
  claim if result is some(headway) {
    is_possible(wanted, start, headway)
      and wanted.chords.get(headway.reached) != Chord.of(headway.places)
  }

  last = route.last() else return stop_on(wanted, start, 0)
  from = try headway_along(wanted, start, route[..route.size - 1])
  if last.fits(start.size) { advance(wanted, start, from, last) } else { none }
}

pub spec fn is_possible(wanted: Progression, start: Places, headway: Headway) -> Bool {
  headway.places.size == start.size and headway.reached <= wanted.chords.size
}

pub spec fn finishes(wanted: Progression, start: Places, route: [Leap]) -> Bool {
  headway_along(wanted, start, route) is some(headway) and is_finished(wanted, start, headway)
}

// Unlike a Route, this needn't fit in memory, so a proof can make one by joining others.
pub spec data Ramble { leaps: List<Leap> }

const headway_count = (most_chords + 1) * ways_to_stand

// The search may look up over a million headways, and numbers are quicker to look up.
fn number_of(headway: Headway) -> Int {
  claim 0 <= result < headway_count

  headway.reached * ways_to_stand + serial_number(headway.places)
}

// This is one breadth-first search of the whole trip. The nearest way to stand on one chord may be
// far from the next, so shortest routes can't just be joined.
pub fn find_route(wanted: Progression, start: Places) -> Route? {
  claim if result is some(route) { finishes(wanted, start, route) }
  claim every other: Ramble {
    if finishes(wanted, start, other.leaps) { result is not none }
  }

  claim every other: Route {
    if finishes(wanted, start, other) { result is some(route) and route.size <= other.size }
  }

  claim never panics
  claim terminates

  choices = possible_leaps(start.size)
  first = stop_on(wanted, start, 0)
  var seen = Set<Int>(), frontier = Map<Headway, Route>()
  seen.add(number_of(first))
  frontier[first] = []
  spec var depth = 0
  proof numbers_differ(start.size)

  // The frontier is what's `depth` leaps away, and everything nearer has been ruled out.
  while frontier.size > 0 {
    invariant depth >= 0 and are_routes(wanted, start, frontier, depth)
    invariant covers(wanted, start, seen, depth)
    invariant every other: Route {
      if other.size < depth { not finishes(wanted, start, other) }
    }

    invariant every headway: Headway {
      if is_seen(wanted, start, seen, headway) {
        frontier.has(headway) or is_ruled_out(wanted, start, seen, headway)
      }
    }

    invariant are_numbers(seen) and seen.size <= headway_count
    decreases headway_count - seen.size + frontier.size

    spec known = seen
    var next = Map<Headway, Route>()
    for from, route in frontier {
      invariant are_routes(wanted, start, next, depth + 1)
      invariant are_numbers(seen) and seen.size >= known.size + next.size
      invariant every number in known { seen.has(number) }
      invariant every headway: Headway {
        if is_seen(wanted, start, seen, headway) {
          known.has(number_of(headway)) or next.has(headway)
        }
      }

      invariant every headway: Headway {
        if is_seen(wanted, start, known, headway) {
          _rest.has(headway) or is_ruled_out(wanted, start, seen, headway)
        }
      }

      if is_finished(wanted, start, from) { return route }

      spec seen_before = seen
      for at, leap in choices {
        invariant are_routes(wanted, start, next, depth + 1)
        invariant are_numbers(seen) and seen.size >= known.size + next.size
        invariant every number in seen_before { seen.has(number) }
        invariant every headway: Headway {
          if is_seen(wanted, start, seen, headway) {
            known.has(number_of(headway)) or next.has(headway)
          }
        }

        invariant every done in choices[..at] {
          if advance(wanted, start, from, done) is some(to) { seen.has(number_of(to)) }
        }

        to = advance(wanted, start, from, leap) else continue
        if seen.has(number_of(to)) { continue }
        seen.add(number_of(to))
        next[to] = route + [leap]
      }
    }

    proof one_leap_further(wanted, start, known, seen, depth)
    proof only_so_many(seen)
    frontier = next
    spec depth += 1
  }

  prove every other: Route { not finishes(wanted, start, other) } by {
    nothing_gets_out(wanted, start, seen, other)
  }

  prove every other: Ramble { not finishes(wanted, start, other.leaps) } by {
    nothing_gets_out(wanted, start, seen, other.leaps)
  }

  none
}
