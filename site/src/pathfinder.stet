// Finds a shortest series of leaps through all of a progression's chords.
import ./chords { Chord }
import ./leaps { Leap, Places, after, possible_leaps, serial_number, ways_to_stand }
import ./names { is_named }
import ./progression { Progression }
import ./search { Route }

// Where the children stand, and how many of the chords they've reached. The rest of a trip depends
// on nothing else.
data Headway { places: Places, reached: Size }

data Walk { route: Route, headway: Headway }

// If there's no route, this says how many of the chords the children can get through.
pub type Finding = route(Route) | stuck(reached: Size)

// How many chords have been reached after a stop on these places. Repeats are all reached at once.
pub fn reached_on(wanted: Progression, places: Places, before: Size) -> Size {
  chord = Chord.of(places)
  var reached = before
  while reached < wanted.chords.size and wanted.chords[reached] == chord { reached += 1 }
  reached
}

fn is_finished(wanted: Progression, start: Places, headway: Headway) -> Bool {
  headway.reached == wanted.chords.size and (not wanted.comes_home or headway.places == start)
}

fn advance(wanted: Progression, from: Headway, leap: Leap) -> Headway {
  places = after(from.places, leap)
  Headway { reached: reached_on(wanted, places, from.reached), places }
}

fn may_stop(wanted: Progression, start: Places, from: Headway, to: Headway) -> Bool {
  not wanted.is_named_only
    or to.reached > from.reached
    or is_named(Chord.of(to.places))
    or (wanted.comes_home and is_finished(wanted, start, to))
}

fn number_of(headway: Headway) -> Int {
  headway.reached * ways_to_stand + serial_number(headway.places)
}

// This is one breadth-first search of the whole trip. The nearest way to stand on one chord may be
// far from the next, so shortest routes can't just be joined.
pub fn find_route(wanted: Progression, start: Places) -> Finding {
  choices = possible_leaps(start.size)
  first = Headway { places: start, reached: reached_on(wanted, start, 0) }
  var seen = Set.of([number_of(first)]), furthest = first.reached
  var frontier: List<Walk> = [Walk { route: [], headway: first }]
  while not frontier.is_empty() {
    var next = List<Walk>()
    for walk in frontier {
      if is_finished(wanted, start, walk.headway) { return :route(walk.route) }
      furthest = max(furthest, walk.headway.reached)
      for leap in choices {
        headway = advance(wanted, walk.headway, leap)
        if seen.has(number_of(headway)) or not may_stop(wanted, start, walk.headway, headway) {
          continue
        }

        seen.add(number_of(headway))
        next.push(Walk { route: walk.route + [leap], headway })
      }
    }

    frontier = next
  }

  :stuck(furthest)
}
