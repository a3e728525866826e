// The chords that can be reached from a start, and a shortest route to each.
import ./chords { Chord }
import ./leaps { Places, all_fit, follow }
import ./search { Route }
import ./trips { Trip }

pub type Atlas { pub readonly start: Places, pub readonly routes: Map<Chord, Route> }
  // Only reachable chords are listed, and each route really ends on its chord.
  claim every chord, route in @routes {
    all_fit(route, @start.size) and Chord.of(follow(@start, route)) == chord
  }
  // Whatever leaps the children make, the chord that they end on is listed, by a route that's no
  // longer than theirs.
  claim every other: Route {
    if all_fit(other, @start.size) {
      @routes.get(Chord.of(follow(@start, other))) is some(route) and route.size <= other.size
    }
  }

pub fn Atlas.new(start: Places) -> Atlas {
  claim result.start == start
  claim never panics
  claim terminates

  // Many ways of standing make the same chord, so this keeps the nearest of them.
  found = search.shortest_routes(start)
  var routes = Map<Chord, Route>()
  for places, route in found {
    invariant every seen, way in found {
      _rest.has(seen) or (routes.get(Chord.of(seen)) is some(best) and best.size <= way.size)
    }

    chord = Chord.of(places)
    if routes.get(chord) is some(best) and best.size <= route.size { continue }
    routes[chord] = route
  }

  Atlas { start, routes }
}

// The trip that the page plays when this chord is chosen. It's none if the chord is out of reach.
pub fn Atlas.trip_to(self, chord: Chord) -> Trip? {
  claim never panics
  claim (result is none) == not @routes.has(chord)
  claim if result is some(trip) {
    trip.start() == @start and Chord.of(trip.end()) == chord and trip.leaps == @routes[chord]
  }

  Trip.along(@start, try @routes.get(chord))
}
