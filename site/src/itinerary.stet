// What the page says about a progression: its trip, or else what's in the way.
import ./atlas { Atlas }
import ./chords { Chord }
import ./pathfinder { find_route }
import ./progression { Progression }
import ./trips { Trip }

// Each chord of the progression has an arrival, which is the stop where it's reached.
pub data Itinerary { trip: Trip, arrivals: List<Size> }

pub type Outlook = ready(Itinerary) | out_of_reach | chord_blocked(turn: Size) | home_blocked

pub fn outlook(atlas: Atlas, wanted: Progression) -> Outlook {
  if wanted.chords.any(chord => not atlas.routes.has(chord)) { return :out_of_reach }

  if find_route(wanted, atlas.start) is some(route) {
    trip = Trip.along(atlas.start, route)
    return :ready(Itinerary { arrivals: arrivals_along(trip, wanted.chords), trip })
  }

  for turn in 0..wanted.chords.size {
    if find_route(wanted.first(turn + 1), atlas.start) is none { return :chord_blocked(turn) }
  }

  :home_blocked
}

fn arrivals_along(trip: Trip, chords: [Chord]) -> List<Size> {
  var arrivals = List<Size>()
  for stop, places in trip.stops {
    while arrivals.size < chords.size and chords[arrivals.size] == Chord.of(places) {
      arrivals.push(stop)
    }
  }

  arrivals
}
