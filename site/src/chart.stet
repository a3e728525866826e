// Lays the atlas out like a map, with a row for each shape of chord and a column for each root.
import ./atlas { Atlas }
import ./chords { Chord }
import ./leaps { Pitch, all_fit, follow, pitch_count }
import ./names { Shape, Spelling, familiar_shapes }
import ./search { Route }

pub data Island { chord: Chord, name: Text, leap_count: Size }

// There's an island at each root whose chord can be reached, and open sea at the others.
pub data Latitude { shape: Shape, islands: List<Island?> } where islands.size == pitch_count

spec fn Latitude.shows(self, chord: Chord) -> Bool {
  any root: Pitch { @islands[root] is some(island) and island.chord == chord }
}

// Whether each island is one of the atlas's chords, and has its route's count of leaps. It also has
// to be the chord that its row and its column stand for, and to go by that chord's name.
spec fn Latitude.is_true_to(self, atlas: Atlas) -> Bool {
  every root: Pitch {
    if @islands[root] is some(island) {
      spelling = Spelling { root, shape: @shape }
      atlas.routes.get(island.chord) is some(route)
        and island.leap_count == route.size
        and spelling.stands_for(island.chord)
        and names.spell(island.chord) == spelling
        and island.name == spelling.name()
    }
  }
}

// Familiar shapes come first. The rest go by their number of notes, and then by their intervals.
pub fn chart(atlas: Atlas) -> List<Latitude> {
  claim never panics
  claim terminates

  // No chord is left out, nothing else is put in, and no shape has two rows.
  claim every chord, _ in atlas.routes {
    any latitude in result { latitude.shows(chord) }
  }

  claim every latitude in result { latitude.is_true_to(atlas) }
  claim every a, first in result {
    every b, second in result { a == b or first.shape != second.shape }
  }

  var by_shape = Map<Shape, Latitude>()
  for chord, _ in atlas.routes {
    invariant are_true_to(by_shape, atlas)
    invariant every done, _ in atlas.routes {
      _rest.has(done) or any _, latitude in by_shape { latitude.shows(done) }
    }

    add_island(edit by_shape, atlas, chord)
  }

  by_shape.values().sorted_by(latitude => {
    intervals = latitude.shape.intervals
    (familiar_shapes.find(latitude.shape) else familiar_shapes.size, intervals.size, copy intervals)
  })
}

spec fn are_true_to(by_shape: Map<Shape, Latitude>, atlas: Atlas) -> Bool {
  every shape, latitude in by_shape { latitude.shape == shape and latitude.is_true_to(atlas) }
}

fn add_island(edit by_shape: Map<Shape, Latitude>, atlas: Atlas, chord: Chord) {
  proved require atlas.routes.has(chord) and are_true_to(by_shape, atlas)
  claim are_true_to(by_shape, atlas)
  claim any _, latitude in by_shape { latitude.shows(chord) }
  claim every shape, before in old by_shape {
    every other: Chord {
      if before.shows(other) { by_shape.get(shape) is some(now) and now.shows(other) }
    }
  }

  spelling = names.spell(chord)
  sea = Latitude { shape: spelling.shape, islands: List.filled(pitch_count, none) }
  edit latitude = by_shape.get_or_insert(spelling.shape, sea)

  // Only this same chord could be in its place already, so no other is written over.
  proof if latitude.islands[spelling.root] is some(there) {
    names.a_spelling_stands_for_one_chord(spelling, there.chord, chord)
  }

  latitude.islands[spelling.root] = Island {
    chord,
    name: spelling.name(),
    leap_count: atlas.routes[chord].size,
  }
}

// A shape's name, or else its intervals, as in "0·1·4".
pub fn label(shape: Shape) -> Text {
  shape.title else shape.intervals.map(interval => "{interval}").join("·")
}

// A place on the chart, by its latitude's position and its root.
pub data Spot { row: Size, root: Size }

spec fn island_at(latitudes: [Latitude], spot: Spot) -> Island? {
  latitude = try latitudes.get(spot.row)
  try latitude.islands.get(spot.root)
}

// The next three say what the map promises a player, in terms of leaps and not of the atlas.
pub proof fn no_chord_is_on_the_map_twice(atlas: Atlas, a: Spot, b: Spot) {
  claim if island_at(chart(atlas), a) is some(first)
      and island_at(chart(atlas), b) is some(second) {
    a == b or first.chord != second.chord
  }
}

pub proof fn a_chord_is_reached_in_its_number_of_leaps(atlas: Atlas, spot: Spot) {
  claim if island_at(chart(atlas), spot) is some(island) {
    atlas.trip_to(island.chord) is some(trip)
      and trip.start() == atlas.start
      and Chord.of(trip.end()) == island.chord
      and trip.leaps.size == island.leap_count
  }
}

pub proof fn no_leaps_get_off_the_map_or_beat_its_numbers(atlas: Atlas, route: Route) {
  require all_fit(route, atlas.start.size)
  claim any latitude in chart(atlas) {
    any root: Pitch {
      latitude.islands[root] is some(island)
        and island.chord == Chord.of(follow(atlas.start, route))
        and island.leap_count <= route.size
    }
  }
}
