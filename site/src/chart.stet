// Lays the atlas out like a map, with a row for each shape of chord and a column for each root.
import ./atlas { Atlas }
import ./chords { Chord }
import ./leaps { pitch_count }
import ./names { Shape, familiar_shapes }

pub data Island { chord: Chord, name: Text, leap_count: Size }

// There's an island at each root whose chord can be reached, and open sea at the others.
pub data Latitude { shape: Shape, islands: List<Island?> }

// Familiar shapes come first. The rest go by their number of notes, and then by their intervals.
pub fn chart(atlas: Atlas) -> List<Latitude> {
  var by_shape = Map<Shape, Latitude>()
  for chord, route in atlas.routes {
    spelling = names.spell(chord)
    sea = Latitude { shape: spelling.shape, islands: List.filled(pitch_count, none) }
    edit latitude = by_shape.get_or_insert(spelling.shape, sea)
    latitude.islands[spelling.root] = Island {
      chord,
      name: spelling.name(),
      leap_count: route.size,
    }
  }

  by_shape.values().sorted_by(latitude => {
    intervals = latitude.shape.intervals
    (familiar_shapes.find(latitude.shape) else familiar_shapes.size, intervals.size, copy intervals)
  })
}

// A shape's name, or else its intervals, as in "0·1·4".
pub fn label(shape: Shape) -> Text {
  shape.title else shape.intervals.map(interval => "{interval}").join("·")
}
