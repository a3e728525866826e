// Lays the atlas out like a map, with a row for each shape of chord and a column for each root.
import ./atlas { Atlas }
import ./chords { Chord }
import ./leaps { pitch_count }
import ./names { Shape, familiar_shapes }

pub data Island { chord: Chord, name: Text, leap_count: Size }

// There's an island at each root whose chord can be reached, and open sea at the others.
pub data Latitude { shape: Shape, islands: List<Island?> }

// Familiar shapes come first. The rest go by their number of notes, and then by their intervals.
pub fn chart(atlas: Atlas) -> List<Latitude> {
  var by_shape = Map<Shape, Latitude>()
  for chord, route in atlas.routes {
    spelling = names.spell(chord)
    sea = Latitude { shape: spelling.shape, islands: List.filled(pitch_count, none) }
    edit latitude = by_shape.get_or_insert(spelling.shape, sea)
    latitude.islands[spelling.root] = Island {
      chord,
      name: spelling.name(),
      leap_count: route.size,
    }
  }

  by_shape.values().sorted_by(latitude => {
    intervals = latitude.shape.intervals
    (familiar_shapes.find(latitude.shape) else familiar_shapes.size, intervals.size, copy intervals)
  })
}

// A shape's name, or else its intervals, as in "0·1·4".
pub fn label(shape: Shape) -> Text {
  shape.title else shape.intervals.map(interval => "{interval}").join("·")
}

// A place on the chart, by its latitude's position and its root.
pub data Spot { row: Size, root: Size }

fn spots_in(latitudes: [Latitude], row: Int) -> List<Spot> {
  latitude = latitudes.get(row) else return []
  var spots = List<Spot>()
  for root, island in latitude.islands {
    if island is not none { spots.push(Spot { row, root }) }
  }

  spots
}

pub fn has_island(latitudes: [Latitude], spot: Spot) -> Bool {
  spots_in(latitudes, spot.row).has(spot)
}

// No latitude is all sea, and the start is always on the chart.
pub fn first_spot(latitudes: [Latitude]) -> Spot { spots_in(latitudes, 0)[0] }

// The island that an arrow key goes to, over any sea in between.
pub fn next_spot(latitudes: [Latitude], from: Spot, key: Str) -> Spot? {
  match key {
    "ArrowLeft" => spots_in(latitudes, from.row).last_where(spot => spot.root < from.root)
    "ArrowRight" => spots_in(latitudes, from.row).first_where(spot => spot.root > from.root)
    "ArrowUp" => nearest(spots_in(latitudes, Int(from.row) - 1), from.root)
    "ArrowDown" => nearest(spots_in(latitudes, from.row + 1), from.root)
    else => none
  }
}

fn nearest(spots: [Spot], root: Int) -> Spot? { spots.min_by(spot => (root - spot.root).abs()) }
