// Where the keyboard's focus can be on the map, and where each arrow key takes it.
import ./chart { Latitude, Spot }

fn spots_in(latitudes: [Latitude], row: Int) -> List<Spot> {
  latitude = latitudes.get(row) else return []
  var spots = List<Spot>()
  for root, island in latitude.islands {
    if island is not none { spots.push(Spot { row, root }) }
  }

  spots
}

pub fn has_island(latitudes: [Latitude], spot: Spot) -> Bool {
  spots_in(latitudes, spot.row).has(spot)
}

// No latitude is all sea, and the start is always on the chart.
pub fn first_spot(latitudes: [Latitude]) -> Spot { spots_in(latitudes, 0)[0] }

// The island that an arrow key goes to, over any sea in between.
pub fn next_spot(latitudes: [Latitude], from: Spot, key: Str) -> Spot? {
  match key {
    "ArrowLeft" => spots_in(latitudes, from.row).last_where(spot => spot.root < from.root)
    "ArrowRight" => spots_in(latitudes, from.row).first_where(spot => spot.root > from.root)
    "ArrowUp" => nearest(spots_in(latitudes, Int(from.row) - 1), from.root)
    "ArrowDown" => nearest(spots_in(latitudes, from.row + 1), from.root)
    else => none
  }
}

fn nearest(spots: [Spot], root: Int) -> Spot? { spots.min_by(spot => (root - spot.root).abs()) }
