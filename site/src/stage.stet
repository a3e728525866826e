// Where things are in the picture of the globe, which is seen from above its north pole. The origin
// is its center, and angles are in degrees clockwise from the top, where C is.
import math { pi }
import ./leaps { Child, Leap, Pitch, Places, after, pitch_count }

pub const globe_radius = 186.0
pub const degrees_per_pitch = 30.0
const leap_height = 46.0
const shoulder_degrees = 8.0

pub data Point { x: F64, y: F64 }

pub fn Point.text(self) -> Text { "{@x.to_fixed(1)} {@y.to_fixed(1)}" }

pub fn point_at(angle: F64, radius: F64) -> Point {
  radians = angle * pi / 180.0
  Point { x: radius * radians.sin(), y: -radius * radians.cos() }
}

pub fn angle_of(pitch: Pitch) -> F64 { F64(pitch) * degrees_per_pitch }

// The pitch in a point's direction. It's none near the pole, where every pitch is as close as any.
pub fn pitch_toward(point: Point) -> Pitch? {
  if point.x.hypot(point.y) < 40.0 { return none }
  angle = point.x.atan2(-point.y) * 180.0 / pi
  leaps.wrap((angle / degrees_per_pitch).round().to_int_clamped(-6, 6))
}

pub fn outline(points: [Point]) -> Text { points.map(point => point.text()).join(", ") }

// The corners of a chord's polygon, in order round the circle.
pub fn polygon(angles: [F64], radius: F64) -> Text {
  in_order = angles.sorted_by(angle => angle.to_int_clamped(-720, 720).floor_mod(360))
  outline(in_order.map(angle => point_at(angle, radius)))
}

// A leap that's under way. Its progress goes from 0 at takeoff to 1 at landing.
pub data Flight { leap: Leap, progress: F64 }

pub data Pose {
  // The angle of the child's note, and how far to one side of it they stand to make room.
  angle: F64,
  aside: F64,
  height: F64 = 0.0,
  // These go from 0 to 1, as a leaper flings out their limbs and their friend ducks.
  stretch: F64 = 0.0,
  crouch: F64 = 0.0,
}

pub fn pose(places: Places, child: Child, flight: Flight?) -> Pose {
  standing = Pose { angle: angle_of(places[child]), aside: aside(places, child) }
  Flight { leap, progress } = flight else return standing

  eased = (1.0 - (progress * pi).cos()) / 2.0
  peak = (eased * pi).sin().abs().sqrt()
  shuffle = aside(after(places, leap), child) - standing.aside
  moving = Pose { ..standing, aside: standing.aside + shuffle * eased }
  if child == leap.over { return Pose { ..moving, crouch: peak } }
  if child != leap.leaper { return moving }

  angle = standing.angle + sweep(places, leap) * eased
  Pose { ..moving, angle, height: leap_height * peak, stretch: peak }
}

// Children who share a pitch stand shoulder to shoulder.
fn aside(places: Places, child: Child) -> F64 {
  sharing = places.count(pitch => pitch == places[child])
  ahead = places[..child].count(pitch => pitch == places[child])
  (F64(ahead) - F64(sharing - 1) / 2.0) * shoulder_degrees
}

// How far round a leaper flies. They go the short way to their friend, and as far again.
fn sweep(places: Places, leap: Leap) -> F64 {
  clockwise = leaps.wrap(places[leap.over] - places[leap.leaper])
  to_friend = if clockwise <= pitch_count / 2 { clockwise } else { clockwise - pitch_count }
  2.0 * F64(to_friend) * degrees_per_pitch
}

// The line that a leaper follows through the air.
pub fn flight_path(places: Places, leap: Leap) -> List<Point> {
  pieces = 60
  List.filled_by(pieces + 1, piece => {
    at = pose(places, leap.leaper, Flight { leap, progress: F64(piece) / F64(pieces) })
    point_at(at.angle + at.aside, globe_radius + at.height * 1.7)
  })
}
