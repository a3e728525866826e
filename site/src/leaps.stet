// The rule of the game: where the children stand, and what a leap does to that.

pub const pitch_count = 12
pub const fewest_children = 3
pub const most_children = 5

// A place on the equator, in semitones clockwise from C.
pub type Pitch = Int where 0 <= it < pitch_count

// A child is known by their position in the list of places.
pub type Child = Int where 0 <= it < most_children

// Where each child stands. Several may share a pitch.
pub type Places = List<Pitch> where fewest_children <= it.size <= most_children

pub data Leap { leaper: Child, over: Child } where leaper != over

// Whether both children are among the first `child_count`.
pub fn Leap.fits(self, child_count: Int) -> Bool { @leaper < child_count and @over < child_count }

pub spec fn all_fit(leaps: [Leap], child_count: Int) -> Bool {
  every leap in leaps { leap.fits(child_count) }
}

pub fn wrap(semitones: Int) -> Pitch {
  claim (semitones - result) % 12 == 0

  semitones.floor_mod(pitch_count)
}

pub fn mirror(pitch: Pitch, across: Pitch) -> Pitch { wrap(2 * across - pitch) }

// How many steps clockwise it is from one pitch to another, counted as a child would.
spec fn steps_between(from: Pitch, to: Pitch) -> Int {
  if from <= to { to - from } else { to + 12 - from }
}

pub fn after(places: Places, leap: Leap) -> Places {
  require leap.fits(places.size)

  // The leaper lands as far beyond their friend as they stood before them.
  claim steps_between(places[leap.over], result[leap.leaper])
    == steps_between(places[leap.leaper], places[leap.over])

  // Nobody else moves, and nobody comes or goes.
  claim result.size == places.size
  claim every child in 0..places.size { child == leap.leaper or result[child] == places[child] }

  var landed = places
  landed[leap.leaper] = mirror(places[leap.leaper], places[leap.over])
  landed
}

pub proof fn the_same_leap_twice_restores(places: Places, leap: Leap) {
  require leap.fits(places.size)

  claim after(after(places, leap), leap) == places
}

// This is why some chords are out of reach, as the page's help says.
pub proof fn nobody_changes_between_odd_and_even(places: Places, leap: Leap, child: Child) {
  require leap.fits(places.size) and child < places.size

  claim after(places, leap)[child] % 2 == places[child] % 2
}

// Where the children stand once they've made all these leaps, in order.
pub spec fn follow(start: Places, leaps: [Leap]) -> Places {
  require all_fit(leaps, start.size)
  claim result.size == start.size

  last = leaps.last() else return start
  after(follow(start, leaps[..leaps.size - 1]), last)
}

// There are no more ways than this for the children to stand, which is why searches end.
pub const ways_to_stand = 12 * 12 * 12 * 12 * 12

// Reads the places as the digits of a number in base twelve.
pub fn serial_number(places: Places) -> Int {
  places[0]
    + 12 * places[1]
    + 144 * places[2]
    + 1728 * (places.get(3) else 0)
    + 20736 * (places.get(4) else 0)
}

// Every leap that this many children can make.
pub fn possible_leaps(child_count: Int) -> List<Leap> {
  require fewest_children <= child_count <= most_children
  claim every leap: Leap { result.has(leap) == leap.fits(child_count) }

  var leaps = List<Leap>()
  for leaper in 0..child_count {
    for over in 0..child_count {
      if leaper != over { leaps.push(Leap { leaper, over }) }
    }
  }

  leaps
}
