// A slow, plain model of a progression's trip, which shares no code with the program's. It goes a
// chord at a time, and keeps the fewest leaps to every way of standing on that chord.
import ./musician { chord_book, read_notes }

// A chord is its pitches, upward from C.
pub data Wish {
  chords: List<List<Int>> = [],
  comes_home: Bool = false,
  is_named_only: Bool = false,
}

// The way home counts as the turn after the last chord's.
pub type Verdict = fewest(leap_count: Int) | out_of_reach | blocked(turn: Int)

pub fn chord_of(pitches: [Int]) -> List<Int> {
  List.filled_by(12, pitch => Int(pitch)).filter(pitch => pitches.has(pitch))
}

pub const chords_in_the_book: Set<List<Int>> = Set.of(chord_book.flat_map(((_, notes)) => {
  List.filled_by(12, root => chord_of(read_notes(notes, raised_by: root).map(pitch => Int(pitch))))
}))

pub fn verdict(start: List<Int>, wish: Wish) -> Verdict {
  found = go_through(start, wish)
  if found is :fewest(_) { return found }
  if go_through(start, Wish { ..wish, is_named_only: false }) is :fewest(_) {
    found
  } else {
    :out_of_reach
  }
}

fn go_through(start: List<Int>, wish: Wish) -> Verdict {
  var costs = Map<List<Int>, Int>()
  costs[start] = 0
  for turn, chord in wish.chords {
    costs = leg(costs, wish, places => chord_of(places) == chord)
    if costs.size == 0 { return :blocked(turn) }
  }

  if wish.comes_home { costs = leg(costs, wish, places => places == start) }
  :fewest(costs.values().min() else return :blocked(wish.chords.size))
}

// Whether these stops have the chords in order, and keep to both switches.
pub fn obeys(stops: [List<Int>], wish: Wish) -> Bool {
  var turn = 0
  for at, places in stops {
    is_chosen = wish.chords.get(turn) == chord_of(places)
    is_homecoming = wish.comes_home and at == stops.size - 1
    is_passing = at > 0 and not is_chosen and not is_homecoming
    if wish.is_named_only and is_passing and not chords_in_the_book.has(chord_of(places)) {
      return false
    }

    while wish.chords.get(turn) == chord_of(places) { turn += 1 }
  }

  turn == wish.chords.size and (not wish.comes_home or stops.last() == stops[0])
}

fn leg(
  from: Map<List<Int>, Int>,
  wish: Wish,
  is_goal: fn(List<Int>) -> Bool,
) -> Map<List<Int>, Int> {
  var costs = copy from, queue = from.keys().sorted_by(places => from[places]), at = 0
  while at < queue.size {
    places = copy queue[at]
    at += 1
    if is_goal(places) { continue }
    cost = costs[places] + 1
    for leaper, pitch in places {
      for friend in places {
        var landed = copy places
        landed[leaper] = (friend + (friend - pitch) + 12) % 12
        if costs.get(landed) is some(known) and known <= cost { continue }
        if is_goal(landed) or not wish.is_named_only or chords_in_the_book.has(chord_of(landed)) {
          costs[landed] = cost
          queue.push(landed)
        }
      }
    }
  }

  costs.retain((places, _) => is_goal(places))
  costs
}
