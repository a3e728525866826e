import random
import ./atlas { Atlas }
import ./itinerary
import ./musician { played_for }
import ./plain_trips { Verdict, Wish }

const first_start: Places = [0, 4, 7, 11]

// What the page is told, in the model's terms.
fn verdict(start: Places, wanted: Progression) -> Verdict {
  match itinerary.outlook(Atlas(start), wanted) {
    :ready(found) => :fewest(found.trip.leaps.size)
    :out_of_reach => :out_of_reach
    :chord_blocked(turn) => :blocked(turn)
    :home_blocked => :blocked(wanted.chords.size)
  }
}

// With neither switch, with Named chords only, with Come home, and with both.
fn verdicts(start: Places, chord_names: [Text]) -> List<Verdict> {
  chords = chord_names.map(name => Chord.of(played_for(name)))
  [(false, false), (false, true), (true, false), (true, true)].map(
    ((comes_home, is_named_only)) => {
      verdict(start, Progression { chords, comes_home, is_named_only })
    }
  )
}

fn fewest(counts: [Int]) -> List<Verdict> { counts.map(count => Verdict.fewest(count)) }

test "each switch makes four familiar chords a longer trip" {
  expect verdicts(first_start, ["C major", "G major", "A minor", "F major"])
    == fewest([15, 17, 19, 21])
}

test "a chord that the children are already on takes no leap" {
  expect verdicts(first_start, ["C major 7", "A minor 7", "A minor 7"]) == fewest([1, 1, 2, 2])
  expect verdicts(first_start, ["C major 7"]) == fewest([0, 0, 0, 0])
  expect verdicts(first_start, []) == fewest([0, 0, 0, 0])
}

test "the whole trip is shortest, though its legs may not be" {
  found = verdicts(first_start, ["F♯ major 7", "F♯ 7sus4"])
  expect found[0] == :fewest(7) and found[2] == :fewest(11)
}

test "Named chords only can block a chord that's in reach" {
  expect verdicts(first_start, ["A minor 7", "C half step"])[..2] == [:fewest(6), :blocked(1)]
}

test "five children go through eight chords" {
  chords: List<Text> = [
    "C major", "F♯ major", "D minor", "A♭ minor", "E major", "B♭ major", "G minor", "C♯ minor",
  ]
  expect verdicts([0, 2, 4, 7, 9], chords) == fewest([42, 49, 47, 55])
}

// Chords from a short ramble are near one another, and are often nameless, repeated or the start's.
fn made_up(seed: Int, child_count: Int) -> (Places, Progression) {
  var dice = random.new(u64.wrap(seed))
  start = Places(List.filled_by(child_count, _ => leaps.wrap(dice.below(12))))
  choices = possible_leaps(child_count)
  var places = start, chords = List<Chord>()
  for _ in 0..dice.below(9) {
    if dice.below(6) == 0 { places = start }
    for _ in 0..dice.below(4) { places = after(places, choices[dice.below(choices.size)]) }
    chords.push(Chord.of(places).transposed(if dice.below(30) == 0 { 1 } else { 0 }))
  }

  (start, Progression { chords, comes_home: dice.below(2) == 0, is_named_only: dice.below(3) > 0 })
}

fn agrees_with_the_model(seed: Int, child_count: Int) -> Bool {
  (start, wanted) = made_up(seed, child_count)
  chords = wanted.chords.map(chord => chord.pitches().map(pitch => Int(pitch)))
  wish = Wish { chords, comes_home: wanted.comes_home, is_named_only: wanted.is_named_only }
  verdict(start, wanted) == plain_trips.verdict(start.map(pitch => Int(pitch)), wish)
}

test "a plain model needs as many leaps, or finds the same thing in the way" (seed: Int) {
  expect agrees_with_the_model(seed, 3) and agrees_with_the_model(seed, 4)
}

test "the model agrees for five children too" {
  set_time_limit(120s)
  expect agrees_with_the_model(each(0..6), 5)
}
