// Writes a plan as text for the page's address, such as "0.4.7-MJ.PM". That's the starting pitches,
// and then each leap as the initials of the leaper and their friend. A progression follows it, as
// in "0.4.7-MJ_0.4.9_0.5.9_home_named", with each chord's pitches and then the switches that are
// on.
import ./chords { Chord }
import ./leaps { Child, Leap, Pitch, Places, most_children }
import ./names { initial }
import ./plan { Plan, longest_order }
import ./progression { Progression, most_chords }
import ./sketch { Sketch }

pub fn write_sketch(sketch: Sketch) -> Text {
  var parts: List<Text> = [write_plan(sketch.plan)]
  for chord in sketch.progression.chords { parts.push(write_pitches(chord.pitches())) }
  if sketch.progression.comes_home { parts.push("home") }
  if sketch.progression.is_named_only { parts.push("named") }
  parts.join("_")
}

// Returns none unless all of the text makes a sketch that the page allows.
pub fn read_sketch(text: Str) -> Sketch? {
  claim never panics

  without_named = text.strip_suffix("_named")
  without_home = (without_named else text).strip_suffix("_home")
  (plan_text, chords_text) = (without_home else without_named else text).cut('_')
  var chords = List<Chord>()
  if chords_text is some(words) {
    for word in words.split('_') { chords.push(try read_chord(word)) }
  }

  if chords.size > most_chords { return none }
  progression = Progression {
    chords,
    comes_home: without_home is not none,
    is_named_only: without_named is not none,
  }

  Sketch { plan: try read_plan(plan_text), progression }
}

pub fn write_plan(plan: Plan) -> Text {
  start = write_pitches(plan.start)
  if plan.order.is_empty() { return start }
  "{start}-{plan.order.map(leap => initial(leap.leaper) + initial(leap.over)).join(".")}"
}

// Returns none unless all of the text makes a plan that the page allows.
pub fn read_plan(text: Str) -> Plan? {
  claim never panics  // Anyone can send a link, with anything in it.

  (start_text, order_text) = text.cut('-')
  var order = List<Leap>()
  if order_text is some(words) {
    for word in words.split('.') { order.push(try read_leap(word)) }
  }

  start = try Places.of(try read_pitches(start_text))
  if order.size > longest_order or order.any(leap => not leap.fits(start.size)) { return none }
  Plan { start, order }
}

fn write_pitches(pitches: [Pitch]) -> Text { pitches.map(pitch => "{pitch}").join(".") }

fn read_pitches(text: Str) -> List<Pitch>? {
  var pitches = List<Pitch>()
  for word in text.split('.') { pitches.push(try Pitch.of(try word.to_int())) }
  pitches
}

// A chord has no more pitches than there can be children, and they're written upward from C.
fn read_chord(word: Str) -> Chord? {
  pitches = try read_pitches(word)
  if not 1 <= pitches.size <= most_children { return none }
  chord = Chord.of(pitches)
  if chord.pitches() == pitches { chord } else { none }
}

fn read_leap(word: Str) -> Leap? {
  leaps.possible_leaps(most_children)
    .first_where(leap => word == initial(leap.leaper) + initial(leap.over))
}
