// Writes a plan as text for the page's address, such as "0.4.7-MJ.PM". That's the starting pitches,
// and then each leap as the initials of the leaper and their friend.
import ./leaps { Child, Leap, Pitch, Places, most_children }
import ./names { initial }
import ./plan { Plan, longest_order }

pub fn write(plan: Plan) -> Text {
  start = plan.start.map(pitch => "{pitch}").join(".")
  if plan.order.is_empty() { return start }
  "{start}-{plan.order.map(leap => initial(leap.leaper) + initial(leap.over)).join(".")}"
}

// Returns none unless all of the text makes a plan that the page allows.
pub fn read(text: Str) -> Plan? {
  claim never panics  // Anyone can send a link, with anything in it.

  (start_text, order_text) = text.cut('-')
  var pitches = List<Pitch>(), order = List<Leap>()
  for word in start_text.split('.') { pitches.push(try Pitch.of(try word.to_int())) }
  if order_text is some(words) {
    for word in words.split('.') { order.push(try read_leap(word)) }
  }

  start = try Places.of(pitches)
  if order.size > longest_order or order.any(leap => not leap.fits(start.size)) { return none }
  Plan { start, order }
}

fn read_leap(word: Str) -> Leap? {
  leaps.possible_leaps(most_children)
    .first_where(leap => word == initial(leap.leaper) + initial(leap.over))
}
