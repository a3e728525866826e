// The plan and the progression that are being worked on, and the trip that's on show.
import extra/undo
import ./address
import ./atlas { Atlas }
import ./chords { Chord }
import ./itinerary
import ./leaps { Leap }
import ./plan { Plan }
import ./player
import ./progression { Progression }
import ./sketch { Sketch }
import ./tours { Tour }
import ./trips { Trip }

pub table Page | label: Str {
  journey      | "Journey"
  atlas        | "Atlas"
  progression  | "Progression"
}

pub var sketch = address.linked_sketch() else Sketch { plan: Tour.thirds.plan() }
pub var page = if @sketch.progression.chords.is_empty() { Page.journey } else { Page.progression }

// The chord that has been chosen in the atlas.
var destination: Chord? = none
var history = undo.History<Sketch>.new(max_steps: 200)

pub live can_undo = @history.can_undo()
pub live can_redo = @history.can_redo()

pub live plan = @sketch.plan
pub live progression = @sketch.progression

live start = @plan.start
pub live atlas = Atlas(@start)
pub live journey = Trip.round_and_round(@plan)
pub live route: Trip? = if @destination is some(chord) { @atlas.trip_to(chord) } else { none }
pub live outlook = itinerary.outlook(@atlas, @progression)

pub live is_on_journey = @page != :progression and @route is none
pub live goes_round = @is_on_journey or (@page == :progression and @progression.comes_home)

// When a progression has no way, the children wait at the start, and there's nothing to play.
pub live has_trip = @page != :progression or @outlook is :ready(_)

// This is what the globe plays. Whatever changes it has to tell the player where to be in it.
pub live trip = if @page != :progression {
  @route else @journey
} else if @outlook is :ready(found) {
  found.trip
} else {
  Trip.staying_at(@start)
}

// The globe plays what the panel is about, so a route or a progression ends when its page is
// closed.
pub fn turn_to(chosen: Page) {
  if chosen == @page { return }
  keeps_its_trip = @is_on_journey and chosen != :progression
  @page = chosen
  if keeps_its_trip { return }
  player.pause()
  start_over()
}

pub fn change_to(changed: Plan) {
  if changed == @plan { return }
  @history.record(@sketch)
  @sketch.plan = changed
  start_over()
}

pub fn compose(changed: Progression) {
  if changed == @progression { return }
  @history.record(@sketch)
  @sketch.progression = changed
  if @page == :progression { start_over() }
}

// The new leap is made at once, so that the player can see and hear what it does.
pub fn add_leap(leap: Leap) {
  @history.record(@sketch)
  @sketch.plan = @plan.with_leap(leap)
  @destination = none
  player.show_leap(@plan.order.size - 1)
}

pub fn set_out_on(chosen: Plan) {
  player.pause()
  if @page == :progression { @page = :journey }
  change_to(chosen)
  @destination = none
  player.play_from(0)
}

pub fn surprise() {
  set_out_on(tours.surprise(@plan.start.size, Random.below(1 << 32)))
}

pub fn undo_change() {
  before = copy @plan
  if @history.undo(edit @sketch) { follow_change_from(before) }
}

pub fn redo_change() {
  before = copy @plan
  if @history.redo(edit @sketch) { follow_change_from(before) }
}

// A change to the progression alone doesn't disturb a journey or a route.
fn follow_change_from(before: Plan) {
  if @plan != before or @page == :progression { start_over() }
}

// After a change it's a new trip, so the children go back to its start.
fn start_over() {
  @destination = none
  player.go_to(0)
}

pub fn travel_to(chord: Chord) {
  @destination = chord
  player.play_from(0)
}

pub fn leave_route() {
  if @destination is none { return }
  player.pause()
  start_over()
}
