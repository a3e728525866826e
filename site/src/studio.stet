// The plan and the progression that are being worked on, and the trip that's on show.
import extra/undo
import ./address
import ./atlas { Atlas }
import ./chords { Chord }
import ./itinerary
import ./leaps { Leap }
import ./plan { Plan }
import ./player
import ./progression { Progression }
import ./sketch { Sketch }
import ./tours { Tour }
import ./trips { Trip }

pub table Page | label: Str {
  journey      | "Journey"
  atlas        | "Atlas"
  progression  | "Progression"
}

pub var sketch = address.linked_sketch() else Sketch { plan: Tour.thirds.plan() }
pub var page = if @sketch.progression.chords.is_empty() { Page.journey } else { Page.progression }

// The chord that has been chosen in the atlas.
var destination: Chord? = none
var history = undo.History<Sketch>.new(max_steps: 200)

pub live can_undo = @history.can_undo()
pub live can_redo = @history.can_redo()

pub live plan = @sketch.plan
pub live progression = @sketch.progression

live start = @plan.start
pub live atlas = Atlas(@start)
pub live journey = Trip.round_and_round(@plan)
pub live route: Trip? = if @destination is some(chord) { @atlas.trip_to(chord) } else { none }
pub live outlook = itinerary.outlook(@atlas, @progression)

// With :no_way, the progression's page is open, but there's nothing to play.
pub type OnShow = journey | route(Trip) | progression(Trip) | no_way

// The globe plays what the panel is about. Whatever changes this has to call `begin_trip`.
pub live on_show: OnShow = match @page {
  :journey => :journey
  :atlas => if @route is some(route) { :route(route) } else { :journey }
  :progression => if @outlook is :ready(found) { :progression(found.trip) } else { :no_way }
}

pub live trip = match @on_show {
  :journey => @journey
  :route(trip) | :progression(trip) => trip
  :no_way => Trip.staying_at(@start)
}

pub live goes_round = match @on_show {
  :journey => true
  :progression(_) => @progression.comes_home
  :route(_) | :no_way => false
}

pub live has_trip = @on_show is not :no_way

// What the music does as a trip begins. The first three begin it at its start.
type Music = stops | plays | stays_on_or_off | skips_to_leap(index: Int)

// Drops any route, unless this is given a chord to make a new one to, and tells the player where to
// be in the trip that's then on show.
fn begin_trip(music: Music, route_to: Chord? = none) {
  @destination = route_to
  match music {
    :stops => {
      player.pause()
      player.go_to(0)
    }
    :plays => player.play_from(0)
    :stays_on_or_off => player.go_to(0)
    :skips_to_leap(index) => player.show_leap(index)
  }
}

// Only the journey is on show under two pages, so only it can play on through a turn.
pub fn turn_to(chosen: Page) {
  if chosen == @page { return }
  was_on_journey = @on_show is :journey
  @page = chosen
  if not (was_on_journey and @on_show is :journey) { begin_trip(:stops) }
}

pub fn travel_to(chord: Chord) { begin_trip(:plays, route_to: chord) }

pub fn leave_route() {
  if @on_show is :route(_) { begin_trip(:stops) }
}

pub fn change_plan(changed: Plan) { change_sketch(Sketch { ..@sketch, plan: changed }) }

pub fn change_progression(changed: Progression) {
  change_sketch(Sketch { ..@sketch, progression: changed })
}

// The new leap is made at once, so that the player can see and hear what it does.
pub fn add_leap(leap: Leap) {
  record(Sketch { ..@sketch, plan: @plan.with_leap(leap) })
  begin_trip(:skips_to_leap(@plan.order.size - 1))
}

pub fn set_out_on(chosen: Plan) {
  player.pause()
  if @page == :progression { @page = :journey }
  change_plan(chosen)
  begin_trip(:plays)
}

pub fn surprise() {
  set_out_on(tours.surprise(@plan.start.size, Random.below(1 << 32)))
}

pub fn undo_change() {
  before = copy @plan
  if @history.undo(edit @sketch) { follow_change_from(before) }
}

pub fn redo_change() {
  before = copy @plan
  if @history.redo(edit @sketch) { follow_change_from(before) }
}

fn change_sketch(changed: Sketch) {
  if changed == @sketch { return }
  before = copy @plan
  record(changed)
  follow_change_from(before)
}

// Makes a change as one step for Undo.
fn record(changed: Sketch) {
  @history.record(@sketch)
  @sketch = changed
}

// A change to the progression alone doesn't disturb a journey or a route.
fn follow_change_from(before: Plan) {
  if @plan == before and @on_show is :journey | :route(_) { return }
  begin_trip(:stays_on_or_off)
}
