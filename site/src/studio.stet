// The plan that's being worked on, and the trip that it leads to.
import extra/undo
import ./address
import ./atlas { Atlas }
import ./chords { Chord }
import ./leaps { Leap }
import ./plan { Plan }
import ./player
import ./tours { Tour }
import ./trips { Trip }

pub var plan = address.linked_plan() else Tour.thirds.plan()

// The chord that has been chosen in the atlas.
var destination: Chord? = none
var history = undo.History<Plan>.new(max_steps: 200)

pub live can_undo = @history.can_undo()
pub live can_redo = @history.can_redo()

live start = @plan.start
pub live atlas = Atlas(@start)
pub live journey = Trip.round_and_round(@plan)
pub live route: Trip? = if @destination is some(chord) { @atlas.trip_to(chord) } else { none }

// This is what the globe plays. Whatever changes it has to tell the player where to be in it.
pub live trip = @route else @journey

pub fn change_to(changed: Plan) {
  if changed == @plan { return }
  @history.record(@plan)
  @plan = changed
  start_over()
}

// The new leap is made at once, so that the player can see and hear what it does.
pub fn add_leap(leap: Leap) {
  @history.record(@plan)
  @plan = @plan.with_leap(leap)
  @destination = none
  player.show_leap(@plan.order.size - 1)
}

pub fn set_out_on(chosen: Plan) {
  player.pause()
  change_to(chosen)
  @destination = none
  player.play_from(0)
}

pub fn surprise() {
  set_out_on(tours.surprise(@plan.start.size, Random.below(1 << 32)))
}

pub fn undo_change() {
  if @history.undo(edit @plan) { start_over() }
}

pub fn redo_change() {
  if @history.redo(edit @plan) { start_over() }
}

// A changed plan is a new journey, so the children go back to its start.
fn start_over() {
  @destination = none
  player.go_to(0)
}

pub fn travel_to(chord: Chord) {
  @destination = chord
  player.play_from(0)
}

pub fn leave_route() {
  if @destination is none { return }
  player.pause()
  start_over()
}
