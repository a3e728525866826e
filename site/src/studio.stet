// The plan that's being worked on, and the trip that it leads to.
import extra/undo
import ./leaps { Leap }
import ./plan { Plan }
import ./player
import ./trips { Trip }

pub var plan = Plan {
  start: [0, 4, 7, 11],
  order: [
    Leap { leaper: 3, over: 1 },
    Leap { leaper: 2, over: 0 },
    Leap { leaper: 1, over: 3 },
    Leap { leaper: 0, over: 2 },
  ],
}

var history = undo.History<Plan>.new(max_steps: 200)

pub live can_undo = @history.can_undo()
pub live can_redo = @history.can_redo()
pub live trip = Trip.round_and_round(@plan)

// A changed plan is a new journey, so the children go back to its start.
pub fn change_to(changed: Plan) {
  if changed == @plan { return }
  @history.change(edit @plan, it => it = copy changed)
  player.go_to(0)
}

// The new leap is made at once, so that the player can see and hear what it does.
pub fn add_leap(leap: Leap) {
  @history.change(edit @plan, it => it = it.with_leap(leap))
  player.show_leap(@plan.order.size - 1)
}

pub fn undo_change() {
  if @history.undo(edit @plan) { player.go_to(0) }
}

pub fn redo_change() {
  if @history.redo(edit @plan) { player.go_to(0) }
}
