// Dragging a child round the globe to a new start. The plan changes only when they're put down, so
// a drag is one step to undo, and one that's interrupted changes nothing.
import ./leaps { Child, Pitch }
import ./plan { Plan }
import ./player
import ./studio

// A click may slip by this many pixels. A child who's in a crowd or in the air can be over another
// pitch than their own, so the pitch alone doesn't tell a click from a drag.
const slip = 10.0

// A press on a child becomes a drag, with a draft of the plan, once it has gone further than a
// slip and is at another pitch.
data Hold {
  child: Child,
  pitch: Pitch,
  pointer: Int,
  pressed_at: (F64, F64),
  draft: Plan? = none,
  was_playing: Bool = false,
}

var hold: Hold? = none

pub live is_holding = @hold is not none
pub live draft = @hold?.draft

pub fn press(child: Child, event: PointerEvent) {
  if @hold is not none { return }
  pressed_at = (event.client_x, event.client_y)
  @hold = Hold { child, pitch: player.places[child], pointer: event.id, pressed_at }
}

pub fn move_to(pitch: Pitch, event: PointerEvent) {
  held = copy @hold else return
  if event.id != held.pointer or pitch == held.pitch { return }

  (x, y) = held.pressed_at
  if held.draft is none and (event.client_x - x).hypot(event.client_y - y) <= slip { return }

  moved = (held.draft else studio.plan).with_start(held.child, pitch)
  @hold = Hold { ..held, pitch, draft: moved, was_playing: held.was_playing or player.is_playing }
  player.pause()
  player.strum(moved.start)
}

pub fn release(pointer: Int) {
  held = copy @hold else return
  if pointer != held.pointer { return }

  if held.draft is some(moved) {
    if moved == studio.plan { player.go_to(0) } else { studio.change_plan(moved) }
  } else {
    player.pluck(held.pitch)
  }

  let_go()
}

pub fn let_go() {
  held = @hold.take() else return
  if held.was_playing and not player.is_playing { player.toggle() }
}

// A button that's released in another window is never reported.
task let_go_on_leaving {
  loop {
    await Window.wait_for(["blur"])
    let_go()
  }
}

// Another finger may change the plan, and even send the held child home.
task let_go_of_an_old_plan {
  restart on studio.plan

  let_go()
}
