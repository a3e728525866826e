// The keyboard's shortcuts.
import widgets/shortcuts { Command }
import ./grip
import ./help
import ./player
import ./studio

// A held key repeats only the actions that take one step along something.
pub table Action | repeats: Bool {
  play           | false
  forward        | true
  back           | true
  rewind         | false
  surprise       | false
  undo           | true
  redo           | true
  help           | false
}

pub const all: List<Command<Action>> = [
  Command { id: :play, label: "Play or pause", keys: "p" },
  Command { id: :forward, label: "One leap on", keys: "." },
  Command { id: :back, label: "One leap back", keys: "," },
  Command { id: :rewind, label: "Back to the start", keys: "0" },
  Command { id: :surprise, label: "Surprise me", keys: "s" },
  Command { id: :undo, label: "Undo", keys: "mod+z" },
  Command { id: :redo, label: "Redo", keys: "mod+shift+z" },
  Command { id: :help, label: "How it works", keys: "?" },
]

var listener = shortcuts.Listener()

pub fn press(event: KeyEvent) {
  if grip.is_holding {
    if event.key == "Escape" { grip.let_go() }
  } else if event.key == " " and event.target_is_self {
    // Space plays too, but only when there's no control for it to press.
    event.prevent_default()
    if not event.repeat { player.toggle() }
  } else if @listener.press(event, all) is some(chosen) {
    if chosen.repeats or not event.repeat { run(chosen) }
  }
}

fn run(chosen: Action) {
  match chosen {
    :play => player.toggle()
    :forward => player.step()
    :back => player.step_back()
    :rewind => player.go_to(0)
    :surprise => studio.surprise()
    :undo => studio.undo_change()
    :redo => studio.redo_change()
    :help => help.open()
  }
}
