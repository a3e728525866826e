// The page's address always holds the sketch, so that a reload keeps it and a link shares it.
import browser
import router
import widgets/toasts
import ./links
import ./sketch { Sketch }
import ./studio

pub fn linked_sketch() -> Sketch? { links.read_sketch(try router.query("plan")) }

fn remember() { router.replace("?plan={links.write_sketch(studio.sketch)}") }

// The address is left as it came until the first change.
task follow_the_sketch {
  restart on studio.sketch

  if studio.can_undo or studio.can_redo { remember() }
}

task explain_a_bad_link {
  if router.query("plan") is not none and linked_sketch() is none {
    toasts.show("That link's plan couldn't be read, so here's another.", kind: :warning)
  }
}

pub action copy_link() {
  skip if running

  // The address can lag behind a burst of changes, so the link isn't read from there.
  remember()
  link = "{window.origin}{window.location.pathname}?plan={links.write_sketch(studio.sketch)}"
  subject = if studio.progression.chords.is_empty() { "journey" } else { "progression" }
  if await Clipboard.write(link) {
    toasts.show("Copied a link to this {subject}.", kind: :success)
  } else {
    toasts.show("This browser wouldn't copy the link. It's in the address bar.", kind: :warning)
  }
}
