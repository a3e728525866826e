// The dialog that explains the game.
import widgets/dialog
import widgets/shortcuts
import ./commands

var is_open = false

pub fn open() { @is_open = true }

pub view Help() {
  if @is_open {
    <dialog.Dialog aria-label="How it works" on.close={@is_open = false}>
      <div class="heading">
        <h2>"How it works"</h2>
        <button class="small" on.click={@is_open = false}>"Close"</button>
      </div>
      <p>
        "You're looking down on a globe whose equator has the twelve pitches. The children stand on a chord."
      </p>
      <p>
        <b>"A leap is a mirror. "</b>
        "A child on C who leaps over a friend on E, four steps on, lands four steps further, on A♭. The same leap again brings them back."
      </p>
      <p>
        <b>"Every journey comes home. "</b>
        "Repeat any order of leaps for long enough, and everyone is back where they started."
      </p>
      <p>
        <b>"Some chords are out of reach. "</b>
        "A leap is always an even number of steps, so nobody gets from C to C♯. The atlas shows all the chords that the children can get to."
      </p>
      <shortcuts.Sheet commands={commands.all} class="wide-only"/>
    </dialog.Dialog>
  }
}
