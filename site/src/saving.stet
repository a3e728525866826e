// The button that takes the trip on show into other music software.
import icons
import ./bars { bars_of }
import ./icon_button { IconButton }
import ./midi
import ./player
import ./studio

pub view SaveButton() {
  <IconButton
    label="Save as MIDI"
    icon={icons.download}
    disabled={not studio.has_trip}
    on.click={save()}
  />
}

fn save() {
  written = bars_of(studio.trip, studio.goes_round, player.style)
  Files.download(
    Files.from_bytes("leapfrog.mid", "audio/midi", midi.write(written, player.style.tempo))
  )
}
