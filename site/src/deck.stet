// The controls under the globe.
import icons { Icon }
import ./arpeggio { Pattern }
import ./bass { Bass }
import ./icon_button { IconButton }
import ./leaps { Leap, Places }
import ./names { child_name, pitch_name }
import ./player
import ./score { Style }
import ./slider { Slider }
import ./small_globe { SmallGlobe }
import ./speaker { Instrument }
import ./studio

pub view Caption() {
  <p class="caption">
    if player.coming is some(leap) {
      <b class="child-{leap.leaper}">{child_name(leap.leaper)}</b>
      " leaps over "
      <b class="child-{leap.over}">{child_name(leap.over)}</b>
      {landing_words(player.places, leap)}
    } else {
      match studio.on_show {
        :journey => "Nobody has a leap to make yet."
        :route(_) | :progression(_) => "The children are on {names.chord_name(player.places)}."
        :no_way => "There's no way, so the children wait at the start."
      }
    }
  </p>
}

fn landing_words(places: Places, leap: Leap) -> Text {
  (from, to) = (places[leap.leaper], leaps.after(places, leap)[leap.leaper])
  if from != to { return ", from {pitch_name(from)} to {pitch_name(to)}" }
  if from == places[leap.over] { return ", on the spot" }
  ", right round the globe and back to {pitch_name(from)}"
}

pub view Transport() {
  <div class="transport" role="group" aria-label="Playback">
    if studio.on_show is not :journey { <SmallGlobe/> }
    <IconButton label="Back to the start" icon={icons.skip_back} on.click={player.go_to(0)}/>
    <IconButton label="One leap back" icon={icons.chevron_left} on.click={player.step_back()}/>
    <button class="primary play" disabled={not studio.has_trip} on.click={player.toggle()}>
      <Icon name={if player.is_playing { icons.pause } else { icons.play }}/>
      if player.is_playing { "Pause" } else { "Play" }
    </button>
    <IconButton
      label="One leap on"
      icon={icons.chevron_right}
      disabled={player.coming is none}
      on.click={player.step()}
    />
  </div>
}

pub view SoundSettings() {
  <div class="settings">
    <label class="tempo">
      <span>"{player.style.tempo} chords a minute"</span>
      <Slider
        class="slider"
        aria-label="Tempo"
        min={16}
        max={80}
        at={player.style.tempo}
        on.slide={player.set_style(Style { ..player.style, tempo: value })}
      />
    </label>
    <Choice
      label="Arpeggio"
      value={player.style.pattern}
      on.change={player.set_style(Style { ..player.style, pattern: value })}
    >
      for pattern in Pattern.all { <option value={pattern.name}>{pattern.label}</option> }
    </Choice>
    <Choice
      label="Instrument"
      value={player.style.instrument}
      on.change={player.set_style(Style { ..player.style, instrument: value })}
    >
      for instrument in Instrument.all {
        <option value={instrument.name}>{instrument.label}</option>
      }
    </Choice>
    <Choice
      label="Bass"
      value={player.style.bass}
      on.change={player.set_style(Style { ..player.style, bass: value })}
    >
      for bass in Bass.all { <option value={bass.name}>{bass.label}</option> }
    </Choice>
  </div>
}

view Choice(label: Str, children: view(), ...select) {
  <label>
    <span>{label}</span>
    <select aria-label={label} ...>children()</select>
  </label>
}
