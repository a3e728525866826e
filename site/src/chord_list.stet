// The progression's chords, in their order.
import icons { Icon }
import ./chords { Chord }
import ./names
import ./progression { Progression, most_chords }
import ./studio

pub view ChordList() {
  live chords = studio.progression.chords

  <section tabindex="-1">
    <div class="heading">
      <h2>"The chords"</h2>
      if not @chords.is_empty() {
        <button
          class="ghost small"
          on.click={studio.compose(Progression { ..studio.progression, chords: [] })}
        >
          "Clear"
        </button>
      }
    </div>
    if @chords.is_empty() {
      <p class="empty">"No chords yet. Choose one under Atlas, and press “Add to progression”."</p>
    } else {
      <p class="hint">
        if studio.progression.has_room() {
          "Add more from the atlas."
        } else {
          "The progression is full at {most_chords} chords. Remove one to add another."
        }
      </p>
      <ul>
        for turn, chord in @chords key turn { <li><ChordRow chord={chord} turn={turn}/></li> }
      </ul>
    }
  </section>
}

view ChordRow(chord: Chord, turn: Size) {
  live name = names.spell(chord).name()

  <div class="chord-row">
    <span class="turn muted">"{turn + 1}"</span>
    <span class="chosen">{@name}</span>
    if not studio.atlas.routes.has(chord) { <span class="badge warning">"Out of reach"</span> }
    <button
      class="ghost icon small"
      aria-label="Remove chord {turn + 1}, {@name}"
      on.click={studio.compose(studio.progression.without_chord(turn))}
    >
      <Icon name={icons.x}/>
    </button>
  </div>
}
