// The progression's chords, in their order.
import ./names
import ./studio

pub view ChordList() {
  live chords = studio.progression.chords

  <section tabindex="-1">
    <div class="heading">
      <h2>"The chords"</h2>
    </div>
    if @chords.is_empty() {
      <p class="empty">"No chords yet. Choose one under Atlas, and press “Add to progression”."</p>
    } else {
      <ul>
        for turn, chord in @chords key turn {
          <li class="chord-row">
            <span class="turn muted">"{turn + 1}"</span>
            <span class="chosen">{names.spell(chord).name()}</span>
            if not studio.atlas.routes.has(chord) {
              <span class="badge warning">"Out of reach"</span>
            }
          </li>
        }
      </ul>
    }
  </section>
}
