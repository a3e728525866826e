// One of a trip's leaps in words: who leaps whom, the note that changes, and the chord it makes.
// Pressing it makes the leap.
import ./leaps { Leap, Places }
import ./names { child_name, pitch_name }
import ./player

// `index` is the leap's place in the trip on show. A line that `keeps_note` shows the note that
// changes even in a small laptop's panel.
pub view LeapLine(index: Int, before: Places, leap: Leap, keeps_note: Bool = false) {
  live landed = leaps.after(before, leap)
  live is_current = player.landed_index == index

  <button
    class="plain leap-line"
    class.keeps-note={keeps_note}
    aria-current={if @is_current { "step" }}
    on.click={player.show_leap(index)}
  >
    <span class="who">
      <b class="child-{leap.leaper}">{child_name(leap.leaper)}</b>
      " over "
      <b class="child-{leap.over}">{child_name(leap.over)}</b>
    </span>
    <span class="note">
      "{pitch_name(before[leap.leaper])} → {pitch_name(@landed[leap.leaper])}"
    </span>
    <span class="makes">{names.chord_name(@landed)}</span>
  </button>
}
