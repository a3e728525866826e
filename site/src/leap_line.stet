// One of a trip's leaps in words: who leaps whom, the note that changes, and the chord it makes.
import ./leaps { Leap, Places }
import ./names { child_name, pitch_name }

pub view LeapLine(before: Places, leap: Leap, is_current: Bool, ...button) {
  live landed = leaps.after(before, leap)

  <button class="plain leap-line" aria-current={if is_current { "step" }} ...>
    <span class="who">
      <b class="child-{leap.leaper}">{child_name(leap.leaper)}</b>
      " over "
      <b class="child-{leap.over}">{child_name(leap.over)}</b>
    </span>
    <span class="note">
      "{pitch_name(before[leap.leaper])} → {pitch_name(@landed[leap.leaper])}"
    </span>
    <span class="makes">{names.chord_name(@landed)}</span>
  </button>
}
