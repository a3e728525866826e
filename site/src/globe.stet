// The globe, with the children on its equator and their chord drawn across it.
import ./chords { Chord }
import ./figure { Figure }
import ./grip
import ./leaps { Child, Leap, Pitch, Places, pitch_count }
import ./names
import ./planet { Planet }
import ./player
import ./stage { Point, Pose, angle_of, globe_radius, point_at }

const width = 600.0
const label_radius = 169.0
const chord_radius = 146.0

// While a child is being dragged, the globe shows the start that letting go would give.
live places = grip.draft?.start else player.places
live poses = List.filled_by(@places.size, child => stage.pose(@places, child, player.flight))

pub view Globe() {
  <svg
    class="globe"
    class.holding={grip.is_holding}
    viewBox="{-width / 2.0} {-width / 2.0} {width} {width}"
    role="img"
    aria-label={description(@places)}
    on.pointermove={follow_pointer(event)}
    on.pointerup={grip.release(event.id)}
    on.pointercancel={grip.let_go()}
    on.touchmove={if grip.is_holding { event.prevent_default() }}
  >
    <Planet/>
    <polygon class="chord" points={stage.polygon(@poses.map(pose => pose.angle), chord_radius)}/>
    if grip.draft is none and player.coming is some(leap) { <Aim places={@places} leap={leap}/> }
    for pitch in 0..pitch_count {
      <PitchMark pitch={pitch} is_taken={@places.has(pitch)} is_ringing={player.ringing == pitch}/>
    }
    <ChordName places={@places}/>
    for child, pose in @poses key child { <Standing child={child} pose={pose}/> }
  </svg>
}

fn follow_pointer(event: PointerEvent) {
  if not grip.is_holding { return }
  point = Point {
    x: (event.x / event.width - 0.5) * width,
    y: (event.y / event.height - 0.5) * width,
  }

  if stage.pitch_toward(point) is some(pitch) { grip.move_to(pitch, event) }
}

fn description(places: Places) -> Text {
  whereabouts = List.filled_by(places.size, child => {
    "{names.child_name(child)} on {names.pitch_name(places[child])}"
  })

  "The globe, with {whereabouts.join(", ")}"
}

view PitchMark(pitch: Pitch, is_taken: Bool, is_ringing: Bool) {
  <g
    class="pitch"
    class.taken={is_taken}
    class.ringing={is_ringing}
    transform="translate({point_at(angle_of(pitch), label_radius).text()})"
  >
    <circle class="halo" r="14.5"/>
    <circle class="disc" r="14.5"/>
    <text y="5.5">{names.pitch_name(pitch)}</text>
  </g>
}

view ChordName(places: Places) {
  live spelling = names.spell(Chord.of(places))

  <g class="chord-name">
    if @spelling.shape.title is some(title) {
      <text class="root" y="4">{names.pitch_name(@spelling.root)}</text>
      <text class="kind" y="34">{title}</text>
    } else {
      <text class="notes" y="9">{@spelling.notes()}</text>
    }
  </g>
}

// Shows a leap before it's made: its path, and the mirror that runs through the child who ducks.
view Aim(places: Places, leap: Leap) {
  <g class="child-{leap.over}">
    <path class="mirror" d="M0-152 V152" transform="rotate({angle_of(places[leap.over])})"/>
  </g>
  <g class="child-{leap.leaper}">
    <polyline class="path" points={stage.outline(stage.flight_path(places, leap))}/>
    <path
      class="landing"
      d="M-7 {-globe_radius - 15.0} l7 11 7-11Z"
      transform="rotate({angle_of(leaps.after(places, leap)[leap.leaper])})"
    />
  </g>
}

view Standing(child: Child, pose: Pose) {
  <circle class="corner child-{child}" cy={-chord_radius} r="5" transform="rotate({pose.angle})"/>
  <g
    class="child"
    data-name={names.child_name(child)}
    transform="rotate({(pose.angle + pose.aside).to_fixed(1)}) translate(0 {(-globe_radius - pose.height).to_fixed(1)})"
    on.pointerdown={if event.button == 0 { grip.press(child, event) }}
    // With this, the moves keep coming when the pointer leaves the globe.
    on.pointermove={}
  >
    <rect class="handle" x="-22" y="-68" width="44" height="100" rx="22"/>
    <Figure child={child} stretch={pose.stretch} crouch={pose.crouch}/>
  </g>
}
