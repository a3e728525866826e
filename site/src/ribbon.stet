// The whole trip at a glance, with a thread for each child. Time runs to the right, one unit to a
// leap, and pitch runs upward from C. It's also a slider for moving through the trip.
import ./chords { Chord }
import ./leaps { Child, Pitch, pitch_count }
import ./names
import ./player
import ./slider { Slider }
import ./studio
import ./trips { Trip }

// How far a stay is drawn on each side of its stops.
const overhang = 0.3

// A child keeps one pitch from the first of these stops to the last.
data Stay { pitch: Pitch, first: Int, last: Int }

fn stays(trip: Trip, child: Child) -> List<Stay> {
  var found = List<Stay>()
  for stop, places in trip.stops {
    if edit found.last() is some(stay) and stay.pitch == places[child] {
      stay.last = stop
    } else {
      found.push(Stay { pitch: places[child], first: stop, last: stop })
    }
  }

  found
}

// Draws each stay as a level line. They're joined by SVG's "L" for a line, or "M" for a gap.
fn thread(held: [Stay], joined_by: Str) -> Text {
  held
    .map(stay => "{F64(stay.first) - overhang} {-stay.pitch} H{F64(stay.last) + overhang}")
    .join(" {joined_by}")
}

live leap_count = studio.trip.leaps.size
live chord_count = Set.of(studio.trip.stops.map(places => Chord.of(places))).size

pub view Ribbon() {
  live width = max(F64(@leap_count), overhang)
  live playhead = F64(player.latest_leap.index) + player.latest_leap.flown

  <div class="ribbon" class.long={@leap_count > 120}>
    <p>
      <span>
        if player.position == 0 {
          "At the start"
        } else {
          "Leap {player.position} of {@leap_count}"
        }
      </span>
      <span>
        if studio.has_trip {
          "{@leap_count.with_noun("leap", "leaps")} through {@chord_count.with_noun("chord", "different chords")}"
        } else {
          "No trip"
        }
      </span>
    </p>
    <div class="loom">
      <svg
        viewBox="0 {-pitch_count} {@width} {pitch_count + 1}"
        preserveAspectRatio="none"
        aria-hidden="true"
      >
        for child in 0..studio.plan.start.size { <Thread child={child}/> }
      </svg>
      <div class="playhead" style.left="{(100.0 * @playhead / @width).round_to(2)}%"></div>
      <Slider
        class="slider"
        aria-label="Place in the trip"
        aria-valuetext="Leap {player.position}, {names.chord_name(player.places)}"
        min={0}
        max={@leap_count}
        at={player.position}
        on.slide={player.go_to(value)}
      />
    </div>
  </div>
}

// Each thread is nudged a little, so that children on one pitch don't hide each other.
view Thread(child: Child) {
  live held = stays(studio.trip, child)

  <g class="child-{child}" transform="translate(0 {0.3 - 0.15 * F64(child)})">
    <path class="leaps" d="M{thread(@held, "L")}"/>
    <path class="stays" d="M{thread(@held, "M")}"/>
  </g>
}
