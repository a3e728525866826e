// The atlas's page of the panel, with its map and the route to the chord that's been chosen.
import ./atlas_map { AtlasMap }
import ./chords { Chord }
import ./leap_line { LeapLine }
import ./names { chord_name }
import ./plan { Plan, longest_order }
import ./progression { Progression, most_chords }
import ./studio
import ./trips { Trip }

pub view AtlasPage(on.adopt) {
  <div class="intro">
    <div class="heading">
      <h2>
        "{studio.atlas.routes.size.with_noun("chord", "chords")} from {chord_name(studio.atlas.start)}"
      </h2>
    </div>
    <p class="hint">
      if studio.atlas.routes.size == 1 {
        "Every leap from here lands where it began. Move a child to open up the map."
      } else {
        "Each number is the fewest leaps to a chord. Dotted ones are on your journey."
      }
    </p>
  </div>
  <AtlasMap/>
  <section class="route" aria-label="Route" tabindex="-1">
    if studio.route is some(route) {
      <RouteDetails route={route} on.adopt={on.adopt()}/>
    } else {
      <p class="muted">"Choose a chord, and the children take a shortest way there."</p>
    }
  </section>
}

view RouteDetails(route: Trip, on.adopt) {
  live name = chord_name(route.end())

  fn adopt() {
    studio.change_plan(Plan { ..studio.plan, order: route.leaps })
    on.adopt()
  }

  <div class="heading">
    <h2 aria-live="polite">
      if route.leaps.is_empty() {
        "{@name} is the start"
      } else {
        "{route.leaps.size.with_noun("leap", "leaps")} to {@name}"
      }
    </h2>
    if 1 <= route.leaps.size <= longest_order {
      <button class="small" on.click={adopt()}>"Use as the order"</button>
    }
    <button class="ghost small" on.click={studio.leave_route()}>"Close"</button>
  </div>
  <AddToProgression chord={Chord.of(route.end())} key={@name}/>
  <ol>
    for at, leap in route.leaps key at {
      <li><LeapLine index={at} before={route.stops[at]} leap={leap} keeps_note={true}/></li>
    }
  </ol>
}

// The news is beside the button, since a toast would cover it.
view AddToProgression(chord: Chord) {
  var after_adding: Progression? = none

  fn add() {
    studio.change_progression(studio.progression.with_chord(chord))
    @after_adding = studio.progression
  }

  <div class="adding">
    <button class="small" disabled={not studio.progression.has_room()} on.click={add()}>
      "Add to progression"
    </button>
    <span class="muted" role="status">
      if @after_adding == studio.progression { "Added as chord {studio.progression.chords.size}. " }
      if not studio.progression.has_room() { "The progression is full at {most_chords} chords." }
    </span>
  </div>
}
