// The map of reachable chords. It has a button for each, tinted by how many leaps away it is.
import fields
import extra/data_table
import ./chart { Island, Spot }
import ./chords { Chord }
import ./leaps { Pitch, pitch_count }
import ./map_focus
import ./names
import ./player
import ./stage
import ./studio

// One row of the table, which points to its latitude in the chart.
data Line { kind: Text, at: Size }
Line is fields.Fields

live latitudes = chart.chart(studio.atlas)
live first_nameless = @latitudes.find_where(latitude => latitude.shape.title is none)
live on_journey = Set.of(studio.journey.stops.map(places => Chord.of(places)))
live sounding = Chord.of(player.places)
live chosen = studio.route.map(route => Chord.of(route.end()))

// There are hundreds of buttons, so Tab stops at only one of them, and the arrows go to the rest.
var last_focused: Spot? = none

live tab_stop = if @last_focused is some(spot) and map_focus.has_island(@latitudes, spot) {
  spot
} else {
  map_focus.first_spot(@latitudes)
}

fn move_focus(from: Spot, event: KeyEvent) {
  if event.alt or event.meta or not event.key.starts_with("Arrow") { return }
  event.prevent_default()
  to = map_focus.next_spot(@latitudes, from, event.key) else return
  Window.focus("island-{to.row}-{to.root}")
}

// The route takes its room from the map, which could hide the chord that was just chosen.
action choose(island: Island, spot: Spot) {
  restart if running

  studio.travel_to(island.chord)
  await next_draw()
  Window.scroll_into_view("island-{spot.row}-{spot.root}")
}

pub view AtlasMap() {
  live lines =
    List.filled_by(@latitudes.size, at => Line { kind: chart.label(@latitudes[at].shape), at })
  live columns = [data_table.column("kind", "Kind of chord", sortable: false)]
    + List.filled_by(pitch_count, root => {
      data_table.column("{root}", names.pitch_name(root), sortable: false, has_data: false)
    })

  live table = data_table.table(@lines, line => line.kind, @columns, is_paged: false)

  <div class="map">
    <data_table.Table table={@table} label="Reachable chords" cards={false} class="sea">
      view body() {
        for line in @lines key line.kind {
          if line.at == @first_nameless {
            <tr class="divider">
              <td colspan="13">"Chords with no common name, by semitones above their root"</td>
            </tr>
          }
          <LineRow line={line}/>
        }
      }
    </data_table.Table>
  </div>
}

// On a phone, a row's name may break only after a comma or a hyphen, as in "major 7, / no 5".
fn phrases(kind: Str) -> List<Text> {
  kind.replace(", ", ", |").replace("-", "-|").split('|').list().map(phrase => Text(phrase))
}

view LineRow(line: Line) {
  live latitude = @latitudes[line.at]

  <tr>
    <th scope="row">
      <svg viewBox="-12 -12 24 24" aria-hidden="true">
        <circle r="10.5"/>
        <polygon points={stage.polygon(@latitude.shape.intervals.map(stage.angle_of), 10.5)}/>
      </svg>
      for at, phrase in phrases(line.kind) key at { <span class="phrase">{phrase}</span><wbr/> }
    </th>
    for root, place in @latitude.islands key root {
      <td>
        if place is some(island) {
          <IslandButton island={island} spot={Spot { row: line.at, root }}/>
        }
      </td>
    }
  </tr>
}

view IslandButton(island: Island, spot: Spot) {
  <button
    id="island-{spot.row}-{spot.root}"
    class="plain island away-{min(island.leap_count, 6)}"
    class.visited={@on_journey.has(island.chord)}
    class.sounding={@sounding == island.chord}
    aria-label="{island.name}: {island.leap_count.with_noun("leap", "leaps")}"
    aria-pressed={@chosen == island.chord}
    data-tip={island.name}
    tabindex={if spot == @tab_stop { 0 } else { -1 }}
    on.focus={@last_focused = spot}
    on.keydown={move_focus(spot, event)}
    on.click={choose(island, spot)}
  >
    "{island.leap_count}"
  </button>
}
