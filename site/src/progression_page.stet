// The progression's page of the panel, with its chords and the trip through them.
import icons { Icon }
import ./chord_list { ChordList }
import ./itinerary { Itinerary }
import ./leap_line { LeapLine }
import ./names
import ./progression { Progression }
import ./studio

pub view ProgressionPage() {
  <div class="progression">
    <ChordList/>
    <Switches/>
    if not studio.progression.chords.is_empty() {
      <section aria-label="Trip">
        <div class="heading">
          <h2 aria-live="polite">
            if studio.outlook is :ready(found) {
              "{found.trip.leaps.size.with_noun("leap", "leaps")} in all"
            } else {
              "There's no way"
            }
          </h2>
        </div>
        match studio.outlook {
          :ready(found) => <Stops itinerary={found}/>
          :out_of_reach => <p class="alert warning">
            "The marked chords are out of reach from {names.chord_name(studio.plan.start)}. Remove them, or change the start."
          </p>
          :chord_blocked(turn) => <Blocked what="{name_of(turn)}, which is chord {turn + 1}"/>
          :home_blocked => <Blocked what="the way home"/>
        }
      </section>
    }
  </div>
}

view Switches() {
  <div class="switches">
    <label>
      <input
        type="checkbox"
        role="switch"
        checked={studio.progression.comes_home}
        on.change={studio.change_progression(Progression {
          ..studio.progression,
          comes_home: checked,
        })}
      />
      "Come home"
    </label>
    <label>
      <input
        type="checkbox"
        role="switch"
        checked={studio.progression.is_named_only}
        on.change={studio.change_progression(Progression {
          ..studio.progression,
          is_named_only: checked,
        })}
      />
      "Named chords only"
    </label>
  </div>
}

fn name_of(turn: Size) -> Text { names.spell(studio.progression.chords[turn]).name() }

view Blocked(what: Str) {
  <p class="alert warning">"“Named chords only” blocks {what}. Turn it off, and there's a way."</p>
}

view Stops(itinerary: Itinerary) {
  live trip = itinerary.trip

  <ol>
    if itinerary.arrivals.has(0) {
      <li><Arrivals arrivals={itinerary.arrivals} stop={0}/></li>
    }
    for at, leap in @trip.leaps key at {
      <li>
        <LeapLine index={at} before={@trip.stops[at]} leap={leap}/>
        <Arrivals arrivals={itinerary.arrivals} stop={at + 1}/>
        if studio.progression.comes_home and at + 1 == @trip.leaps.size {
          <p class="arrival"><Icon name={icons.house}/>"Everyone is home"</p>
        }
      </li>
    }
  </ol>
}

// Marks each of the chosen chords that's reached at this stop.
view Arrivals(arrivals: [Size], stop: Int) {
  for turn, arrival in arrivals key turn {
    if arrival == stop {
      <p class="arrival">
        <Icon name={icons.flag}/>
        "Chord {turn + 1}, {name_of(turn)}{if stop == 0 { ", is the start" } else { "" }}"
      </p>
    }
  }
}
