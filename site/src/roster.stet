// A row for each child, with where they start and whom they can leap over.
import icons { Icon }
import ./leaps { Child, Leap, Pitch, fewest_children, most_children, pitch_count }
import ./names { child_name, pitch_name }
import ./studio

pub view Roster() {
  live count = studio.plan.start.size

  <section>
    <div class="heading">
      <h2>"The children"</h2>
      <button
        class="ghost small"
        disabled={@count == fewest_children}
        on.click={studio.change_plan(studio.plan.without_last_child())}
      >
        <Icon name={icons.minus}/>"One fewer"
      </button>
      <button
        class="ghost small"
        disabled={@count == most_children}
        on.click={studio.change_plan(studio.plan.with_another_child())}
      >
        <Icon name={icons.plus}/>"One more"
      </button>
    </div>
    <p class="hint">"Pick each start, or drag them on the globe. Press a name to add a leap."</p>
    <ul class="roster">
      for child, pitch in studio.plan.start key child {
        <ChildRow child={child} start={pitch} count={@count}/>
      }
    </ul>
  </section>
}

view ChildRow(child: Child, start: Pitch, count: Int) {
  <li>
    <b class="name child-{child}">{child_name(child)}</b>
    <select
      aria-label="{child_name(child)} starts on"
      value={start}
      on.change={studio.change_plan(studio.plan.with_start(child, value))}
    >
      for pitch in 0..pitch_count { <option value="{pitch}">{pitch_name(pitch)}</option> }
    </select>
    <span class="muted"><span class="wide-only">"leaps "</span>"over"</span>
    <div class="friends">
      for over in 0..count if over != child { <LeapButton leap={Leap { leaper: child, over }}/> }
    </div>
  </li>
}

view LeapButton(leap: Leap) {
  <button
    class="small friend child-{leap.over}"
    aria-label="Add {names.leap_name(leap)}"
    disabled={not studio.plan.has_room()}
    on.click={studio.add_leap(leap)}
  >
    {child_name(leap.over)}
  </button>
}
