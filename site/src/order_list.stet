// The repeating order of leaps, with what each one does in the round that's being played.
import icons { Icon }
import extra/sortable { Sortable }
import ./leap_line { LeapLine }
import ./leaps { Leap, Places }
import ./names { leap_name }
import ./plan { Plan, longest_order }
import ./player
import ./studio
import ./twins { RowId }

data Row { id: RowId<Leap>, leap: Leap, place_in_order: Size, place_in_trip: Size, before: Places }

live ids = twins.row_ids(studio.plan.order)

fn move_leap(move: sortable.Move<RowId<Leap>>) {
  @ids.follow(move)
  studio.change_plan(studio.plan.with_leap_moved(move.from.index, move.to.index))
}

fn rows_of_round(round: Size) -> List<Row> {
  order = studio.plan.order
  List.filled_by(order.size, at => {
    place_in_trip = round * order.size + at
    Row {
      id: @ids.all[at],
      leap: order[at],
      place_in_order: at,
      place_in_trip,
      before: studio.journey.stops[place_in_trip],
    }
  })
}

pub view OrderList() {
  live order = studio.plan.order

  // The round is counted from 0.
  live round = if @order.is_empty() { 0 } else { player.latest_leap.index / @order.size }
  live rows = rows_of_round(@round)

  <section tabindex="-1">
    <div class="heading">
      <h2>"The order of leaps"</h2>
      if not @order.is_empty() {
        <span class="round muted">
          "Round {@round + 1} of {studio.journey.leaps.size / @order.size}"
        </span>
        <button
          class="ghost small"
          on.click={studio.change_plan(Plan { ..studio.plan, order: [] })}
        >
          "Clear"
        </button>
      }
    </div>
    if @order.is_empty() {
      <p class="empty">
        "No leaps yet. Add one above, and add it again to see the chord come back."
      </p>
    } else {
      <p class="hint">
        if studio.plan.has_room() {
          "It repeats until everyone is home. Drag a leap to move it."
        } else {
          "The order is full at {longest_order} leaps. Remove one to add another."
        }
      </p>
      <Sortable
        items={@rows}
        id={row => row.id}
        name={row => leap_name(row.leap)}
        label="The order of leaps"
        class="order"
        on.move={move_leap(value)}
      >
        view row(row) { <OrderRow row={row}/> }
      </Sortable>
    }
  </section>
}

view OrderRow(row: Row) {
  <div class="order-row">
    <LeapLine index={row.place_in_trip} before={row.before} leap={row.leap}/>
    <button
      class="ghost icon small"
      aria-label="Remove leap {row.place_in_order + 1}, {leap_name(row.leap)}"
      on.click={studio.change_plan(studio.plan.without_leap(row.place_in_order))}
    >
      <Icon name={icons.x}/>
    </button>
  </div>
}
