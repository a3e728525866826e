// The progression's chords, in their order.
import icons { Icon }
import extra/sortable { Sortable }
import ./chords { Chord }
import ./names
import ./progression { Progression, most_chords }
import ./studio
import ./twins { RowId }

data Row { id: RowId<Chord>, turn: Size, name: Text }

live ids = twins.row_ids(studio.progression.chords)

live rows = List.filled_by(@ids.all.size, turn => {
  Row { id: @ids.all[turn], turn, name: names.spell(@ids.all[turn].item).name() }
})

fn move_chord(move: sortable.Move<RowId<Chord>>) {
  @ids.follow(move)
  studio.change_progression(studio.progression.with_chord_moved(move.from.index, move.to.index))
}

pub view ChordList() {
  <section tabindex="-1">
    <div class="heading">
      <h2>"The chords"</h2>
      if not @rows.is_empty() {
        <button
          class="ghost small"
          on.click={studio.change_progression(Progression { ..studio.progression, chords: [] })}
        >
          "Clear"
        </button>
      }
    </div>
    if @rows.is_empty() {
      <p class="empty">"No chords yet. Choose one under Atlas, and press “Add to progression”."</p>
    } else {
      <p class="hint">
        if studio.progression.has_room() {
          "Add more from the atlas. Drag a chord to move it."
        } else {
          "The progression is full at {most_chords} chords. Remove one to add another."
        }
      </p>
      <Sortable
        items={@rows}
        id={row => row.id}
        name={row => row.name}
        label="The chords"
        on.move={move_chord(value)}
      >
        view row(row) { <ChordRow row={row}/> }
      </Sortable>
    }
  </section>
}

view ChordRow(row: Row) {
  <div class="chord-row">
    <span class="turn muted">"{row.turn + 1}"</span>
    <span class="chosen">{row.name}</span>
    if not studio.atlas.routes.has(row.id.item) {
      <span class="badge warning">"Out of reach"</span>
    }
    <button
      class="ghost icon small"
      aria-label="Remove chord {row.turn + 1}, {row.name}"
      on.click={studio.change_progression(studio.progression.without_chord(row.turn))}
    >
      <Icon name={icons.x}/>
    </button>
  </div>
}
