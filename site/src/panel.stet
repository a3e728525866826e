// The panel beside the globe.
import icons { Icon }
import ./order_list { OrderList }
import ./roster { Roster }
import ./studio

pub view Panel() {
  <section class="panel" aria-label="Plan the journey">
    <div class="bar"><Tools/></div>
    <div class="sheet"><Roster/><OrderList/></div>
  </section>
}

view Tools() {
  <div class="tools">
    <button
      class="ghost icon"
      aria-label="Undo"
      data-tip="Undo"
      disabled={not studio.can_undo}
      on.click={studio.undo_change()}
    >
      <Icon name={icons.undo_2}/>
    </button>
    <button
      class="ghost icon"
      aria-label="Redo"
      data-tip="Redo"
      disabled={not studio.can_redo}
      on.click={studio.redo_change()}
    >
      <Icon name={icons.redo_2}/>
    </button>
  </div>
}
