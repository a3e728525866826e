// The panel beside the globe.
import icons { Icon }
import widgets/menus
import widgets/tabs
import ./address
import ./atlas_page { AtlasPage }
import ./help
import ./icon_button { IconButton }
import ./order_list { OrderList }
import ./progression_page { ProgressionPage }
import ./roster { Roster }
import ./saving { SaveButton }
import ./studio { Page }
import ./tours { Tour }

pub view Panel() {
  <section class="panel" aria-label="Plan a trip">
    <div class="bar">
      <tabs.Tabs
        id="panel"
        aria-label="Pages"
        items={Page.all}
        selected={studio.page}
        on.select={studio.turn_to(value)}
      >
        view label(tab) { {tab.label} }
      </tabs.Tabs>
      <Tools/>
    </div>
    <tabs.Panel id="panel" class="sheet">
      match studio.page {
        :journey => <div class="journey"><Roster/><OrderList/></div>
        :atlas => <AtlasPage on.adopt={studio.turn_to(:journey)}/>
        :progression => <ProgressionPage/>
      }
    </tabs.Panel>
  </section>
}

view Tools() {
  <div class="tools">
    <ToursMenu/>
    <IconButton
      label="Undo"
      icon={icons.undo_2}
      disabled={not studio.can_undo}
      on.click={studio.undo_change()}
    />
    <IconButton
      label="Redo"
      icon={icons.redo_2}
      disabled={not studio.can_redo}
      on.click={studio.redo_change()}
    />
    <IconButton label="Copy a link" icon={icons.link} on.click={address.copy_link()}/>
    <SaveButton/>
    <IconButton label="How it works" icon={icons.circle_question_mark} on.click={help.open()}/>
  </div>
}

view ToursMenu() {
  <menus.Menu class="ghost">
    view label() { "Tours" <Icon name={icons.chevron_down}/> }
    for tour in Tour.all {
      <menus.MenuItem on.click={studio.set_out_on(tour.plan())}>
        <span class="tour">{tour.title}<small>{tour.summary}</small></span>
      </menus.MenuItem>
    }
    <hr/>
    <menus.MenuItem on.click={studio.surprise()}>
      <span class="tour">"Surprise me"<small>"A new start, and a leap for each child"</small></span>
    </menus.MenuItem>
  </menus.Menu>
}
