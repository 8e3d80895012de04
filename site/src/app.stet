// The Household Robot Catalog: tick chores and swap parts to grow a little robot.
import icons { Icon }
import site
import widgets/toasts
import ./catalog_state
import ./printer { BrowserPrinter, Printer }
import ./saving
import ./views/catalog_section { CatalogSection }
import ./views/exploded { ExplodedView }
import ./views/inspection { Inspection }
import ./views/keepsakes { Keepsakes }
import ./views/order_form { OrderForm }
import ./views/paper { Paper }
import ./views/parts_table { PartsTable }
import ./views/portrait { Portrait }
import ./workshop

with Printer = BrowserPrinter {}

// My catalog is only ever written by the function whose claims say that no robot is lost.
claim never uses Storage.set except [saving.save]

const config = site.Config { base: "./" }

view Page() {
  <div class="whole-page light" role="presentation" on.click={catalog_state.note_press(event)}>
    <header class="masthead" id="masthead">
      <h1><small>"The"</small> " Household Robot " <small>"Catalog"</small></h1>
      <Keepsakes/>
    </header>
    <main class="spread">
      <Bench/>
      <div class="showcase">
        <div class="counter">
          <Portrait/>
          <OrderForm/>
        </div>
        <ExplodedView/>
      </div>
      <div class="paperwork"><Inspection/><PartsTable/><CatalogSection/></div>
    </main>
    <Paper/>
    <toasts.ToastList/>
  </div>
}

// Says what has just happened, beside the buttons that change the whole robot.
view Bench() {
  <div class="bench" class.refused={workshop.news.is_refusal}>
    <p class="news" role="status">{workshop.news.text}</p>
    <button
      class="ghost icon"
      aria-label="Undo"
      title="Undo"
      disabled={not workshop.can_undo}
      on.click={workshop.undo()}
    >
      <Icon name={icons.undo_2}/>
    </button>
    <button
      class="ghost icon"
      aria-label="Redo"
      title="Redo"
      disabled={not workshop.can_redo}
      on.click={workshop.redo()}
    >
      <Icon name={icons.redo_2}/>
    </button>
    <button
      class="primary"
      title="Pick new parts for everything that isn't locked"
      on.click={workshop.regrow()}
    >
      <Icon name={icons.dices}/>"Regrow"
    </button>
  </div>
}
