// The order form, which has a page each for the chores, the parts and the paint.
import widgets/tabs
import ../selection { Panel }
import ./chore_form { ChoreForm }
import ./paint_form { PaintForm }
import ./swap_form { SwapForm }

pub view OrderForm() {
  <section class="order" id="order" aria-label="Order form">
    <tabs.Tabs
      id="form"
      aria-label="Order form"
      items={Panel.all}
      selected={selection.panel}
      on.select={selection.open(value)}
    >
      view label(panel) { {panel.label} }
    </tabs.Tabs>
    <tabs.Panel id="form">
      match selection.panel {
        :chores => <ChoreForm/>
        :parts => <SwapForm/>
        :paint => <PaintForm/>
      }
    </tabs.Panel>
  </section>
}
