// A daily tally of the bins that an orchard's pickers have filled, and what they're owed.
import icons { Icon }
import widgets/toasts
import ./harvest
import ./views/tally_grid { TallyGrid }

view Page() {
  <div class="app">
    <header class="top-bar">
      <span class="brand"><Icon name={icons.apple}/>"Apple Picking Tally"</span>
    </header>
    <main>
      <TallyGrid tally={harvest.day.tally} slips={harvest.slips}/>
    </main>
    <toasts.ToastList/>
  </div>
}
