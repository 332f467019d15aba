// A daily tally of the bins that an orchard's pickers have filled, and what they're owed.
import locale
import widgets/toasts
import widgets/tooltips
import ./harvest
import ./views/summary { Summary }
import ./views/terms_bar { TermsBar }
import ./views/top_bar { TopBar }
import ./views/undo_keys
import ./views/tally_grid { TallyGrid }

view Page() {
  <div on.keydown={if not event.in_text_field { undo_keys.press(event) }}>
    <TopBar/>
    <main>
      <header class="day-heading">
        <h1>{locale.date(harvest.day.date, :full)}</h1>
        <TermsBar tally={harvest.day.tally}/>
      </header>
      <Summary day={harvest.day} slips={harvest.slips}/>
      <TallyGrid tally={harvest.day.tally} slips={harvest.slips}/>
    </main>
    <toasts.ToastList/>
    <tooltips.Tooltips/>
  </div>
}
