// One day: its terms, its summary, and a tab for each of the evening's jobs.
import locale
import widgets/tabs
import ../rules/day { Day }
import ../rules/payroll { Slip }
import ./pay_tab { PayButtons, PayTab }
import ./shed_tab { ShedTab }
import ./summary { Summary }
import ./tally_tab { TallyButtons, TallyTab }
import ./terms_bar { TermsBar }

table Section | label: Str {
  tally       | "Tally"
  pay         | "Pay"
  shed        | "Shed"
}

pub view DayScreen(day: Day, slips: List<Slip>) {
  var section = Section.tally

  <header class="day-heading">
    <h1>{locale.date(day.date, :full)}</h1>
    <TermsBar tally={day.tally}/>
  </header>
  <Summary day={day} slips={slips}/>
  <div class="tab-row">
    <tabs.Tabs
      id="sections"
      aria-label="Sections"
      items={Section.all}
      selected={@section}
      on.select={@section = value}
    >
      view label(item) { {item.label} }
    </tabs.Tabs>
    <div class="row buttons">
      if @section == :tally { <TallyButtons/> }
      if @section == :pay { <PayButtons/> }
    </div>
  </div>
  <tabs.Panel id="sections">
    match @section {
      :tally => <TallyTab day={day} slips={slips}/>
      :pay => <PayTab tally={day.tally} slips={slips}/>
      :shed => <ShedTab day={day}/>
    }
  </tabs.Panel>
}
