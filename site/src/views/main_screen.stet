// The open day's heading, and all of the tabs. The day's settings and figures are above those that
// are about it, and not above Payday and Season, which are about many days.
import locale
import widgets/tabs
import ../rules/day { Day }
import ../rules/payroll { Slip }
import ./pay_tab { PayButtons, PayTab }
import ./payday_tab { PaydayTab }
import ./rates_tab { RatesTab }
import ./season_tab { SeasonTab }
import ./sections { Section }
import ./shed_tab { ShedTab }
import ./summary { Summary }
import ./tally_tab { TallyButtons, TallyTab }
import ./terms_bar { TermsBar }

pub view MainScreen(day: Day, slips: List<Slip>) {
  <header class="day-heading">
    <h1>{locale.date(day.date, :full)}</h1>
    if sections.shows_day() { <TermsBar tally={day.tally}/> }
  </header>

  // Above a week or a season, the day's "To pay" would look like theirs.
  if sections.shows_day() { <Summary day={day} slips={slips}/> }
  <div class="tab-row">
    <tabs.Tabs
      id="sections"
      aria-label="Sections"
      items={Section.all}
      selected={sections.current}
      on.select={sections.open(value)}
    >
      view label(item) { {item.label} }
    </tabs.Tabs>
    <div class="row buttons">
      if sections.current == :tally { <TallyButtons/> }
      if sections.current == :pay { <PayButtons day={day}/> }
    </div>
  </div>
  <tabs.Panel id="sections">
    match sections.current {
      :tally => <TallyTab day={day} slips={slips}/>
      :pay => <PayTab tally={day.tally} slips={slips}/>
      :shed => <ShedTab day={day}/>
      :rates => <RatesTab day={day}/>
      :payday => <PaydayTab/>
      :season => <SeasonTab/>
    }
  </tabs.Panel>
}
