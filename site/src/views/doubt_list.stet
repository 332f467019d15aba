import locale
import ../rules/amounts { hours_text }
import ../rules/doubts { Doubt }
import ../rules/payroll { Slip }
import ../rules/tally { Tally }

pub view DoubtList(tally: Tally, slips: List<Slip>) {
  live found = doubts.find(tally, slips)

  if not @found.is_empty() {
    <div class="alert warning doubts">
      <div>
        <strong>"Check before you pay"</strong>
        <ul>
          for i, doubt in @found key i { <li>{explain(doubt)}</li> }
        </ul>
      </div>
    </div>
  }
}

fn explain(doubt: Doubt) -> Text {
  match doubt {
    :no_hours([name], block) =>
      "{name} has bins but no hours in {block}, so the floor and breaks leave that time out."
    :no_hours(names, block) => "{locale.list(names)} have bins but no hours in {block}, so they share evenly, and the floor and breaks leave that time out."
    :no_bins([name], block) => "{name} has hours but no bins in {block}."
    :no_bins(names, block) => "{locale.list(names)} have hours but no bins in {block}."
    :no_share(name) => "{name} has no hours with their team, and so gets none of its bins."
    :no_share_in(name, block) =>
      "{name} has no hours in {block}, and so gets none of their team's bins there."
    :long_day(name, minutes) => "{name} has {hours_text(minutes)} hours in one day."
    :spellings(names) => "{locale.list(names.map(name => "“{name}”"))} look like one picker, but get a slip each. Rename each of them, alike or apart."
  }
}
