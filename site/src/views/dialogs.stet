// Which dialog is open. There's at most one, and any view can open it.
import time { Date }
import widgets/dialog
import widgets/toasts
import ../harvest
import ../rules/restoring { Offers }
import ../rules/tally { BlockId, CrewId }

pub type Kind =
  | new_day
  | date
  | backup
  | restore(Offers)
  | new_block
  | block(BlockId)
  | new_pickers
  | new_team
  | team(CrewId)
  | rename(Text)
  | slip(picker: Text)
  | all_slips
  | week_slips(week: Date)
  | new_payment(week: Date)

pub var current: Kind? = none

pub fn open(kind: Kind) { @current = kind }

pub fn close() { @current = none }

// Asks before part of the open day is removed. The answer only counts if the day is still as it
// was, since another tab may have changed it while the question was showing.
pub fn confirm_removal(question: Str, detail: Str, accept: Str = "Remove") -> Bool {
  seen = copy harvest.day
  if not await dialog.confirm(question, detail: detail, accept: accept, is_destructive: true) {
    return false
  }

  if harvest.day == seen { return true }
  toasts.show("Another tab changed this day meanwhile, so nothing was removed.", kind: :warning)
  false
}
