// Which dialog is open. There's at most one, and any view can open it.
import ../rules/tally { BlockId, CrewId }

pub type Kind =
  | new_day
  | new_block
  | block(BlockId)
  | new_pickers
  | new_team
  | team(CrewId)
  | rename(Text)
  | slip(picker: Text)
  | all_slips

pub var current: Kind? = none

pub fn open(kind: Kind) { @current = kind }

pub fn close() { @current = none }
