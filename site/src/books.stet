// The overtime limits that are saved in this browser. They're kept apart from the days, so no edit
// or Undo can reach them.
import storage
import time { Date }
import ./harvest
import ./rules/ledger { Ledger, OwnLimit }
import ./rules/overtime { Limit }

// Each is saved under its week.
live limits = storage.records<OwnLimit>("limits", shows_notice: false)

// A limit that's tried on the sample day isn't saved, or real weeks would follow it.
var sample_limits: List<OwnLimit> = []

pub live is_loading = @limits.is_loading
pub live cannot_save = @limits.is_unavailable or @limits.has_failed
pub live unreadable_limits = @limits.unreadable.filter_map(key => Date.parse(key))

pub live current = Ledger {
  limits: if harvest.is_sample { @sample_limits } else { @limits.all.values() },
}

pub fn set_limit(week: Date, limit: Limit) {
  own = OwnLimit { week, limit }
  if harvest.is_sample { @sample_limits = [own] } else { @limits.set("{week}", own) }
}
