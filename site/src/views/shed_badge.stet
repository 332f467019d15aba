import ../rules/shed { Verdict }

pub view ShedBadge(verdict: Verdict) {
  match verdict {
    :unpicked => <span class="badge">"Not picked"</span>
    :waiting => <span class="badge">"No receipts yet"</span>
    :agrees => <span class="badge success">"Shed agrees"</span>
    :shed_has_fewer(bins) => <span class="badge danger">"Shed is {bins} short"</span>
    :shed_has_more(bins) => <span class="badge warning">"Shed is {bins} over"</span>
  }
}
