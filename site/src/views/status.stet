import ../rules/slowdown { Status }

pub table status_label(status: Status) -> Str {
  :open        => "Open"
  :pinned      => "Pinned"
  :unconfirmed => "Unconfirmed"
  :recovered   => "Recovered"
}

pub view StatusBadge(status: Status) {
  <span class="badge finding is-{status.name}">{status_label(status)}</span>
}
