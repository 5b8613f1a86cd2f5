import ../rules/slowdown { Status }

pub table status_label(status: Status) -> Str {
  :open        => "Open"
  :pinned      => "Pinned"
  :unconfirmed => "Unconfirmed"
  :recovered   => "Recovered"
}

pub table status_meaning(status: Status) -> Str {
  :open        => "Slower, with several suspect builds"
  :pinned      => "Slower, and traced to one build"
  :unconfirmed => "Rests on a single run so far"
  :recovered   => "The speed came back"
}

pub view StatusBadge(status: Status) {
  <span class="badge finding is-{status.name}" data-tip={status_meaning(status)}>
    {status_label(status)}
  </span>
}
