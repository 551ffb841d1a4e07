// Where a permit stands, as the crew is told it.
pub table Status | label: Str          | tone: Literal {
  waiting        | "Waiting on owners" | "warning"
  declined       | "Declined"          | "danger"
  ready          | "Ready to sign"     | "primary"
  sent_back      | "Sent back"         | "danger"
  signed         | "Signed"            | "success"
  under_way      | "Closure open"      | "hue-4"
  overrunning    | "Overrunning"       | "danger"
  lapsed         | "Window missed"     | "muted"
  finished       | "Finished"          | "muted"
  withdrawn      | "Withdrawn"         | "muted"
}
