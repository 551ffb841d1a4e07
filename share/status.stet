// Where a permit stands, as the crew is told it.
pub table Status | label: Str          | tone: Literal {
  waiting        | "Waiting on owners" | "warning"
  declined       | "Declined"          | "danger"
  ready          | "Ready to sign"     | "primary"
  blocked        | "Blocked"           | "danger"
  sent_back      | "Sent back"         | "danger"
  signed         | "Signed"            | "success"
  under_way      | "Closure open"      | "hue-4"
  overrunning    | "Overrunning"       | "danger"
  lapsed         | "Window missed"     | "muted"
  finished       | "Finished"          | "muted"
  withdrawn      | "Withdrawn"         | "muted"
}

// The same, as a customer is told it. "Proposed" covers every reason that a permit isn't signed,
// since "waiting on owners" would tell someone who has agreed that there's another.
pub table Phase | label: Str     | tone: Literal {
  proposed      | "Proposed"     | "warning"
  scheduled     | "Scheduled"    | "success"
  under_way     | "In progress"  | "hue-4"
  lapsed        | "Didn't start" | "muted"
  finished      | "Finished"     | "muted"
  withdrawn     | "Called off"   | "muted"
}
