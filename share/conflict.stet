// A cut that would leave a circuit down together with its backup, as the crew is told of it.
import ./job { Span }

// A `rival` isn't signed, so it blocks nothing yet, but only one of the two can be.
pub type Cause = own_strands | signed | under_way | rival

// `circuit` is the one that this permit cuts, and `twin` is its other path, which `permit_id` cuts.
pub data Conflict {
  cause: Cause,
  permit_id: Text,
  closure: Text,
  window: Span,
  circuit: Text,
  twin: Text,
}

pub fn Conflict.is_blocking(self) -> Bool { @cause is not :rival }
