// Reading the mail that a scene has sent.
import server/scenarios { Checkpoint, checkpoint, wait }

// Lets earlier mail go out first.
pub fn from_now() -> Checkpoint {
  wait(5s)
  checkpoint()
}

// The subject of each mail that someone has been sent, once the queue has had time to empty.
pub fn subjects(name: Str, since: Checkpoint) -> List<Text> {
  wait(5s)
  since.outgoing_calls("MAIL {name}@example.com").map(call => call.header("subject"))
}
