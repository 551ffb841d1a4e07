// Reading the mail that a scene has sent.
import server/scenarios { Checkpoint, checkpoint, wait }
import ../sample { Sampler }

// Lets earlier mail go out first.
pub fn from_now() -> Checkpoint {
  wait(5s)
  checkpoint()
}

// The subject of each mail that someone has been sent, once the queue has had time to empty.
pub fn subjects(name: Str, since: Checkpoint) -> List<Text> {
  wait(5s)
  since.outgoing_calls("MAIL {name}@example.com").map(call => call.header("subject"))
}

// Each letter about one permit, as its reader and the end of its subject, such as "sam: is signed".
// The readers come in the order of `Sampler`, and then the admin.
pub fn mail_about(id: Str, since: Checkpoint, closure: Str = "Mill Street") -> List<Text> {
  (Sampler.all.map(person => Text(person.name)) + ["admin"]).flat_map(name => {
    subjects(name, since)
      .filter_map(subject => Text("{name}: {try subject.strip_prefix("{id} at {closure} ")}"))
  })
}

// The same, without the letters to customers.
pub fn crew_mail_about(id: Str, since: Checkpoint, closure: Str = "Mill Street") -> List<Text> {
  contacts = Sampler.all.filter(person => person.role is :customer)
  mail_about(id, since, closure: closure)
    .filter(line => not contacts.any(contact => line.starts_with("{contact.name}:")))
}

// The same as `mail_about`, but the test fails if there has been any other mail.
pub fn only_mail_about(id: Str, since: Checkpoint) -> List<Text> {
  found = mail_about(id, since)
  expect found.size == since.outgoing_calls("MAIL").size
  found
}
