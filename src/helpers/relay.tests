// A mail relay for scenes. Stet's own treats every address alike, and lists a letter when it's read
// and not when it's taken, so it can't show one letter overtaking another.
import net
import streams
import tasks
import server/scenarios
import ../main
import ../sample
import ./accounts { signed_in }

// What the relay does with a letter. It refuses, defers or hangs as it's given the address, and
// waits to take a letter once it has read all of it.
pub type Treatment =
  | takes
  | takes_after(Duration)
  | refuses
  | refuses_after(Duration)
  | defers
  | hangs

pub shared port Relay = Mailroom { treat, treatment_of, accept, taken_for }

// Both are by the part of the address before its @.
pub type Mailroom {
  treatments: Map<Text, Treatment> = Map(),
  subjects: Map<Text, List<Text>> = Map(),
}

pub fn Mailroom.new() -> Mailroom { Mailroom {} }

// This goes for the letters that begin from now on.
pub fn Mailroom.treat(edit self, name: Str, treatment: Treatment) { @treatments[name] = treatment }

pub fn Mailroom.treatment_of(self, name: Str) -> Treatment { @treatments.get(name) else :takes }

pub fn Mailroom.accept(edit self, name: Str, subject: Str) {
  @subjects.get_or_insert(name, []).push(subject)
}

// The subjects of someone's letters, in the order that they were taken.
pub fn Mailroom.taken_for(self, name: Str) -> List<Text> { @subjects.get(name) else [] }

// Runs a scene on a server that has the sample network, and sends its mail to this relay.
pub fn with_own_relay(scene: fn()) {
  scenarios.run(main.main, settings: main.settings_for("127.0.0.1:2525"), beside: serve, () => {
    signed_in("admin").send(Server.sample.load("a-password", false, 0))
    scene()
  })
}

fn serve() {
  listener = net.listen("127.0.0.1", 2525) catch _ { panic("the relay's port is free") }

  // The server hangs up if it's killed, or tires of waiting.
  tasks.workers(() => listener.next_client(), client => converse(client) catch _ {})
}

fn converse(client: net.Conn) {
  var lines = streams.LineReader.new(1_000), name = "", treatment = Treatment.takes
  client.add("220 relay\r\n")
  while client.next_line(edit lines) {
    command = lines.line().utf8_lossy()
    if command.strip_prefix("RCPT TO:<") is some(address) {
      name = Text(address.cut('@').0)
      treatment = Relay.treatment_of(name)
      if treatment is :refuses_after(delay) { _ = tasks.sleep(delay) }
      match treatment {
        :takes | :takes_after(_) => client.add("250 ok\r\n")
        :refuses | :refuses_after(_) => client.add("550 5.1.1 no such mailbox\r\n")
        :defers => client.add("451 4.3.0 try later\r\n")
        :hangs => {}
      }
    } else if command == "DATA" {
      client.add("354 go on\r\n")
      subject = read_subject(client, edit lines)
      if treatment is :takes_after(delay) { _ = tasks.sleep(delay) }
      Relay.accept(name, subject)
      client.add("250 taken\r\n")
    } else {
      client.add("250 ok\r\n")
    }
  }
}

// Reads a letter to its end.
fn read_subject(client: net.Conn, edit lines: streams.LineReader) -> Text {
  var subject = ""
  while client.next_line(edit lines) and lines.line() != "." {
    if lines.line().strip_prefix("Subject: ") is some(words) { subject = words.utf8_lossy() }
  }

  subject
}
