// Adding and removing no-cut times, as a company's contact.
import calls { Seen }
import server/scenarios { TestClient }
import ../../share/schedule { Schedule }
import ../no_cuts { NoCutForm }
import ./accounts { signed_in }
import ./times { weekly }

pub fn forbid(contact: TestClient, schedule: Schedule, circuit_id: Text? = none, reason: Str = "") {
  typed = NoCutForm { circuit_id, schedule, reason }
  contact.send(Server.no_cuts.add(typed, Seen.of(contact.send(Server.no_cuts.at_stake(typed)))))
}

pub fn lift_oldest(contact: TestClient) {
  contact.send(Server.no_cuts.remove(contact.send(Server.no_cuts.own())[0].id))
}

pub fn settlement() -> Schedule { weekly([:monday, :tuesday], "20:00", "06:00") }

pub fn forbid_settlement() {
  forbid(signed_in("bea"), settlement(), reason: "Overnight settlement")
}

pub const settlement_warning = "Harbor Bank has a no-cut time for all of its circuits: Mondays and Tuesdays, 20:00 until 06:00 the next day (UTC). “Overnight settlement”"
