import server/scenarios { anonymous, kill, start, TestClient }
import ./account { signed_in }
import ./permit { hours, marked }
import ./sample { on_sample }
import ./sheet { Sheet }

with scenarios

pub fn plan_of(positions: [(Int, Int)], window: Span, notes: Str = "") -> Plan {
  Plan { strands: marked(positions), window, notes }
}

pub fn ask(splicer: TestClient, closure_id: Str, positions: [(Int, Int)], window: Span) -> Text {
  splicer.send(Server.planning.request(closure_id, :repair, plan_of(positions, window)))
}

pub fn sheet_of(id: Str) -> Sheet { signed_in("admin").send(Server.sheet.one(id)) }

test "the strands decide who is asked and who is warned" {
  on_sample(() => {
    found = sheet_of(ask(signed_in("sam"), "mill", [(1, 2), (1, 1), (1, 1), (2, 9)], hours(23, 27)))
    expect found.terms.plan.strands == marked([(1, 1), (1, 2), (2, 9)])
    expect found.status is :waiting
    expect found.parties.map(it => "{it.company.name} {it.is_asked} {it.circuits.join(", ")}") == [
      "Harbor Bank true Trading floor A",
      "City Transit true Platform cameras",
      "St. Brigid's Hospital false Imaging link A",
      "Kestrel Mobile false Dock mast",
      "Alder College false Campus uplink",
    ]
  })
}

test "a request for spare strands goes straight to the duty officer" {
  on_sample(() => {
    expect sheet_of(ask(signed_in("sam"), "mill", [(1, 12)], hours(23, 27))).status is :ready
  })
}

test "a request that makes no sense is refused, with the reason" {
  on_sample(() => {
    sam = signed_in("sam")
    for (plan, reason) in [
      (plan_of([], hours(23, 27)), "Mark at least one strand to cut."),
      (plan_of([(3, 1)], hours(23, 27)), "That closure has only 2 trays."),
      (plan_of([(1, 1)], hours(8, 12)), "That window has already begun. Choose a later one."),
      (plan_of([(1, 1)], hours(23, 48)), "A window can last up to 24 hours."),
      (plan_of([(1, 1)], hours(9_000, 9_001)), "Choose a window within a year."),
    ] {
      expect sam.send(Server.planning.request("gate", :repair, plan)) fails e
        and e.message == reason
    }

    expect ask(sam, "nowhere", [(1, 1)], hours(23, 27)) fails e and e.kind is :not_found
  })
}

test "only a splicer requests a permit, and only the crew reads one" {
  on_sample(() => {
    for name in ["dana", "admin", "bea"] {
      expect ask(signed_in(name), "mill", [(1, 1)], hours(23, 27)) fails e and e.kind is :forbidden
    }

    id = ask(signed_in("sam"), "mill", [(1, 1)], hours(23, 27))
    expect signed_in("bea").send(Server.sheet.one(id)) fails e and e.kind is :forbidden
    expect anonymous().send(Server.sheet.one(id)) fails e and e.kind is :signed_out
  })
}

test "a request that's sent again after a restart is saved once" {
  on_sample(() => {
    sam = signed_in("sam").with_header("idempotency-key", "k1")
    id = ask(sam, "mill", [(1, 1)], hours(23, 27))
    kill()
    start([])
    expect ask(sam, "mill", [(1, 1)], hours(23, 27)) == id
    expect sheet_of(id).closure == "Mill Street"
  })
}
