import calls { Edit }
import test_tabs { css }
import server/scenarios { checkpoint, kill, move_clock, set_peer, start, wait }
import ./people { Post }
import ./planning
import ./reminders
import ./helpers/accounts { give_post, set_disabled, signed_in }
import ./helpers/job_steps {
  finish_as, plan_of, reply, revise, seen_terms, sheet_of, sign_as, start_as, the_job, withdraw_as,
}
import ./helpers/relay { Mailroom, Relay, Treatment, with_own_relay }
import ./helpers/scenes { on_sample }
import ./helpers/times { hours }

with scenarios, Relay = Mailroom()

// Whose mail the crew is told has failed, once the queue has had time to empty.
fn unreached(id: Str) -> List<Text> {
  wait(5s)
  sheet_of(id).parties.flat_map(party => party.undelivered.map(failure => failure.name))
}

const everyone: List<Text> = ["Bea Castellan", "Hugo Marsh", "Kit Abara"]

test "a letter doesn't overtake the one that it replaced, if the relay is slow to take that" {
  with_own_relay(() => {
    Relay.treat("bea", :takes_after(5s))
    id = the_job(hours(39, 43))
    wait(1s)
    Relay.treat("bea", :takes)
    withdraw_as("sam", id)
    expect Relay.taken_for("bea").is_empty()
    wait(1m)
    expect Relay.taken_for("bea")
      == ["{id} at Mill Street needs your consent", "{id} at Mill Street is called off"]
  })
}

test "the crew is shown whose mail was refused, beside their company, even after a restart"
    with test_tabs {
  with_own_relay(() => {
    for name in ["bea", "kit"] { Relay.treat(name, :refuses) }
    (since, id) = (checkpoint(), the_job(hours(39, 43)))
    wait(5s)
    expect since.was_logged("gave up on a letter: the mail was refused (550")
    if each(false, true) {
      kill()
      start([])
    }

    tab = signed_in(each("sam", "dana")).open_tab("/permits/{id}")
    expect tab.texts(css(".asked .undelivered small"))
      == ["Mail to Bea Castellan wasn't delivered", "Mon 1 Mar, 09:00 · Call 555-0141"]
    expect tab.texts(css(".warned .party strong")) == ["St. Brigid's Hospital", "Kestrel Mobile"]
    expect tab.texts(css(".warned .party:last-child .undelivered small"))
      == ["Mail to Kit Abara wasn't delivered", "Mon 1 Mar, 09:00 · Call 555-0190"]
    expect tab.count(css(".undelivered")) == 2
    expect tab.texts(css(".log li")).size == 1
    expect Relay.taken_for("hugo") == ["{id} at Mill Street opens a tray that your circuit shares"]
  })
}

test "a line goes with a later letter or an answer, and comes back with a later failure"
    with test_tabs {
  with_own_relay(() => {
    for name in ["bea", "kit"] { Relay.treat(name, :refuses) }
    (sam, id) = (signed_in("sam"), the_job(hours(39, 43)))
    expect unreached(id) == ["Bea Castellan", "Kit Abara"]
    Relay.treat("bea", :takes)
    sam.send(Server.reminders.send(id, "bank"))
    expect unreached(id) == ["Kit Abara"]
    reply(signed_in("kit"), id, :acknowledged)
    expect unreached(id).is_empty()

    move_clock(2h)
    tab = sam.open_tab("/permits/{id}")
    reply(signed_in("bea"), id)
    sign_as("dana", id)
    expect unreached(id) == ["Kit Abara"] and sheet_of(id).status is :signed
    expect tab.texts(css(".warned .party:last-child .status")) == ["Seen"]
    expect tab.texts(css(".warned .party:last-child .undelivered small"))
      == ["Mail to Kit Abara wasn't delivered", "Mon 1 Mar, 11:00 · Call 555-0190"]

    withdraw_as("sam", id)
    expect unreached(id).is_empty() and tab.count(css(".undelivered")) == 0
  })
}

test "mail is tried for three days before the crew is told, however the relay has failed" {
  on_sample(() => {
    set_peer("smtp", each(:down, :stall, :drop, :status(451)))
    (id, began) = (the_job(hours(249, 253)), Clock.now())
    wait(48h)
    expect unreached(id).is_empty()
    wait(48h)
    expect unreached(id) == everyone
    for party in sheet_of(id).parties { expect 72h <= party.undelivered[0].at - began < 76h }

    set_disabled("kit", true)
    expect unreached(id) == ["Bea Castellan", "Hugo Marsh"]
  })
}

test "a letter that's given up while the relay hangs is a failure too" {
  with_own_relay(() => {
    Relay.treat("bea", :hangs)
    id = the_job(hours(249, 253))
    wait(96h)
    expect unreached(id) == ["Bea Castellan"]
  })
}

test "so is one to an address that the relay can't be given" {
  with_own_relay(() => {
    at_bank = Post { role: :customer, company_id: "bank" }
    signed_in("admin").send(Server.people.invite("Zoë", "zoë@example.com", at_bank))
    expect unreached(the_job(hours(39, 43))) == ["Zoë"]
  })
}

test "letters that are replaced while the relay is down aren't failures" {
  on_sample(() => {
    set_peer("smtp", :down)
    id = the_job(hours(249, 253))
    wait(30m)
    revise(id, [(1, 1)], hours(273, 277))
    expect unreached(id).is_empty()
    wait(30m)
    set_peer("smtp", :ok)
    for _ in 0..4 {
      expect unreached(id).is_empty()
      wait(24h, jumps: 20)
    }

    expect unreached(id).is_empty()
  })
}

test "a letter isn't given up unseen if its three days end during a try, or a restart" {
  with_own_relay(() => {
    Relay.treat("bea", :hangs)
    id = the_job(hours(249, 253))
    wait(90s)  // The first try has timed out, and the second has begun.
    is_restarted = each(false, true)
    if is_restarted { kill() }
    move_clock(73h)
    if is_restarted { start([]) }
    wait(30m)
    expect unreached(id) == ["Bea Castellan"]
  })
}

test "a letter that's replaced on its way is no failure if it's refused, and counts if it's taken" {
  with_own_relay(() => {
    Relay.treat("bea", :refuses_after(5s))
    Relay.treat("kit", :refuses)
    id = the_job(hours(39, 43))
    wait(1s)
    Relay.treat("bea", :defers)
    Relay.treat("kit", :takes_after(20s))
    revise(id, [(1, 1)], hours(47, 51))
    expect unreached(id) == ["Kit Abara"]

    Relay.treat("kit", :defers)
    revise(id, [(1, 1)], hours(71, 75))
    wait(1m)
    expect unreached(id).is_empty() and Relay.taken_for("kit").size == 1
  })
}

test "each contact has their own line for each permit, and a colleague's answer clears them" {
  with_own_relay(() => {
    give_post("alma", Post { role: :customer, company_id: "bank" })
    for name in ["bea", "alma"] { Relay.treat(name, :refuses) }
    (first, second) = (the_job(hours(39, 43)), the_job(hours(63, 67)))
    expect unreached(first).sorted() == ["Alma Reyes", "Bea Castellan"]
    Relay.treat("alma", :takes)
    signed_in("sam").send(Server.reminders.send(first, "bank"))
    expect unreached(first) == ["Bea Castellan"]
    reply(signed_in("alma"), first, :declined("No."))
    expect unreached(first).is_empty()
    expect unreached(second).sorted() == ["Alma Reyes", "Bea Castellan"]
  })
}

test "a line doesn't follow a contact to another company, or come back with them" {
  with_own_relay(() => {
    Relay.treat("kit", each(:refuses, :refuses_after(3s)))
    id = the_job(hours(39, 43))
    wait(1s)
    for company_id in ["hospital", "mobile"] {
      give_post("kit", Post { role: :customer, company_id })
      expect unreached(id).is_empty()
    }
  })
}

test "a line is only shown while the permit touches that company, and is open" {
  with_own_relay(() => {
    Relay.treat("kit", :refuses)
    id = the_job(hours(39, 43))
    give_post("kit", Post { role: :customer, company_id: "mobile" })
    expect unreached(id) == ["Kit Abara"]
    revise(id, [(2, 12)], hours(39, 43))
    expect unreached(id).is_empty()

    Relay.treat("kit", :defers)
    revise(id, [(1, 12)], hours(39, 43))
    sign_as("dana", id)
    move_clock(30h)
    start_as("sam", id)
    expect unreached(id) == ["Kit Abara"]
    finish_as("sam", id)
    expect unreached(id).is_empty()
  })
}

test "a letter that the last release queued is still known to be about its permit" {
  saved = `{"user_id":"kit","subject":"LCP-60BB0E at Mill Street is approved","body":"","path":""}`
  expect json.decode_saved<Envelope>(saved).about() == "LCP-60BB0E"
}

type Turn = refuse | defer | mend | move | answer | leave

// Kit's line, by the ticket's words. A letter is waiting while the relay puts it off.
data Model { failed_in_hour: Int? = none, is_waiting: Bool = false }

test "after any run of letters, answers and moves, a line has the latest failure that still counts" (
  turns: [Turn; 12],
) {
  with_own_relay(() => {
    (id, sam, kit) = (the_job(hours(240, 244)), signed_in("sam"), signed_in("kit"))
    var model = Model {}, relay = Treatment.takes
    wait(5s)
    for hour, turn in turns {
      match turn {
        :refuse => relay = :refuses
        :mend => relay = :takes
        :defer => relay = :defers
        :move => {
          plan = plan_of([(1, 1)], hours(241 + hour, 245 + hour))
          sam.send(Server.planning.revise(seen_terms(id), plan))
          model.is_waiting = true
        }
        :answer => {
          reply(kit, id, :acknowledged)
          model.failed_in_hour = none
        }
        :leave => {
          for company_id in ["hospital", "mobile"] {
            give_post("kit", Post { role: :customer, company_id })
          }

          model = Model {}
        }
      }

      Relay.treat("kit", relay)
      move_clock(20m)
      wait(5s)
      if model.is_waiting and relay is not :defers {
        model = Model { failed_in_hour: if relay is :refuses { 9 + hour } else { none } }
      }

      shown = sheet_of(id).parties.flat_map(party => party.undelivered)
      expect shown.map(it => (it.at - hours(0, 1).start).ms() / 3_600_000)
        == if model.failed_in_hour is some(at) { [at] } else { [] }
      move_clock(40m)
    }
  })
}
