import test_tabs { css }
import server/scenarios { checkpoint, kill, move_clock, set_peer, start, wait }
import ./account { signed_in }
import ./field_work { withdraw_as }
import ./notices { reply }
import ./people { id_of }
import ./permit { hours }
import ./planning { ask, sheet_of }
import ./preview { revise }
import ./relay { Mailroom, Relay, with_own_relay }
import ./sample { on_sample }
import ./signing { sign_as }
import ./reminders

with scenarios, Relay = Mailroom()

// It asks Harbor Bank, and warns St. Brigid's Hospital and Kestrel Mobile.
fn the_job(start: Int = 39) -> Text {
  ask(signed_in("sam"), "mill", [(1, 1)], hours(start, start + 4))
}

// Whose mail the crew is told has failed, once the queue has had time to empty.
fn unreached(id: Str) -> List<Text> {
  wait(5s)
  sheet_of(id).parties.flat_map(party => party.undelivered.map(failure => failure.name))
}

const everyone: List<Text> = ["Bea Castellan", "Hugo Marsh", "Kit Abara"]

test "a letter doesn't overtake the one that it replaced, if the relay is slow to take that" {
  with_own_relay(() => {
    Relay.treat("bea", :takes_after(5s))
    id = the_job()
    wait(1s)
    Relay.treat("bea", :takes)
    withdraw_as("sam", id)
    expect Relay.taken_for("bea").is_empty()
    wait(1m)
    expect Relay.taken_for("bea")
      == ["{id} at Mill Street needs your consent", "{id} at Mill Street is called off"]
  })
}

test "the crew is shown whose mail was refused, beside their company, even after a restart"
    with test_tabs {
  with_own_relay(() => {
    for name in ["bea", "kit"] { Relay.treat(name, :refuses) }
    (since, id) = (checkpoint(), the_job())
    wait(5s)
    expect since.was_logged("gave up on a letter: the mail was refused (550")
    if each(false, true) {
      kill()
      start([])
    }

    tab = signed_in(each("sam", "dana")).open_tab("/permits/{id}")
    expect tab.texts(css(".asked .undelivered small"))
      == ["Mail to Bea Castellan wasn't delivered", "Mon 1 Mar, 09:00 · Call 555-0141"]
    expect tab.texts(css(".warned .party strong")) == ["St. Brigid's Hospital", "Kestrel Mobile"]
    expect tab.texts(css(".warned .party:last-child .undelivered small"))
      == ["Mail to Kit Abara wasn't delivered", "Mon 1 Mar, 09:00 · Call 555-0190"]
    expect tab.count(css(".undelivered")) == 2
    expect tab.texts(css(".log li")).size == 1
    expect Relay.taken_for("hugo") == ["{id} at Mill Street opens a tray that your circuit shares"]
  })
}

test "a line goes with a later letter or an answer, and comes back with a later failure"
    with test_tabs {
  with_own_relay(() => {
    for name in ["bea", "kit"] { Relay.treat(name, :refuses) }
    (sam, id) = (signed_in("sam"), the_job())
    expect unreached(id) == ["Bea Castellan", "Kit Abara"]
    Relay.treat("bea", :takes)
    sam.send(Server.reminders.send(id, "bank"))
    expect unreached(id) == ["Kit Abara"]
    reply(signed_in("kit"), id, :acknowledged)
    expect unreached(id).is_empty()

    move_clock(2h)
    tab = sam.open_tab("/permits/{id}")
    reply(signed_in("bea"), id)
    sign_as("dana", id)
    expect unreached(id) == ["Kit Abara"] and sheet_of(id).status is :signed
    expect tab.texts(css(".warned .party:last-child .status")) == ["Seen"]
    expect tab.texts(css(".warned .party:last-child .undelivered small"))
      == ["Mail to Kit Abara wasn't delivered", "Mon 1 Mar, 11:00 · Call 555-0190"]

    withdraw_as("sam", id)
    expect unreached(id).is_empty() and tab.count(css(".undelivered")) == 0
  })
}

test "mail is tried for three days before the crew is told, however the relay has failed" {
  on_sample(() => {
    set_peer("smtp", each(:down, :stall, :drop, :status(451)))
    (id, began) = (the_job(start: 249), Clock.now())
    wait(48h)
    expect unreached(id).is_empty()
    wait(48h)
    expect unreached(id) == everyone
    for party in sheet_of(id).parties { expect 72h <= party.undelivered[0].at - began < 76h }

    admin = signed_in("admin")
    admin.send(Server.people.set_disabled(id_of(admin, "kit"), true))
    expect unreached(id) == ["Bea Castellan", "Hugo Marsh"]
  })
}

test "a letter that's given up while the relay hangs is a failure too" {
  with_own_relay(() => {
    Relay.treat("bea", :hangs)
    id = the_job(start: 249)
    wait(96h)
    expect unreached(id) == ["Bea Castellan"]
  })
}

test "letters that are replaced while the relay is down aren't failures" {
  on_sample(() => {
    set_peer("smtp", :down)
    id = the_job(start: 249)
    wait(30m)
    revise(id, [(1, 1)], hours(273, 277))
    expect unreached(id).is_empty()
    wait(30m)
    set_peer("smtp", :ok)
    for _ in 0..4 {
      expect unreached(id).is_empty()
      wait(24h, jumps: 20)
    }

    expect unreached(id).is_empty()
  })
}
