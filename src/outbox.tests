import server/scenarios { wait }
import ./account { signed_in }
import ./field_work { withdraw_as }
import ./permit { hours }
import ./planning { ask }
import ./relay { Mailroom, Relay, with_own_relay }

with scenarios, Relay = Mailroom()

// It asks Harbor Bank, and warns St. Brigid's Hospital and Kestrel Mobile.
fn the_job() -> Text { ask(signed_in("sam"), "mill", [(1, 1)], hours(39, 43)) }

test "a letter doesn't overtake the one that it replaced, if the relay is slow to take that" {
  with_own_relay(() => {
    Relay.treat("bea", :takes_after(5s))
    id = the_job()
    wait(1s)
    Relay.treat("bea", :takes)
    withdraw_as("sam", id)
    expect Relay.taken_for("bea").is_empty()
    wait(1m)
    expect Relay.taken_for("bea")
      == ["{id} at Mill Street needs your consent", "{id} at Mill Street is called off"]
  })
}
