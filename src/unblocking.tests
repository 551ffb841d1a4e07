// The mail for a permit that goes from "Blocked" to "Ready to sign".
import tasks
import server/scenarios { Checkpoint }
import ../share/job { Span }
import ./field_work
import ./helpers/accounts { set_disabled, signed_in }
import ./helpers/job_steps {
  ask, bank_job, finish_as, hand_over, reply, revise, seen_terms, send_back_as, sheet_of, sign_as,
  signed_job, start_as, the_job, withdraw_as,
}
import ./helpers/mail { from_now, mail_about, subjects }
import ./helpers/no_cut_times { forbid }
import ./helpers/scenes { in_january }
import ./helpers/times { between, night, set_clock }

with scenarios

// Tess's signed job on one strand of the bank's backup.
fn on_the_backup(fiber: Int = 1, window: Span = night(21)) -> Text {
  signed_job(window, splicer: "tess", closure_id: "yard", positions: [(1, fiber)])
}

fn ready_mail(names: [Str]) -> List<Text> { names.map(name => "{name}: is ready to sign") }

type Clearing = withdrawn | moved | dropped | added_to | consent_taken_back | no_cut | sent_back

test "its splicer and the officers hear once, however the job in its way is cleared" {
  in_january(() => {
    (other, id) = (on_the_backup(), bank_job("mill", night(21)))
    expect sheet_of(id).status is :blocked
    (clearing, since) = (each(Clearing.all), from_now())
    match clearing {
      :withdrawn => withdraw_as("tess", other)
      :moved => revise(other, [(1, 1)], night(28), name: "tess")
      :dropped => revise(other, [(3, 1)], night(21), name: "tess")
      :added_to => revise(other, [(1, 1), (3, 1)], night(21), name: "tess")
      :consent_taken_back => reply(signed_in("bea"), other, :declined("Month end."))
      :no_cut => forbid(signed_in("bea"), :once(night(21)), circuit_id: "trading_backup")
      :sent_back => send_back_as("omar", other, "No.")
    }

    expect sheet_of(id).status is :ready
    expect mail_about(id, since)
      == ready_mail(["sam", "dana", "omar"].filter(it => it != "omar" or clearing != :sent_back))
    expect since.outgoing_calls("MAIL sam@example.com")[0].body.lines() == [
      "Fault repair, Thu 21 Jan 2027 23:00 to Fri 03:00 UTC",
      "",
      "https://app.example/permits/{id}",
    ]
  })
}

test "nobody hears until the last job in its way has gone" {
  in_january(() => {
    (first, second) = (on_the_backup(fiber: 1), on_the_backup(fiber: 2))
    (id, since) = (bank_job("mill", night(21)), from_now())
    withdraw_as("tess", first)
    expect mail_about(id, since).is_empty()
    withdraw_as("tess", second)
    expect mail_about(id, since) == ready_mail(["sam", "dana", "omar"])
  })
}

test "a job that was still waiting on its owner only hears that it has every consent" {
  in_january(() => {
    others = [on_the_backup(fiber: 1), on_the_backup(fiber: 2)]
    (id, since) = (the_job(night(21)), from_now())
    for other in others { withdraw_as("tess", other) }
    expect mail_about(id, since).is_empty()
    reply(signed_in("bea"), id)
    expect mail_about(id, since) == ["sam", "dana", "omar"].map(it => "{it}: has every consent")
  })
}

test "a job that was sent back hears nothing until it's saved again, and then just that" {
  in_january(() => {
    (other, id) = (on_the_backup(), bank_job("mill", night(21)))
    send_back_as("dana", id, "Say why.")
    since = from_now()
    withdraw_as("tess", other)
    expect sheet_of(id).status is :sent_back and mail_about(id, since).is_empty()
    revise(id, [(1, 1)], night(21))
    expect sheet_of(id).status is :ready
    expect mail_about(id, since) == ["dana: has every consent", "omar: has every consent"]
  })
}

test "its new splicer hears, and not its old one, a disabled officer or whoever cleared the way" {
  in_january(() => {
    (other, id) = (signed_job(night(21), closure_id: "yard"), bank_job("mill", night(21)))
    hand_over("dana", id, "tess")
    set_disabled("omar", true)
    since = from_now()
    withdraw_as("dana", other)
    expect mail_about(id, since) == ready_mail(["tess"])
    expect subjects("sam", since) == ["{other} at Rail Yard was withdrawn"]
  })
}

test "they hear when an overrunning job is finished" {
  in_january(() => {
    other = on_the_backup(window: between("2027-01-21T19:00", "2027-01-21T23:00"))
    id = bank_job("mill", night(21))
    set_clock("2027-01-21T19:00")
    start_as("tess", other)
    set_clock("2027-01-21T23:30")
    expect sheet_of(other).status is :overrunning and sheet_of(id).status is :blocked
    since = from_now()
    finish_as("tess", other)
    expect mail_about(id, since) == ready_mail(["sam", "dana", "omar"])
  })
}

test "the officers hear when its own splicer drops the strand that blocked it" {
  in_january(() => {
    (_, id) = (on_the_backup(), ask(signed_in("sam"), "mill", [(1, 1), (1, 12)], night(21)))
    reply(signed_in("bea"), id)
    since = from_now()
    revise(id, [(1, 12)], night(21))
    expect mail_about(id, since).filter(line => line.ends_with("sign"))
      == ready_mail(["dana", "omar"])
  })
}

// The jobs lose their consents one at a time, in the order of their ids.
test "a no-cut time that takes back both jobs' consents makes neither ready" {
  in_january(() => {
    ids = [bank_job("mill", night(21)), bank_job("yard", night(21))].sorted()
    sign_as("dana", ids[each(0, 1)])
    since = from_now()
    forbid(signed_in("bea"), :once(night(21)))
    expect subjects("omar", since).is_empty()
    expect subjects("sam", since).map(it => it.ends_with("was declined by an owner"))
      == [true, true]
  })
}

// Each value of `_order` gets a run with its tasks in another order.
test "they hear once if two jobs in its way are withdrawn at once" (_order: u32) {
  in_january(() => {
    others = [on_the_backup(fiber: 1), on_the_backup(fiber: 2)]
    (id, tess, since) = (bank_job("mill", night(21)), signed_in("tess"), from_now())
    sent = others.map(other => Server.field_work.withdraw(seen_terms(other)))
    simulate(only: [], () => {
      tasks.each_index(2, i => tess.send(sent[i]))
      expect mail_about(id, since) == ready_mail(["sam", "dana", "omar"])
    })
  })
}
