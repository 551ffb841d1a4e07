// Adding a no-cut time when a job that runs into it already has the owner's consent.
import calls { Edit, ExportCall, Seen }
import tasks
import test_tabs { css }
import server/scenarios { TestClient, wait }
import ../share/schedule { Schedule }
import ./field_work
import ./no_cuts { NoCutForm }
import ./notices
import ./people { Post }
import ./signing
import ./helpers/accounts { give_post, joined, signed_in }
import ./helpers/job_steps {
  answer_to, ask, bank_job, log_of, reply, revise, seen_terms, sheet_of, sign_as, signed_job,
  start_as, the_job, withdraw_as,
}
import ./helpers/mail { from_now, subjects }
import ./helpers/no_cut_times { forbid, forbid_settlement, lift_oldest, settlement }
import ./helpers/pages { fill_in_once }
import ./helpers/scenes { in_january }
import ./helpers/times { between, night, set_clock }

with scenarios

fn for_all(schedule: Schedule) -> NoCutForm { NoCutForm { circuit_id: none, schedule, reason: "" } }

fn ids_at_stake(typed: NoCutForm) -> List<Text> {
  signed_in("bea").send(Server.no_cuts.at_stake(typed)).map(stake => stake.id)
}

// The call that confirms a time, for the jobs that they're shown now.
fn adding(contact: TestClient, schedule: Schedule) -> ExportCall<()> {
  shown = contact.send(Server.no_cuts.at_stake(for_all(schedule)))
  Server.no_cuts.add(for_all(schedule), Seen.of(shown))
}

fn is_taken_back(id: Str) -> Bool {
  shown = sheet_of(id)
  shown.status is :declined
    and shown.decision is :pending
    and shown.parties[0].verdict == :declined("No-cut time")
}

test "a new time takes a consent back once its job has been shown, with the usual log and mail"
    with test_tabs {
  in_january(() => {
    (id, tab) = (signed_job(night(21)), signed_in("bea").open_tab("/circuits"))
    since = from_now()
    fill_in_once(tab, "2027-01-22T03:00", "2027-01-22T06:00")
    tab.type("Covers", "trading")
    tab.click("Continue")
    expect tab.is_visible("This takes back no consent to any job.")
    tab.click("Back")
    tab.type("Starts", "2027-01-22T02:59")
    tab.click("Continue")
    expect tab.is_visible("Trading floor A: Fri 22 Jan, 02:59–06:00")
    expect tab.has_text(css(".review li"), "Fault repair at Mill Street")
    expect tab.texts(css(".review li small")) == ["{id}, Thu 21 Jan, 23:00 – Fri 03:00"]
    expect sheet_of(id).status is :signed

    tab.click("Add")
    expect is_taken_back(id) and tab.count(css("dialog")) == 0
    expect log_of(id)[..2]
      == ["The signature was canceled", "Bea Castellan declined for Harbor Bank"]
    expect subjects("sam", since) == ["{id} at Mill Street was declined by an owner"]
    for name in ["hugo", "kit"] {
      expect subjects(name, since) == ["{id} at Mill Street is no longer approved"]
    }

    expect since.outgoing_calls("MAIL").size == 3
    lift_oldest(signed_in("bea"))
    expect is_taken_back(id)
    reply(signed_in("bea"), id)
    expect sheet_of(id).status is :ready
  })
}

test "a job is left alone if the time only touches it or is for another circuit, or it's under way" {
  in_january(() => {
    (start, circuit_id, is_started) = each(
      ("03:00", "trading", false),
      ("02:59", "trading_backup", false),
      ("02:59", "trading", true),
    )
    id = signed_job(night(21))
    set_clock("2027-01-21T23:00")
    if is_started { start_as("sam", id) }
    (was, log, since) = (sheet_of(id), log_of(id), from_now())
    schedule = Schedule.once(between("2027-01-22T{start}", "2027-01-22T06:00"))
    expect ids_at_stake(NoCutForm { circuit_id, schedule, reason: "" }).is_empty()
    forbid(signed_in("bea"), schedule, circuit_id: circuit_id)
    wait(5s)
    expect sheet_of(id) == was and log_of(id) == log and since.outgoing_calls("MAIL").is_empty()
  })
}

test "it takes back each consent that it runs into, and touches no other answer or job" {
  in_january(() => {
    (sam, bea) = (signed_in("sam"), signed_in("bea"))
    (later, missed, withdrawn) =
      (signed_job(night(26)), signed_job(night(11)), signed_job(night(19)))
    shared = ask(sam, "bridge", [(1, 1), (1, 3)], night(18))
    for name in ["bea", "hugo"] { reply(signed_in(name), shared) }
    (declined, warned) = (the_job(night(18)), ask(sam, "mill", [(1, 3)], night(18)))
    reply(bea, declined, :declined("Month end."))
    reply(bea, warned, :acknowledged)
    withdraw_as("sam", withdrawn)
    others = [missed, withdrawn, declined, warned, the_job(night(25)), signed_job(night(20))]
    set_clock("2027-01-12T03:00")
    logs = others.map(id => log_of(id))

    expect ids_at_stake(for_all(settlement())) == [copy shared, copy later]
    forbid_settlement()
    expect is_taken_back(shared) and is_taken_back(later)
    expect sheet_of(shared).parties[1].verdict == :consented
    expect others.map(id => log_of(id)) == logs
  })
}

test "a time that's added again is a new one, and takes an exception back even after 20 answers" {
  in_january(() => {
    forbid_settlement()
    (bea, id) = (signed_in("bea"), the_job(night(18)))
    for _ in 0..each(1, 10) {
      reply(bea, id, :declined("No."))
      reply(bea, id)
    }

    sign_as("dana", id)
    lift_oldest(bea)
    expect sheet_of(id).status is :signed and ids_at_stake(for_all(settlement())) == [copy id]
    forbid_settlement()
    expect is_taken_back(id) and not sheet_of(id).parties[0].is_exception
  })
}

// ## At the same time

fn second_contact() -> TestClient {
  ben = joined("ben")
  give_post("ben", Post { role: :customer, company_id: "bank" })
  ben
}

fn has_time() -> Bool { not signed_in("bea").send(Server.no_cuts.own()).is_empty() }

test "nothing is saved if a job has joined the list, left it or been moved" {
  in_january(() => {
    (ben, id) = (second_contact(), bank_job("mill", night(18)))
    confirming = adding(ben, settlement())
    match each(0..3) {
      0 => _ = bank_job("yard", night(25))
      1 => withdraw_as("sam", id)
      else => {
        revise(id, [(1, 1)], night(19))
        reply(signed_in("bea"), id)
      }
    }

    expect ben.send(confirming) fails e and e.code == "changed_elsewhere"
    expect not has_time() and sheet_of(id).parties[0].verdict == :consented
  })
}

test "a contact who was shown no jobs is stopped, and shown the one that has been consented to"
    with test_tabs {
  in_january(() => {
    (tab, id) = (second_contact().open_tab("/circuits"), the_job(night(18)))
    fill_in_once(tab, "2027-01-18T00:00", "2027-01-20T00:00")
    tab.click("Continue")
    if each(true, false) {
      reply(signed_in("bea"), id)
      wait(3s)
      tab.click("Add")
    } else {
      tab.set_network(:late_request(5s))
      tab.click("Add")
      reply(signed_in("bea"), id)
      tab.set_network(:ok)
      wait(10s)
    }

    expect tab.has_text(css("dialog"), "changed since") and tab.count(css(".review li")) == 1
    expect not has_time() and sheet_of(id).status is :ready
    tab.click("Add")
    expect has_time() and is_taken_back(id)
  })
}

// Whether each call was accepted. Each value of a test's `_order` runs them in another order.
fn race(first: (TestClient, ExportCall<()>), second: (TestClient, ExportCall<()>)) -> List<Bool> {
  statuses = tasks.map_index(2, i => {
    (client, call) = if i == 0 { first } else { second }
    client.post_call(call).status()
  })

  expect statuses.all(status => status < 500)
  statuses.map(status => status == 200)
}

test "of a plain consent and a time that's added at once, just one is saved" (_order: u32) {
  in_january(() => {
    (bea, ben, id) = (signed_in("bea"), second_contact(), the_job(night(18)))
    (consent, confirming) = (answer_to(bea.send(Server.notices.one(id))), adding(ben, settlement()))
    simulate(only: [], () => {
      accepted = race((bea, consent), (ben, confirming))
      expect accepted[0] != accepted[1]
      expect accepted == [sheet_of(id).status is :ready, has_time()]
    })
  })
}

test "a time that's added as the job is signed leaves it declined and unsigned" (_order: u32) {
  in_january(() => {
    (bea, dana, id) = (signed_in("bea"), signed_in("dana"), bank_job("mill", night(18)))
    (signature, confirming) = (Server.signing.sign(seen_terms(id)), adding(bea, settlement()))
    simulate(only: [], () => {
      expect race((dana, signature), (bea, confirming))[1]
      expect is_taken_back(id)
    })
  })
}

test "of a start and a time that's added at once, just one is saved" (_order: u32) {
  in_january(() => {
    id = signed_job(night(18))
    set_clock("2027-01-18T23:00")
    (sam, bea) = (signed_in("sam"), signed_in("bea"))
    (starting, confirming) = (Server.field_work.start(seen_terms(id)), adding(bea, settlement()))
    simulate(only: [], () => {
      accepted = race((sam, starting), (bea, confirming))
      expect accepted[0] != accepted[1] and accepted[1] == has_time()
      expect accepted == [sheet_of(id).status is :under_way, is_taken_back(id)]
    })
  })
}
