import calls { Edit }
import server/scenarios { Checkpoint, checkpoint, last_as_reply, set_peer, wait }
import ./notice { notice_of }
import ./notices
import ./people { Post }
import ./planning
import ./reminders
import ./signing
import ./helpers/accounts { id_of, signed_in }
import ./helpers/job_steps {
  ask, bank_job, reply, revise, seen_terms, sign_as, the_job, withdraw_as,
}
import ./helpers/mail { from_now, subjects }
import ./helpers/rows { marked, requested }
import ./helpers/scenes { on_sample }
import ./helpers/times { hours }

with scenarios

test "a request asks and warns by mail, and tells each owner only of their own strands" {
  on_sample(() => {
    since = checkpoint()
    id = ask(signed_in("sam"), "mill", [(1, 1), (1, 2), (1, 3)], hours(23, 27))
    expect subjects("bea", since) == ["{id} at Mill Street needs your consent"]
    expect subjects("kit", since) == ["{id} at Mill Street opens a tray that your circuit shares"]
    for name in ["tran", "sam", "dana"] { expect subjects(name, since).is_empty() }
    expect since.outgoing_calls("MAIL hugo@example.com")[0].body.lines() == [
      "Fault repair, Mon 1 Mar 2027 23:00 to Tue 03:00 UTC",
      "It isn't approved.",
      "",
      "Cut: Imaging link A, tray 1 green",
      "At risk: Imaging link A, tray 1 brown",
      "",
      "https://app.example/jobs/{id}",
    ]
  })
}

test "a customer gets no mail when another's strands or answer change" {
  on_sample(() => {
    (id, since) = (bank_job("mill", hours(23, 27)), from_now())
    revise(id, [(1, 1), (2, 9)], hours(23, 27))
    reply(signed_in("tran"), id, :declined("No."))
    expect subjects("sam", since) == ["{id} at Mill Street was declined by an owner"]
    revise(id, [(1, 1)], hours(23, 27))
    expect subjects("tran", since).last() == "{id} at Mill Street no longer touches your circuits"
    expect subjects("bea", since).is_empty()
  })
}

test "the officers hear when it's their turn, and the rest hear what comes of it" {
  on_sample(() => {
    (id, since) = (the_job(hours(23, 27)), from_now())
    reply(signed_in("bea"), id)
    expect subjects("omar", since) == ["{id} at Mill Street has every consent"]
    sign_as("dana", id)
    expect subjects("sam", since).last() == "{id} at Mill Street is signed"
    revise(id, [(1, 1)], hours(47, 51))
    wait(5s)
    withdraw_as("sam", id)
    expect subjects("bea", since) == ["is approved", "needs your consent", "is called off"].map(
      news => "{id} at Mill Street {news}"
    )
    expect subjects("tess", since).is_empty()
  })
}

test "mail that's still waiting isn't sent to someone who has since left the company" {
  on_sample(() => {
    (admin, since) = (signed_in("admin"), from_now())
    set_peer("smtp", :down)
    id = ask(signed_in("sam"), "mill", [(1, 1), (1, 3)], hours(23, 27))

    (hugo_id, bea_id) = (id_of(admin, "hugo"), id_of(admin, "bea"))
    at_hospital = Post { role: :customer, company_id: "hospital" }
    at_bank = Post { role: :customer, company_id: "bank" }
    _ = admin.send(Server.people.set_post(bea_id, Edit.of(at_bank, at_bank)))
    if each(true, false) {
      _ = admin.send(Server.people.set_post(hugo_id, Edit.of(at_hospital, at_bank)))
    } else {
      for is_disabled in [true, false] {
        admin.send(Server.people.set_disabled(hugo_id, is_disabled))
      }
    }

    set_peer("smtp", :ok)
    wait(15m)
    expect subjects("bea", since) == ["{id} at Mill Street needs your consent"]
    expect subjects("hugo", since).is_empty()
  })
}

// The bank and Kestrel Mobile each have a second circuit in one of the trays that are added.
test "a customer hears that a job is no longer approved, even if more of theirs is touched too" {
  on_sample(() => {
    id = bank_job("exchange", hours(23, 27))
    sign_as("dana", id)
    since = from_now()
    revise(id, [(1, 1), (3, 12), (4, 1)], hours(23, 27))
    wait(5s)
    for name in ["bea", "kit", "hugo"] {
      mail = since.outgoing_calls("MAIL {name}@example.com")
      expect mail.map(letter => letter.body.lines().has("It isn't approved.")) == [true]
    }
  })
}

// The bank is asked, asked and warned of more, only warned, or asked for another night.
fn bank_notice(choice: Int, phase: Phase) -> Notice {
  (positions, window) = match choice {
    0 => ([(1, 1), (1, 5)], hours(23, 27))
    1 => ([(1, 1), (3, 5)], hours(23, 27))
    2 => ([(1, 3), (1, 5)], hours(23, 27))
    else => ([(1, 1), (1, 5)], hours(47, 51))
  }

  shown = notice_of(requested("exchange", positions, window), "bank", hours(9, 10).start)
  Notice { ..(shown else panic("each touches the bank")), phase }
}

test "whatever else has changed, a customer's letter shows whether the job is going ahead" {
  was = bank_notice(each(0..4), each(:proposed, :scheduled))
  choice = each(0..4)
  phases = Phase.all.filter(phase => phase != was.phase and phase is not :lapsed)
  told =
    (phases + [was.phase]).map(phase => to_customer("1", "Mill", was, bank_notice(choice, phase)))
  for letter in told[..phases.size] {
    expect letter is not none and told.count(other => other == letter) == 1
  }
}

test "after the relay has been down, a customer's last mail isn't about a job that's since off" {
  on_sample(() => {
    since = from_now()
    set_peer("smtp", :down)
    id = bank_job("mill", hours(23, 27))
    wait(1m)
    sign_as("dana", id)
    wait(1m)
    withdraw_as("sam", id)
    wait(10s)
    set_peer("smtp", :ok)
    wait(30m)
    expect subjects("bea", since).last() == "{id} at Mill Street is called off"
  })
}

type Turn = sign | send_back | move | swap_tray | remind | fail_relay | mend_relay | pause

// A step that the permit isn't ready for is refused, and changes nothing.
fn take_turn(turn: Turn, id: Str) {
  (sam, dana, seen) = (signed_in("sam"), signed_in("dana"), seen_terms(id))
  var plan = copy seen.value.plan
  match turn {
    :sign => {
      if plan.strands[0].tray == 1 { reply(signed_in("bea"), id) }
      _ = dana.post_call(Server.signing.sign(seen))
    }
    :send_back => _ = dana.post_call(Server.signing.send_back(seen, "No."))
    :move => {
      plan.window = Span { start: plan.window.start + 24h, end: plan.window.end + 24h }
      sam.send(Server.planning.revise(seen, plan))
    }
    :swap_tray => {
      plan.strands = marked([(if plan.strands[0].tray == 1 { 4 } else { 1 }, 1)])
      sam.send(Server.planning.revise(seen, plan))
    }
    :remind => _ = sam.post_call(Server.reminders.send(id, "bank"))
    :fail_relay => set_peer("smtp", :down)
    :mend_relay => set_peer("smtp", :ok)
    :pause => wait(1m)
  }
}

test "however the relay fails, a customer's last mail about a job agrees with their page" (
  turns: [Turn; 10],
) {
  on_sample(() => {
    since = from_now()
    set_peer("smtp", :down)
    id = the_job(hours(23, 27))
    for turn in turns { take_turn(turn, id) }
    set_peer("smtp", :ok)
    wait(20m)

    for name in ["bea", "kit"] {
      last = last_as_reply(since.outgoing_calls("MAIL {name}@example.com"))
      job = signed_in(name).send(Server.notices.one(id)) catch error {
        expect error.kind is :not_found
          and last.body.starts_with("The job has changed, and nothing")
        continue
      }

      expect last.body.lines()[..2]
        == ["Fault repair, {in_utc(job.question.window)}", in_words(job.phase)]
    }
  })
}
