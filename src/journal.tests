import calls { Edit }
import server/scenarios { kill, move_clock, start }
import ./people { Post }
import ./planning
import ./reminders
import ./helpers/accounts { id_of, signed_in }
import ./helpers/job_steps {
  ask, bank_job, plan_of, reply, seen_terms, send_back_as, sheet_of, sign_as, withdraw_as,
}
import ./helpers/scenes { on_sample }
import ./helpers/times { hours }

with scenarios

// Gives the oldest first, each after the hour in which it was written.
fn read_log(id: Str) -> List<Text> {
  signed_in("admin").send(Server.journal.of_permit(id)).reversed().map(line => {
    hour = (line.at - hours(0, 1).start).ms() / 3_600_000
    if line.quote.is_empty() { "{hour} {line.text}" } else { "{hour} {line.text}: {line.quote}" }
  })
}

test "the log reads back each step in order, with who took it and when, after a restart" {
  on_sample(() => {
    sam = signed_in("sam")
    id = ask(sam, "mill", [(1, 1)], hours(23, 27))
    sam.send(Server.reminders.send(id, "bank"))
    move_clock(1h)
    reply(signed_in("kit"), id, :acknowledged)
    reply(signed_in("bea"), id)
    send_back_as("omar", id, "Say why.")
    move_clock(1h)
    sam.send(Server.planning.revise(seen_terms(id), plan_of([(1, 1)], hours(23, 27), "High loss.")))
    sign_as("dana", id)
    move_clock(1h)
    reply(signed_in("bea"), id, :declined("Month end."))
    withdraw_as("omar", id)
    kill()
    start([])
    expect read_log(id) == [
      "9 Sam Okafor requested the permit for",
      "9 Sam Okafor reminded Harbor Bank",
      "10 Kit Abara saw the warning for Kestrel Mobile",
      "10 Bea Castellan consented for Harbor Bank",
      "10 Omar Haddad sent the permit back: Say why.",
      "11 Sam Okafor changed the notes",
      "11 Sam Okafor returned it to the duty officer",
      "11 Dana Whitlock signed the permit",
      "12 Bea Castellan declined for Harbor Bank: Month end.",
      "12 The signature was canceled",
      "12 Omar Haddad withdrew the permit",
    ]
  })
}

test "an admin can't take someone's name off the record, or put another in its place" {
  on_sample(() => {
    (admin, id) = (signed_in("admin"), bank_job("mill", hours(23, 27)))
    sign_as("dana", id)
    (log, bea_id) = (read_log(id), id_of(admin, "bea"))

    again = Server.people.invite("Someone Else", "dana@example.com", Post { role: :officer })
    expect admin.send(again) fails _
    expect admin.send(Server.people.withdraw(bea_id)) fails _
    at_bank = Post { role: :customer, company_id: "bank" }
    _ = admin.send(Server.people.set_post(bea_id, Edit.of(at_bank, Post { role: :splicer })))
    admin.send(Server.people.set_disabled(id_of(admin, "dana"), true))

    expect read_log(id) == log
    expect sheet_of(id).decision is :signed(by) and by.name == "Dana Whitlock"
    expect sheet_of(id).parties[0].answered?.name == "Bea Castellan"
  })
}
