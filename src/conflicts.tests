// A job that another cut blocks: what its page, the board, a refusal and the mail each say.
import test_tabs { css }
import server/scenarios
import ./board { Row }
import ./home
import ./helpers/accounts { signed_in }
import ./helpers/job_steps {
  ask, finish_as, reply, revise, sheet_of, sign_as, signed_job, start_as, withdraw_as,
}
import ./helpers/mail { crew_mail_about, from_now, mail_about }
import ./helpers/scenes { in_january }
import ./helpers/times { between, night, set_clock }

with scenarios, test_tabs

fn row_on_sams_board(id: Str) -> Row {
  :board(rows) = signed_in("sam").send(Server.home.of_user()) else panic("a splicer has the board")
  copy (rows.first_where(row => row.id == id) else panic("it's open"))
}

test "a job is blocked by its own strands and by a signed job, but not by a rival" {
  in_january(() => {
    rival = ask(signed_in("tess"), "quarry", [(1, 1)], night(21))
    signed = signed_job(night(21), splicer: "tess", closure_id: "yard", positions: [(1, 1), (1, 2)])
    id = ask(signed_in("sam"), "exchange", [(1, 1), (3, 1)], night(21))
    reply(signed_in("bea"), id)
    expect sheet_of(id).conflicts.map(it => it.permit_id) == [copy id, copy signed, rival]
    expect sign_as("dana", id) fails e and e.message.ends_with("This permit cuts both.")
    tab = signed_in("dana").open_tab("/permits/{id}")
    expect tab.count(css(".conflict.danger")) == 2 and tab.is_disabled("Sign the permit")
    expect tab.has_text(css(".conflict.warning"), "Quarry Road")

    since = from_now()
    revise(id, [(1, 1)], night(21))
    expect crew_mail_about(id, since, closure: "Northgate Exchange").is_empty()
    expect tab.texts(css("h1 .badge")) == ["Blocked"]
    expect sign_as("dana", id) fails e
      and e.message.ends_with("{signed} at Rail Yard is already signed.")

    withdraw_as("tess", signed)
    expect crew_mail_about(id, since, closure: "Northgate Exchange")
      == ["sam", "dana", "omar"].map(name => "{name}: is ready to sign")
    expect tab.texts(css("h1 .badge")) == ["Ready to sign"]
    expect not tab.is_disabled("Sign the permit")
    row = row_on_sams_board(id)
    expect row.status is :ready and row.held_by == "The duty officer" and row.has_conflict
  })
}

test "a signed job waits for one that overruns, and nobody is mailed when that's finished" {
  in_january(() => {
    id = signed_job(night(21))
    evening = between("2027-01-21T19:00", "2027-01-21T23:00")
    other = signed_job(evening, splicer: "tess", closure_id: "yard")
    set_clock("2027-01-21T19:00")
    start_as("tess", other)
    set_clock("2027-01-21T23:30")
    held = row_on_sams_board(id)
    expect held.status is :signed and held.held_by == "A conflicting cut"
    expect signed_in("sam").open_tab("/").count(css(".job-cards a")) == 0

    since = from_now()
    finish_as("tess", other)
    expect row_on_sams_board(id).held_by == "" and mail_about(id, since).is_empty()
    expect signed_in("sam").open_tab("/").texts(css(".job-cards p")) == ["Its window is open."]
  })
}
