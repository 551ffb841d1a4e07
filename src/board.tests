import test_tabs { css }
import server/scenarios { wait }
import ./helpers/accounts { joined, signed_in }
import ./helpers/job_steps {
  ask, bank_job, finish_as, reply, sign_as, signed_job, start_as, withdraw_as,
}
import ./helpers/scenes { on_sample }
import ./helpers/times { hours }

with scenarios, test_tabs

// In the order of their windows, these are signed, blocked by the first, ready, and declined.
fn add_jobs() {
  _ = signed_job(hours(23, 27))
  _ = bank_job("yard", hours(24, 28))
  declined = ask(signed_in("tess"), "bridge", [(1, 1), (1, 3), (2, 1)], hours(71, 75))
  reply(signed_in("bea"), declined)
  reply(signed_in("hugo"), declined, :declined("No."))
  _ = bank_job("quarry", hours(47, 51))
}

test "the board counts the open permits, and says who is holding each one up" {
  on_sample(() => {
    add_jobs()
    withdraw_as("sam", bank_job("exchange", hours(30, 31)))
    tab = signed_in("admin").open_tab("/")
    expect tab.texts(css(".stats dd")) == ["1", "1", "1", "0", "1"]
    expect tab.texts(css("tbody .row-link"))
      == ["Mill Street", "Rail Yard", "Quarry Road", "Harbor Bridge"]
    expect tab.texts(css("tbody td:nth-child(2)"))[1] == "Tue 2 Mar, 00:00–04:00"
    expect tab.texts(css("tbody td:nth-child(4)"))
      == ["Signed", "Blocked Conflict", "Ready to sign", "Declined"]
    expect tab.texts(css("tbody td:nth-child(5)"))
      == ["", "A conflicting cut", "The duty officer", "St. Brigid's Hospital, City Transit"]
    expect tab.attribute(css("tbody tr:last-child .lamps"), "aria-label") == "1 of 3 lit"
    expect tab.count(css("tbody tr:last-child .lit")) == 1
  })
}

test "each person is shown the permits that need them" {
  on_sample(() => {
    add_jobs()
    for (name, closures) in [
      ("dana", "Quarry Road"), ("sam", "Rail Yard"), ("tess", "Harbor Bridge"), ("admin", ""),
    ] {
      expect signed_in(name).open_tab("/").texts(css(".job-cards a")).join(", ") == closures
    }
  })
}

test "finished and withdrawn jobs move to the closed list, latest first" {
  on_sample(() => {
    (done, dropped) = (bank_job("mill", hours(10, 12)), bank_job("yard", hours(23, 27)))
    _ = bank_job("quarry", hours(47, 51))
    sign_as("dana", done)
    wait(1h)
    start_as("sam", done)
    finish_as("sam", done)
    withdraw_as("sam", dropped)
    tab = signed_in("tess").open_tab("/closed")
    expect tab.texts(css("tbody .row-link")) == ["Rail Yard", "Mill Street"]
    expect tab.texts(css("tbody .badge")) == ["Withdrawn", "Finished"]
  })
}

test "an empty board says so, and a newcomer is told to wait" {
  on_sample(() => {
    expect signed_in("dana").open_tab("/").is_visible("No permits are open.")
    expect joined("ann").open_tab("/").has_text(css("main"), "An admin has to give you a role")
  })
}

test "each window is a bar in its night, and one that crosses noon is in two" {
  on_sample(() => {
    _ = signed_job(hours(21, 27))
    _ = bank_job("yard", hours(24, 30))
    _ = bank_job("quarry", hours(78, 87))
    _ = bank_job("bridge", hours(500, 503))
    tab = signed_in("dana").open_tab("/")
    expect tab.texts(css(".night strong")) == ["Mon 1 Mar", "Wed 3 Mar", "Thu 4 Mar"]
    expect tab.texts(css(".night a")) == ["Mill Street", "Rail Yard", "Quarry Road", "Quarry Road"]
    expect tab.texts(css(".night .in-conflict")) == ["Rail Yard"]
    expect tab.attribute(css(".night [data-status=signed]"), "style")
      == "margin-left: 37.5%; width: 25%;"
    expect tab.attribute(css(".night:last-child a"), "style") == "margin-left: 0%; width: 12.5%;"
  })
}

test "the board follows a night's jobs from an open window to an overrun or a miss" {
  on_sample(() => {
    (worked, missed) = (bank_job("mill", hours(10, 11)), bank_job("bridge", hours(10, 11)))
    sign_as("dana", worked)
    expect tasks_of("sam").is_empty()
    wait(1h)
    expect tasks_of("sam") == ["Its window is open."]
    start_as("sam", worked)
    wait(1h)
    overrun = "It's past its window, and hasn't been reported finished."
    expect tasks_of("sam").sorted() == [overrun, "Its window has passed. Move it, or withdraw it."]
    expect tasks_of("dana") == [overrun] and tasks_of("tess").is_empty()

    tab = signed_in("dana").open_tab("/")
    expect tab.texts(css(".stats dd")) == ["0", "0", "0", "1", "0"]
    tab.visit("/permits/{missed}")
    expect tab.is_visible("Window missed") and not tab.is_visible("Sign the permit")
  })
}

fn tasks_of(name: Str) -> List<Text> {
  tab = signed_in(name).open_tab("/")
  tasks = tab.texts(css(".job-cards p"))
  tab.close()
  tasks
}
