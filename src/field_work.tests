import test_tabs { css }
import server/scenarios { wait }
import ./journal
import ./notices
import ./helpers/accounts { signed_in }
import ./helpers/job_steps {
  bank_job, finish_as, reply, revise, sheet_of, sign_as, signed_job, start_as, withdraw_as,
}
import ./helpers/scenes { on_sample }
import ./helpers/times { hours }

with scenarios

test "a splicer opens the closure in its window and finishes, and the log tells it all"
    with test_tabs {
  on_sample(() => {
    id = signed_job(hours(10, 12))
    expect start_as("sam", id) fails e and e.message == "The window hasn't opened yet."
    expect signed_in("sam").open_tab("/permits/{id}").is_disabled("The window hasn't opened")

    wait(1h)
    tab = signed_in("sam").open_tab("/permits/{id}")
    tab.click("Open the closure")
    expect signed_in("bea").send(Server.notices.one(id)).phase is :under_way
    wait(1s)
    tab.click("Finish the job")
    tab.type("Report for the crew", "Loss is 0.02 dB.")
    tab.click("Yes, it's finished")
    expect tab.texts(css(".log p")) == [
      "Sam Okafor reported the job finished",
      "Sam Okafor opened the closure",
      "Dana Whitlock signed the permit",
      "Bea Castellan consented for Harbor Bank",
      "Sam Okafor requested the permit for Mon 1 Mar, 10:00–12:00",
    ]
    expect tab.texts(css(".log blockquote")) == ["Loss is 0.02 dB."]
      and sheet_of(id).status is :finished
  })
}

test "work starts only once it's signed, by its own splicer, and then nothing changes" {
  on_sample(() => {
    id = bank_job("mill", hours(10, 12))
    wait(1h)
    expect start_as("sam", id) fails e and e.message.contains("until the duty officer has signed")
    expect finish_as("sam", id) fails e and e.message == "This job hasn't been started."
    sign_as("dana", id)
    for name in ["tess", "dana", "admin"] {
      expect start_as(name, id) fails e and e.kind is :forbidden
    }

    start_as("sam", id)

    too_late = "Work has already started on this job."
    expect revise(id, [(1, 1), (1, 2)], hours(10, 12)) fails e and e.message == too_late
    expect withdraw_as("sam", id) fails e and e.message == too_late
    expect reply(signed_in("bea"), id, :declined("Stop.")) fails e
      and e.message.contains("too late")
    expect finish_as("tess", id) fails e and e.kind is :forbidden
  })
}

test "a job that overruns keeps the other path from being signed or cut until it's finished" {
  on_sample(() => {
    north = bank_job("mill", hours(10, 11))
    (signed_south, unsigned_south) =
      (bank_job("yard", hours(11, 13)), bank_job("quarry", hours(11, 13)))
    for id in [copy north, copy signed_south] { sign_as("dana", id) }
    wait(1h)
    start_as("sam", north)
    wait(1h)
    expect sheet_of(north).status is :overrunning
    expect start_as("sam", signed_south) fails e
      and e.message.ends_with("{north} at Mill Street isn't finished.")
    expect sign_as("dana", unsigned_south) fails e and e.message.ends_with("isn't finished.")

    finish_as("dana", north)
    start_as("sam", signed_south)
    sign_as("dana", unsigned_south)
  })
}

test "withdrawing asks first, frees the night, and is final" with test_tabs {
  on_sample(() => {
    (north, south) = (bank_job("mill", hours(23, 27)), bank_job("yard", hours(23, 27)))
    sign_as("dana", north)
    expect withdraw_as("tess", north) fails e and e.kind is :forbidden
    expect not signed_in("tess").open_tab("/permits/{north}").is_visible("Withdraw")

    tab = signed_in(each("sam", "dana")).open_tab("/permits/{north}")
    tab.click("Withdraw")
    tab.click("Withdraw it")
    expect sheet_of(north).status is :withdrawn
    expect sign_as("dana", north) fails e and e.message == "This permit has been withdrawn."
    sign_as("dana", south)
  })
}

test "the log says what a change added, dropped and canceled" {
  on_sample(() => {
    id = signed_job(hours(23, 27))
    revise(id, [(1, 2), (2, 12)], hours(47, 51))
    expect signed_in("dana").send(Server.journal.of_permit(id))[..4].map(line => line.text) == [
      "The signature was canceled",
      "Sam Okafor cleared every consent by moving the window to",
      "Sam Okafor dropped tray 1 blue",
      "Sam Okafor added tray 1 orange, tray 2 aqua",
    ]
  })
}
