import test_tabs { css }
import server/scenarios { kill, start, wait }
import ./journal
import ./helpers/accounts { set_disabled, signed_in }
import ./helpers/job_steps { ask, log_of, reply, revise, withdraw_as }
import ./helpers/mail { from_now, subjects }
import ./helpers/scenes { on_sample }
import ./helpers/times { hours }

with scenarios

test "a splicer reminds an owner who hasn't consented, at most once an hour" with test_tabs {
  on_sample(() => {
    sam = signed_in("sam")
    id = ask(sam, "mill", [(1, 1), (1, 3)], hours(23, 27))
    reply(signed_in("bea"), id)
    (tab, since) = (sam.open_tab("/permits/{id}"), from_now())
    expect tab.count(css(".party button")) == 1
    tab.click("Remind St. Brigid's Hospital")
    expect tab.is_visible("Reminded Mon 1 Mar, 09:00") and tab.count(css(".party button")) == 0
    expect subjects("hugo", since) == ["{id} at Mill Street still needs your consent"]
    tab.close()

    again = Server.reminders.send(id, "hospital")
    expect sam.send(again) fails e and e.message == "They were reminded less than an hour ago."
    expect sam.send(Server.reminders.send(id, each("bank", "mobile"))) fails e
      and e.message.contains("isn't holding")
    wait(1h)
    expect signed_in("tess").send(again) fails e and e.kind is :forbidden
    sam.send(again)
  })
}

test "a day before the window, owners who haven't answered are reminded once" {
  on_sample(() => {
    id = ask(signed_in("sam"), "mill", [(1, 1), (1, 3), (1, 7)], hours(47, 51))
    reply(signed_in("bea"), id)
    reply(signed_in("kit"), id, :declined("No."))
    since = from_now()
    wait(13h)
    expect subjects("hugo", since).is_empty()
    kill()
    start([])
    wait(10h)
    expect subjects("hugo", since) == ["{id} at Mill Street still needs your consent"]
    expect subjects("bea", since).is_empty() and subjects("kit", since).is_empty()
    expect signed_in("sam").send(Server.journal.of_permit(id))[0].text
      == "St. Brigid's Hospital was reminded automatically"
  })
}

test "the reminder goes with the window, and isn't sent for a job that's off" {
  on_sample(() => {
    id = ask(signed_in("sam"), "mill", [(1, 3)], hours(47, 51))
    is_moved = each(true, false)
    if is_moved { revise(id, [(1, 3)], hours(71, 75)) } else { withdraw_as("sam", id) }
    since = from_now()
    wait(30h)
    expect subjects("hugo", since).is_empty()
    wait(10h)
    expect subjects("hugo", since).size == if is_moved { 1 } else { 0 }
  })
}

test "an owner whose last contact has left is shown as having nobody to remind" with test_tabs {
  on_sample(() => {
    sam = signed_in("sam")
    set_disabled("hugo", true)
    id = ask(sam, "mill", [(1, 3)], hours(23, 27))
    expect sam.open_tab("/permits/{id}").has_text(css(".asked"), "Nobody answers for them yet.")
    expect sam.send(Server.reminders.send(id, "hospital")) fails e
      and e.message == "Nobody answers for that owner yet."
  })
}

test "an owner with no contact isn't said to have been reminded automatically" {
  on_sample(() => {
    set_disabled("hugo", true)
    id = ask(signed_in("sam"), "mill", [(1, 1), (1, 3)], hours(47, 51))
    wait(15h)
    expect log_of(id)
      == ["Harbor Bank was reminded automatically", "Sam Okafor requested the permit for"]
  })
}
