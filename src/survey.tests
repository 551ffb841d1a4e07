import test_tabs { css }
import server/scenarios
import ./account { signed_in }
import ./main { play }
import ./permit { hours }
import ./planning { ask }
import ./sample { on_sample }

with scenarios

test "an admin adds a closure and a company, and corrects them" with test_tabs {
  play(() => {
    tab = signed_in("admin").open_tab("/network")
    tab.click("Add a closure")
    tab.type("Name", "Fery Lane")
    tab.type("Trays", "13")
    tab.click("Add")
    expect tab.is_visible("Choose a number from 1 to 12.")
    tab.type("Trays", "2")
    tab.click("Add")

    tab.click("Add a company")
    tab.type("Name", "Port Authority")
    tab.click("Add")
    tab.click("Edit Port Authority")
    tab.type("Phone", "555-0100")
    tab.click("Save")
    expect tab.texts(css("[aria-label=Companies] td"))[..3]
      == ["Port Authority", "Nobody yet", "555-0100"]

    tab.click("Fery Lane")
    tab.click("Edit")
    tab.type("Name", "Ferry Lane")
    tab.type("Trays", "3")
    tab.click("Save")
    expect tab.texts(css("h1")) == ["Ferry Lane"] and tab.count(css(".tray")) == 3
  })
}

test "a tray isn't taken away while a circuit or a permit uses it" {
  on_sample(() => {
    saved = ClosureForm { name: "Mill Street", place: "Manhole 114, outside the post office" }
    _ = ask(signed_in("sam"), "mill", [(3, 1)], hours(23, 27))
    count = each(1, 2)
    shrink = Server.survey.change_closure("mill", Edit.of(saved, ClosureForm {
      ..saved,
      tray_count: count,
    }))

    expect signed_in("admin").send(shrink) fails e
      and e.message == "Tray {count + 1} is in use, so it has to stay."
  })
}
