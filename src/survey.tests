import tasks
import test_tabs { css }
import server/scenarios
import ./customer
import ./main { play }
import ./no_cuts
import ./notices
import ./planning
import ./helpers/accounts { signed_in }
import ./helpers/job_steps {
  ask, finish_as, plan_of, reply, revise, sheet_of, sign_as, signed_job, start_as, the_job,
  withdraw_as,
}
import ./helpers/no_cut_times { forbid, settlement }
import ./helpers/scenes { in_january, on_sample }
import ./helpers/times { hours, night, set_clock }

with scenarios

test "an admin adds a closure and a company, and corrects them" with test_tabs {
  play(() => {
    tab = signed_in("admin").open_tab("/network")
    tab.click("Add a closure")
    tab.type("Name", "Fery Lane")
    tab.type("Trays", "13")
    tab.click("Add")
    expect tab.is_visible("Choose a number from 1 to 12.")
    tab.type("Trays", "2")
    tab.click("Add")

    tab.click("Add a company")
    tab.type("Name", "Port Authority")
    tab.click("Add")
    tab.click("Edit Port Authority")
    tab.type("Phone", "555-0100")
    tab.click("Save")
    expect tab.texts(css("[aria-label=Companies] td"))[..3]
      == ["Port Authority", "Nobody yet", "555-0100"]

    tab.click("Fery Lane")
    tab.click("Edit")
    tab.type("Name", "Ferry Lane")
    tab.type("Trays", "3")
    tab.click("Save")
    expect tab.texts(css("h1")) == ["Ferry Lane"] and tab.count(css(".tray")) == 3
  })
}

test "a tray isn't taken away while a circuit or a permit uses it" {
  on_sample(() => {
    saved = ClosureForm { name: "Mill Street", place: "Manhole 114, outside the post office" }
    _ = ask(signed_in("sam"), "mill", [(3, 1)], hours(23, 27))
    count = each(1, 2)
    shrink = Server.survey.change_closure("mill", Edit.of(saved, ClosureForm {
      ..saved,
      tray_count: count,
    }))

    expect signed_in("admin").send(shrink) fails e
      and e.message == "Tray {count + 1} is in use, so it has to stay."
  })
}

test "a backup that an admin adds is asked about and protected like any other" with test_tabs {
  on_sample(() => {
    tab = signed_in("admin").open_tab("/new-circuit")
    tab.type("Name", "Campus spare")
    tab.type("Owner", "college")
    expect tab.texts(css("[name=backs_up] option")) == ["Nothing", "Campus uplink"]
    tab.type("It backs up", "campus")
    tab.type("Closure", "yard")
    tab.click("tray 3 blue, spare")
    tab.type("Closure", "quarry")
    tab.click("tray 2 aqua, spare")
    expect tab.texts(css(".hops li")) == ["Rail Yard tray 3 blue", "Quarry Road tray 2 aqua"]
    tab.click("Add the circuit")
    expect tab.is_visible("Backup of Campus uplink") and tab.is_visible("Backed up by Campus spare")

    _ = ask(signed_in("sam"), "bridge", [(3, 3)], hours(23, 27))
    found = sheet_of(ask(signed_in("sam"), "yard", [(3, 1)], hours(23, 27)))
    expect found.parties[0].company.name == "Alder College"
      and found.conflicts[0].twin == "Campus uplink"
  })
}

fn new_circuit(hops: [(Int, Int)], backs_up: Text? = none, owner_id: Str = "bank") -> Text {
  route = hops.map(((tray, fiber)) => Hop { closure_id: "mill", strand: Strand { tray, fiber } })
  signed_in("admin").send(Server.survey.add_circuit(route, "New", owner_id, backs_up))
}

test "a circuit that doesn't fit the network is refused, with the reason" {
  on_sample(() => {
    expect new_circuit([]) fails e and e.message.contains("Mark the strands")
    expect new_circuit([(3, 1), (3, 1)]) fails e and e.message.contains("same strand twice")
    expect new_circuit([(5, 1)]) fails e and e.message == "Mill Street has no tray 5."
    expect new_circuit([(1, 7)]) fails e
      and e.message.ends_with("tray 1 red already carries Dock mast.")
    expect new_circuit([(3, 1)], backs_up: "campus") fails e
      and e.message.contains("its circuit's owner")
    expect new_circuit([(3, 1)], backs_up: each("trading", "trading_backup")) fails e
      and e.message.contains("second path")
    expect new_circuit([(3, 1)], owner_id: "nobody") fails e and e.kind is :not_found
    expect signed_in("admin").send(Server.survey.remove_circuit("trading")) fails e
      and e.message.contains("backup first")
  })
}

test "a tray's circuits don't change under an open permit, and a closed one keeps its record"
    with test_tabs {
  on_sample(() => {
    (admin, id) =
      (signed_in("admin"), ask(signed_in("sam"), "mill", [(1, 7), (1, 12)], hours(23, 27)))
    frozen: Text = "Tray 1 at Mill Street can't change until {id} is finished or withdrawn."
    expect new_circuit([each((1, 12), (1, 11))]) fails e and e.message == frozen
    expect admin.send(Server.survey.remove_circuit("dock_mast")) fails e and e.message == frozen
    _ = new_circuit([(2, 5)])

    withdraw_as("sam", id)
    tab = admin.open_tab("/network")
    tab.click("Remove Dock mast")
    tab.click("Remove it")
    expect not tab.is_visible("Dock mast") and sheet_of(id).parties[0].circuits == ["Dock mast"]
    expect signed_in("kit").send(Server.notices.one(id)).impacts[0].circuit == "Dock mast"
  })
}

// ## Removing a backup

fn remove(id: Str) { signed_in("admin").send(Server.survey.remove_circuit(id)) }

fn expect_backup_to_wait_for(id: Str) {
  expect remove("trading_backup") fails e
    and e.message
      == "{id} cuts Trading floor A, so its backup has to stay until that permit is finished or withdrawn."
}

test "a backup stays, with its no-cut times, until the job that cuts its circuit is finished"
    with test_tabs {
  in_january(() => {
    forbid(signed_in("bea"), settlement(), circuit_id: "trading_backup")
    id = the_job(night(21))
    expect_backup_to_wait_for(id)
    reply(signed_in("bea"), id)
    sign_as("dana", id)
    expect_backup_to_wait_for(id)
    set_clock("2027-01-21T23:00")
    start_as("sam", id)
    expect_backup_to_wait_for(id)
    bea = signed_in("bea")
    expect bea.open_tab("/jobs/{id}").has_text(css(".impact"), "Trading floor B is never cut")
    expect bea.send(Server.no_cuts.own()).map(it => it.circuit) == ["Trading floor B"]

    finish_as("sam", id)
    tab = signed_in("admin").open_tab("/network")
    tab.click("Remove Trading floor B")
    expect tab.has_text(css("dialog"), "Any no-cut times for this circuit alone go with it.")
    tab.click("Remove it")
    expect not tab.is_visible("Trading floor B") and bea.send(Server.no_cuts.own()).is_empty()
  })
}

test "a missed job keeps the backup until it's withdrawn, and is named before one in its trays" {
  in_january(() => {
    id = signed_job(night(21))
    set_clock("2027-01-22T09:00")
    in_its_tray = ask(signed_in("tess"), "yard", [(1, 1)], night(28))
    expect_backup_to_wait_for(id)
    withdraw_as("tess", in_its_tray)
    expect_backup_to_wait_for(id)
    withdraw_as("sam", id)
    remove("trading_backup")
  })
}

test "a job that only shares a circuit's tray, or has dropped its strand, keeps no backup" {
  in_january(() => {
    id = ask(signed_in("sam"), "mill", [(1, 3)], night(21))
    remove("trading_backup")
    expect remove("imaging_backup") fails e and e.message.starts_with("{id} cuts Imaging link A,")
    revise(id, [(4, 1)], night(21))
    remove("imaging_backup")
  })
}

test "a circuit that an open permit cuts can still be given a backup" {
  in_january(() => {
    _ = ask(signed_in("sam"), "bridge", [(3, 3)], night(21))
    expect new_circuit([(3, 1)], backs_up: "campus", owner_id: "college") succeeds
  })
}

// Each value of `_order` gets a run with its tasks in another order.
test "a backup that's removed just as a job is requested stays, or was never promised" (
  _order: u32,
) {
  in_january(() => {
    (sam, admin, bea) = (signed_in("sam"), signed_in("admin"), signed_in("bea"))
    requesting = Server.planning.request("mill", :repair, plan_of([(1, 1)], night(21)))
    removing = Server.survey.remove_circuit("trading_backup")
    simulate(only: [], () => {
      // Whether Bea is promised the backup as soon as she's asked, and whether it stays.
      is_there = tasks.map_index(2, i => {
        if i == 1 {
          return admin.post_call(removing).contains("its backup has to stay")
        }

        bea.send(Server.notices.one(sam.send(requesting))).impacts[0].other_path is not none
      })

      expect is_there[0] == is_there[1]
      expect is_there[0]
        == bea.send(Server.customer.circuits()).any(it => it.id == "trading_backup")
    })
  })
}
