import test_tabs { css }
import server/scenarios { wait }
import ./board
import ./home
import ./main { play }
import ./helpers/accounts { signed_in }
import ./helpers/job_steps { start_as }
import ./helpers/pages { fibers_with }
import ./helpers/scenes { on_sample }

test "the sample isn't loaded over a network" with scenarios {
  on_sample(() => {
    expect signed_in("admin").send(Server.sample.load("a-password", false, 0)) fails e
      and e.message == "The sample can only be loaded into an empty network."
  })
}

test "the sample's jobs are at every stage, with conflicts, at any hour and in any zone"
    with scenarios {
  play(() => {
    wait(each(0h, 14h + 30m))
    admin = signed_in("admin")
    admin.send(Server.sample.load("a-password", true, each(0, -480, 330)))
    :board(rows) = admin.send(Server.home.of_user()) else panic("an admin has the board")
    expect rows.map(row => "{row.closure} {row.status.name} {row.has_conflict}") == [
      "Rail Yard signed false",
      "Mill Street signed false",
      "Rail Yard blocked true",
      "Harbor Bridge waiting false",
      "Quarry Road ready true",
      "Mill Street ready true",
      "Holm Gate declined true",
    ]
    expect admin.send(Server.board.closed(none)).rows.map(row => row.status) == [:finished]
    start_as("sam", rows[0].id)
  })
}

test "the job that README.md follows goes from its request to its signature"
    with scenarios, test_tabs {
  play(() => {
    signed_in("admin").send(Server.sample.load("a-password", true, 0))
    sam = signed_in("sam").open_tab("/")
    for label in ["Request", "Holm Gate", "tray 1 yellow, Campus uplink"] { sam.click(label) }
    expect sam.texts(css(".routing dd"))
      == ["1 strand", "Alder College", "St. Brigid's Hospital", "The duty officer"]
    sam.click("Send for approval")
    expect sam.texts(css("h1 .badge")) == ["Waiting on owners"]

    alma = signed_in("alma").open_tab("/")
    alma.click("Fault repair at Holm Gate")
    expect not alma.screen().contains("Hospital") and not alma.screen().contains("Imaging")
    alma.click("Consent")
    wait(5s)
    expect fibers_with(sam, 1, "lit") == ["9"] and sam.texts(css("h1 .badge")) == ["Ready to sign"]

    dana = signed_in("dana").open_tab("/")
    dana.click(css(".job-cards a", text: "Holm Gate"))
    dana.click("Sign the permit")
    wait(5s)
    expect sam.texts(css("h1 .badge")) == ["Signed"] and alma.is_visible("Scheduled")
  })
}
