import test_tabs { css }
import server/scenarios { anonymous }
import ./main { play }
import ./helpers/accounts { invited, joined, signed_in }

test "only the crew sees the closures, and a new server has none" with scenarios, test_tabs {
  play(() => {
    expect invited("sam", :splicer).0.open_tab("/network").is_visible("There are no closures yet.")
    expect joined("mal").send(Server.network.closures()) fails e and e.kind is :forbidden
    expect anonymous().send(Server.network.closures()) fails e and e.kind is :signed_out
  })
}

test "an admin loads the sample, and its closures and circuits are listed"
    with scenarios, test_tabs {
  play(() => {
    tab = signed_in("admin").open_tab("/network")
    tab.type("Password for the sample's people", "a-password")
    tab.click("Load the sample")
    expect tab.texts(css(".closure h2")) == [
      "Harbor Bridge", "Holm Gate", "Mill Street", "Northgate Exchange", "Quarry Road",
      "Rail Yard",
    ]
    expect tab.texts(css(".closure small"))[1] == "2 trays, 6 live strands"
    expect tab.count(css(".closure:nth-child(2) .live")) == 6
    expect tab.count(css("[aria-label=Circuits] tbody tr")) == 10
    expect tab.texts(css("[aria-label=Circuits] tbody tr:nth-child(6) td")) == [
      "Trading floor B",
      "Harbor Bank",
      "Backup of Trading floor A",
      "Northgate Exchange → Rail Yard → Quarry Road",
      "Remove",
    ]
  })
}
