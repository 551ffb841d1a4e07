import test_tabs
import server/scenarios { anonymous }
import ./account { joined }
import ./main { play }
import ./people { invited }

test "only the crew sees the closures, and a new server has none" with scenarios, test_tabs {
  play(() => {
    expect invited("sam", :splicer).0.open_tab("/").is_visible("There are no closures yet.")
    expect joined("mal").send(Server.network.closures()) fails e and e.kind is :forbidden
    expect anonymous().send(Server.network.closures()) fails e and e.kind is :signed_out
  })
}
