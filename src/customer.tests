import calls { Edit }
import test_tabs { css }
import server/scenarios
import ./people { Post }
import ./helpers/accounts { id_of, joined, signed_in }
import ./helpers/scenes { on_sample }

with scenarios

test "a contact sees their own company's circuits, and the strands that they use" with test_tabs {
  on_sample(() => {
    tab = signed_in("hugo").open_tab("/circuits")
    expect tab.texts(css("article h2")) == ["Imaging link A", "Imaging link B"]
    expect tab.texts(css("article hgroup p"))
      == ["Backed up by Imaging link B", "Backup of Imaging link A"]
    expect tab.texts(css("article:last-of-type li strong"))
      == ["Rail Yard", "Quarry Road", "Holm Gate"]
    expect tab.texts(css("article:last-of-type li:first-child span"))
      == ["tray 2 blue", "tray 2 orange"]
  })
}

test "a newcomer sees nothing until they have a company, and loses it with their role"
    with test_tabs {
  on_sample(() => {
    (admin, ann) = (signed_in("admin"), joined("ann"))
    expect ann.send(Server.customer.circuits()) fails e and e.kind is :forbidden

    office = admin.open_tab("/people")
    office.click("Change the role of ann@example.com")
    office.type("Their company", "college")
    office.click("Save")
    expect ann.send(Server.customer.circuits()).map(it => it.name) == ["Campus uplink"]

    contact = Post { role: :customer, company_id: "college" }
    promotion = Edit.of(contact, Post { ..contact, role: :splicer })
    _ = admin.send(Server.people.set_post(id_of(admin, "ann"), promotion))
    expect ann.send(Server.customer.circuits()) fails e and e.kind is :forbidden
    expect ann.send(Server.network.companies())[0].contacts == ["Alma Reyes"]
  })
}
