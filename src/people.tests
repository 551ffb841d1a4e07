import test_tabs { open_tab }
import server/scenarios { TestClient, anonymous, checkpoint }
import ./main { play }
import ./network
import ./people
import ./reset
import ./helpers/accounts { id_of, invited, joined, mailed_code, signed_in }
import ./helpers/scenes { on_sample }

test "an admin invites someone as an admin, demotes them, and disables them"
    with scenarios, test_tabs {
  play(() => {
    (office, since) = (signed_in("admin").open_tab("/people"), checkpoint())
    office.click("Invite someone")
    office.type("Their name", "ann")
    office.type("Their email", "ann@example.com")
    office.type("Their role", "admin")
    office.click("Invite")
    anonymous().send(Server.reset.set_password(mailed_code("ann", since), "a-password"))

    ann = signed_in("ann")
    expect ann.send(Server.people.list()).size == 2
    office.click("Change the role of ann@example.com")
    office.type("Their role", "splicer")
    office.click("Save")
    expect ann.send(Server.people.list()) fails e and e.kind is :forbidden
    office.click("Disable ann@example.com")
    expect ann.send(Server.people.list()) fails e and e.kind is :signed_out
  })
}

test "a duty officer can't give a role, or change anyone's account" with scenarios {
  play(() => {
    ((ann, _), _) = (invited("ann", :officer), invited("bo", :splicer))
    inviting = Server.people.invite("cy", "cy@example.com", Post { role: :splicer })
    expect ann.send(inviting) fails e and e.kind is :forbidden
    for person in signed_in("admin").send(Server.people.list()) {
      expect ann.send(Server.people.set_disabled(person.id, true)) fails e and e.kind is :forbidden
    }
  })
}

// access.tests disables its contact before it gets to this route, and so can't try it on every
// role.
test "only an admin who is still enabled changes someone's post" with scenarios {
  on_sample(() => {
    (admin, (leaver, leaver_id)) = (signed_in("admin"), invited("ann", :admin))
    admin.send(Server.people.set_disabled(leaver_id, true))
    at_bank = Post { role: :customer, company_id: "bank" }
    promotion = Server.people.set_post(id_of(admin, "bea"), Edit.of(at_bank, Post { role: :admin }))
    for other in [joined("bo"), signed_in("bea"), signed_in("sam"), signed_in("dana")] {
      expect other.send(promotion) fails e and e.kind is :forbidden
    }

    expect leaver.send(promotion) fails e and e.kind is :signed_out
    expect admin.send(promotion).role is :admin
  })
}

test "an admin can disable another, even the first, but not themselves" with scenarios {
  play(() => {
    ((ann, ann_id), first) = (invited("ann", :admin), signed_in("admin"))
    ann.send(Server.people.set_disabled(id_of(ann, "admin"), true))
    expect first.send(Server.people.list()) fails e and e.kind is :signed_out
    expect ann.send(Server.people.set_disabled(ann_id, true)) fails e and e.kind is :forbidden
  })
}

test "a disabled contact isn't given a company until they're enabled" with scenarios {
  on_sample(() => {
    admin = signed_in("admin")
    (id, waiting) = (id_of(admin, "hugo"), Post { role: :customer })
    admin.send(Server.people.set_disabled(id, true))
    giving =
      Server.people.set_post(id, Edit.of(waiting, Post { ..waiting, company_id: "hospital" }))
    expect admin.send(giving) fails e
      and e.message == "Enable their account before you give them a company."

    admin.send(Server.people.set_disabled(id, false))
    expect admin.send(giving).company_id == "hospital"
  })
}

type Act = disable | enable | make_contact | make_splicer | invite

fn try_act(admin: TestClient, person: Person, act: Act) {
  post = Post {
    role: if act is :make_splicer { :splicer } else { :customer },
    company_id: "hospital",
  }

  _ = match act {
    :disable | :enable => admin.post_call(Server.people.set_disabled(person.id, act is :disable))
    :invite => admin.post_call(Server.people.invite(Name(person.name), person.email, post))
    :make_contact | :make_splicer =>
      admin.post_call(Server.people.set_post(person.id, Edit.of(person.post, post)))
  }
}

test "whatever an admin does, the crew is only told to chase contacts who can answer" (
  acts: List<Act>,
) with scenarios {
  on_sample(() => {
    admin = signed_in("admin")
    admin.send(Server.people.invite("Ann", "ann@example.com", Post { role: :customer }))
    for act in acts {
      for person in admin.send(Server.people.list()) {
        if person.name is "Ann" | "Hugo Marsh" { try_act(admin, person, act) }
      }

      able = admin.send(Server.people.list()).filter(person => {
        person.post.company_id is not none
          and person.post.role is :customer
          and not person.is_disabled
      })

      listed = admin.send(Server.network.companies()).flat_map(company => company.contacts)
      expect listed.sorted() == able.map(person => person.name).sorted()
    }
  })
}
