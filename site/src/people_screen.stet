// The admins' list of accounts. For anyone else the query is refused, and they get the error page.
import editing { Draft }
import extra/data_table { DataTable }
import widgets/dialog { Dialog }
import ../../share/role { Role }
import ../../src/network
import ../../src/people { Person, Post }
import ./layout { DialogButtons, Field, Shell }

view PeopleScreen() at "/people" in Shell {
  live everyone = await Server.people.list()
  live companies = await Server.network.companies()
  var is_inviting = false
  var changing_id: Text? = none
  live columns = [
    data_table.column("name", "Name", also_shows: ["email"]),
    data_table.column("title", "Role", filter: true),
    data_table.actions_column("Actions", width: 280),
  ]
  live table = data_table.table(@everyone, person => person.id, @columns, default_sort: "name")

  <title>"People"</title>
  <header>
    <h1>"People"</h1>
    <button class="primary" on.click={@is_inviting = true}>"Invite someone"</button>
  </header>
  <DataTable table={@table} label="People">
    view cell(person, field) {
      match field {
        "name" => <Identity person={person}/>
        "title" => "{person.title}"
        else => <PersonButtons person={person} on.change_role={@changing_id = person.id}/>
      }
    }
  </DataTable>
  if @is_inviting {
    <InviteDialog companies={@companies} on.close={@is_inviting = false}/>
  }
  if @everyone.first_where(it => it.id == @changing_id) is some(person) {
    <PostDialog person={person} companies={@companies} on.close={@changing_id = none}/>
  }
}

view Identity(person: Person) {
  "{person.name} "
  <small class="muted">"{person.email} "</small>
  if person.is_invited { <span class="badge">"Invited"</span> }
  if person.is_disabled { <span class="badge danger">"Disabled"</span> }
}

view PersonButtons(person: Person, on.change_role) {
  live verb = if person.is_disabled { "Enable" } else { "Disable" }

  if person.may_change {
    <button
      class="ghost small"
      aria-label="Change the role of {person.email}"
      on.click={on.change_role()}
    >
      "Change role"
    </button>
    <button
      class="ghost small"
      aria-label="{@verb} {person.email}"
      on.click={await Server.people.set_disabled(person.id, not person.is_disabled)}
    >
      {@verb}
    </button>
    if person.is_invited {
      <button
        class="ghost small"
        aria-label="Delete {person.email}"
        on.click={await Server.people.withdraw(person.id)}
      >
        "Delete"
      </button>
    }
  }
}

view InviteDialog(companies: List<network.CompanyRow>, on.close) {
  var draft = Draft.of(Post { role: :splicer })

  <Dialog aria-label="Invite someone" on.close={on.close()}>
    <h2>"Invite someone"</h2>
    <form
      edits={edit @draft}
      key={1}
      on.submit={
        await Server.people.invite(form)
        on.close()
      }
    >
      <Field label="Their name" name="name" required autocomplete="off"/>
      <Field label="Their email" name="email" type="email" required autocomplete="off"/>
      <PostFields post={edit @draft} companies={companies}/>
      <DialogButtons verb="Invite" on.cancel={on.close()}/>
    </form>
  </Dialog>
}

view PostDialog(person: Person, companies: List<network.CompanyRow>, on.close) {
  var draft = Draft.of(person.post)

  <Dialog aria-label="Change role" on.close={on.close()}>
    <h2>{person.name}</h2>
    <form
      edits={edit @draft}
      key={person.id}
      on.submit={
        await Server.people.set_post(person.id, form)
        on.close()
      }
    >
      <PostFields post={edit @draft} companies={companies}/>
      <DialogButtons verb="Save" on.cancel={on.close()}/>
    </form>
  </Dialog>
}

view PostFields(edit post: Draft<Post>, companies: List<network.CompanyRow>) {
  <label>
    "Their role"
    <select value={edit @post.role}>
      for role in Role.all key role { <option value={role}>{role.label}</option> }
    </select>
  </label>
  if @post.role.value() is some(:customer) {
    <label>
      "Their company"
      <select value={edit @post.company_id}>
        <option value="">"None yet"</option>
        for company in companies { <option value={company.id}>{company.name}</option> }
      </select>
    </label>
  }
  if @post.role.value() is some(:admin) {
    <p class="muted">"An admin can demote or disable any other admin, including you."</p>
  }
}
