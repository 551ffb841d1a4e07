// What admins do to other people's accounts. They can demote or disable each other, but nobody can
// change their own, so an admin is always left.
//
// Nothing here sets a password or an address, since whoever can do that can sign in as anyone, and
// read what's private to them. People choose their own passwords, by a link that's mailed to them.
import calls { Edit }
import fields
import server/backend { After, Staff, Tx }
import server/members
import server/password_reset
import ../share/role { Role }
import ../share/words { Name }
import ./account
import ./account_mail
import ./roles
import ./state { as_admin, Crew, database, State }

// If the role went to whoever joined first, a stranger could take over a new server. If no admin
// can sign in, a new ADMIN_EMAIL adds another, who can then disable the old ones.
pub fn add_first_admin() {
  members.add_admin_from_env_with(
    "ADMIN_EMAIL",
    "ADMIN_PASSWORD",
    database,
    roles.rank(:admin),
    (draft, admin) => { draft.state.names.insert(admin.id, "Admin") },
  )
}

pub data Post { role: Role, company_id: Text? = none }

// `title` is their post in words.
pub data Person {
  key id: Text,
  name: Text,
  email: Text,
  post: Post,
  title: Text,
  is_invited: Bool,
  is_disabled: Bool,
  may_change: Bool,
}

pub Person is fields.Fields

export query list(staff: Staff) -> List<Person> {
  (db, crew) = (database.state(), as_admin(staff))
  database.members().list().items.map(member => {
    post = post_of(db, crew, member)
    Person {
      id: member.id,
      name: account.name_of(db, member.id),
      email: member.name,
      title: title_of(db, crew, post),
      post,
      is_invited: member.invited,
      is_disabled: member.disabled,
      may_change: member.id != staff.id,
    }
  })
}

fn post_of(db: State, crew: Crew, member: members.Member) -> Post {
  Post { role: roles.with_rank(member.role), company_id: db.company_id_of(crew, member.id) }
}

fn title_of(db: State, crew: Crew, post: Post) -> Text {
  if post.company_id is some(id) { return "Contact for {db.company(crew, id).name}" }
  if post.role is :customer { "Waiting for a role" } else { post.role.label }
}

// Returns the post as it's saved. Only a customer contact has a company, so that nobody answers for
// an owner and for the crew at once.
pub fn appoint(staff: Staff, edit db: State, edit tx: Tx, id: Str, post: Post) -> Post {
  company_id: Text? = if post.role is :customer { post.company_id } else { none }
  if company_id is some(chosen) { _ = db.company(as_admin(staff), chosen) }
  if company_id is not none and tx.members.get(id)?.disabled == true {
    fail calls.invalid("Enable their account before you give them a company.")
  }

  was = tx.members.get(id).map(member => post_of(db, as_admin(staff), member))
  members.set_role(edit tx, id, roles.rank(post.role), members.as_staff(staff), database)
  db.set_company_of(id, company_id)

  saved = Post { role: post.role, company_id }
  if was != saved { db.drop_unsent_mail(edit tx, id) }
  saved
}

// Adds a member, and mails them a link. Until they've used it, inviting them again sends a new one.
// Checking the mail settings needs a port, which a transaction can't use. So this returns `After`,
// and Invitation's `save` is the transaction.
export mutation invite(_: Staff, name: Name, email: Text, post: Post) -> After<Invitation, ()> {
  account_mail.check_can_send()
  After(Invitation { name, email, post })
}

data Invitation { name: Name, email: Text, post: Post }

Invitation is backend.Change {
  fn save(self, staff: Staff, edit db: State, edit tx: Tx) {
    member = password_reset.invite(edit tx, @email, members.as_staff(staff), database)
    _ = appoint(staff, edit db, edit tx, member.id, @post)
    db.names.put(member.id, @name)
  }
}

// Removes someone who hasn't accepted, which ends their link and frees their address.
export mutation withdraw(staff: Staff, edit db: State, edit tx: Tx, id: Text) {
  members.withdraw_invitation(edit tx, id, members.as_staff(staff), database)
  db.names.remove(id)
  db.set_company_of(id, none)
}

export mutation set_post(
  staff: Staff,
  edit db: State,
  edit tx: Tx,
  id: Text,
  change: Edit<Post>,
) -> Post {
  crew = as_admin(staff)
  member = tx.members.get(id) else fail calls.not_found("That account is gone.")
  appoint(staff, edit db, edit tx, id, change.over(post_of(db, crew, member)))
}

// For someone who has left. They're signed out and can't sign in, and their rows stay. They
// lose their company, so that no splicer is told to chase them.
export mutation set_disabled(
  staff: Staff,
  edit db: State,
  edit tx: Tx,
  id: Text,
  is_disabled: Bool,
) {
  if is_disabled {
    members.disable(edit tx, id, members.as_staff(staff), database)
    db.set_company_of(id, none)
    db.drop_unsent_mail(edit tx, id)
  } else {
    members.enable(edit tx, id, members.as_staff(staff), database)
  }
}
