// Handing a permit over to another splicer, who doesn't have to accept it.
import calls { Seen }
import server/backend { Tx, User }
import server/members { Member }
import ./account
import ./roles
import ./sheet { Custody, custody_of }
import ./state { as_crew, database, State }

pub data Splicer { key id: Text, name: Text }

// Those whom the permit could go to, by name. This needs the accounts, so it can't take `db`.
export query choices(user: User, id: Text) -> List<Splicer> {
  (db, crew) = (database.state(), as_crew(user))
  permit = db.permit(crew, id)
  others = database.members().list().items.filter(it => can_work(it) and it.id != permit.splicer_id)
  splicers = others.map(member => Splicer { id: member.id, name: account.name_of(db, member.id) })
  splicers.sorted_by(splicer => splicer.name[..])
}

export mutation give(user: User, edit db: State, edit tx: Tx, seen: Seen<Custody>, to_id: Text) {
  id = seen.value.id
  was = db.permit_to(as_crew(user), tx, id, :hand_over)
  seen.check_unchanged(
    custody_of(id, was),
    message: "This permit has changed hands since you looked.",
  )
  if to_id == was.splicer_id { fail calls.invalid("It's already theirs.") }
  if tx.members.get(to_id) is not some(member) or not can_work(member) {
    fail calls.invalid("Choose a splicer who has joined, and isn't disabled.")
  }

  db.put_permit(edit tx, id, was.handed_to(to_id))
  db.record(edit tx, id, :handed_over(was.splicer_id, to_id))
}

fn can_work(member: Member) -> Bool {
  roles.with_rank(member.role) is :splicer and not member.disabled and not member.invited
}
