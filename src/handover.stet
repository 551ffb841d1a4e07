// Handing a permit over to another splicer, who doesn't have to accept it.
import calls { Seen }
import server/backend { Tx, User }
import server/members { Member }
import ./account
import ./roles
import ./sheet { Custody, custody_of }
import ./state { as_crew, database, State }

pub data Splicer { key id: Text, name: Text }

// Those whom the permit could go to, by name. This needs the accounts, so it can't take `db`.
export query choices(user: User, id: Text) -> List<Splicer> {
  (db, crew) = (database.state(), as_crew(user))
  permit = db.permit(crew, id)
  others = database.members().list().items.filter(it => {
    can_work(it) and it.id != permit.splicer_id and not permit.is_signed_by(it.id)
  })

  splicers = others.map(member => Splicer { id: member.id, name: account.name_of(db, member.id) })
  splicers.sorted_by(splicer => splicer.name[..])
}

export mutation give(user: User, edit db: State, edit tx: Tx, seen: Seen<Custody>, to_id: Text) {
  // Only the permit that was shown changes hands, and only if it hasn't since then.
  claim every id: Text {
    if succeeds and (old db).saved_permit(id) is some(was) {
      db.saved_permit(id) is some(now)
        and if id == seen.value.id {
          now.splicer_id == to_id
            and to_id != was.splicer_id
            and was.earlier_splicer_ids.size == seen.value.handovers
        } else {
          now == was
        }
    }
  }

  // It never goes to someone who couldn't sign in and start it.
  claim if succeeds {
    (old tx).members.get(to_id) is some(member)
      and member.role == roles.rank(:splicer)
      and not member.disabled
      and not member.invited
  }

  (crew, id) = (as_crew(user), seen.value.id)
  was = db.permit_to(crew, tx, id, :hand_over)
  seen.check_unchanged(
    custody_of(id, was),
    message: "This permit has changed hands since you looked.",
  )
  if to_id == was.splicer_id { fail calls.invalid("It's already theirs.") }
  if tx.members.get(to_id) is not some(member) or not can_work(member) {
    fail calls.invalid("Choose a splicer who has joined, and isn't disabled.")
  }

  if was.is_signed_by(to_id) {
    fail calls.invalid("They signed this permit, so it has to go to someone else.")
  }

  if was.progress is :under_way and not was.is_signed() { panic("a job only starts signed") }
  db.put_permit(edit tx, id, was.handed_to(to_id))
  db.record(edit tx, id, :handed_over(was.splicer_id, to_id))
}

fn can_work(member: Member) -> Bool {
  roles.with_rank(member.role) is :splicer and not member.disabled and not member.invited
}
