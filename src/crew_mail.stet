// When the crew is mailed about a permit, and which of them. letters.stet has the words.
part of state

// ## When

// This is called as each permit is saved, before it takes the place of `was`.
fn State.tell_crew(self, edit tx: saved_state.Tx, id: Str, was: Permit?, now: Permit) {
  claim if succeeds and now.status(old tx.now) is :ready and was?.status(old tx.now) != :ready {
    mail_crew(_, :splicer_and_officers(now.splicer_id), _) called
  }

  if was is some(earlier) and earlier.splicer_id != now.splicer_id {
    @tell_of_handover(edit tx, id, earlier, now.splicer_id)
  }

  // The splicer hears of each turn, and the duty officers hear when it's theirs.
  status = now.status(tx.now)
  if was?.status(tx.now) == status { return }
  letter = letters.about_status(id, @name_of_closure(now.closure_id), now, status) else return
  readers: Readers = if status is :ready {
    :splicer_and_officers(now.splicer_id)
  } else {
    :splicer(now.splicer_id)
  }

  mail_crew(edit tx, readers, letter)
}

fn State.tell_of_handover(self, edit tx: saved_state.Tx, id: Str, was: Permit, to_id: Str) {
  (closure, new_name) = (@name_of_closure(was.closure_id), account.name_of(self, to_id))
  status = @status_of(id, tx.now) else panic("it was saved before it was handed over")
  mail_crew(edit tx, :crew_member(to_id), letters.to_new_splicer(id, closure, was, status))
  to_old = letters.to_old_splicer(id, closure, was, status, new_name)
  mail_crew(edit tx, :crew_member(was.splicer_id), to_old)
}

// This is called once, as each change ends. A change to any permit may unblock another, and one
// change may free a permit and then take its consent, so only its two ends are compared.
fn State.tell_of_unblocked(self, before: State, edit tx: saved_state.Tx) {
  claim every id: Text {
    if succeeds
        and @follows(before)
        and before.is_valid()
        and @is_unblocked(before, id, old tx.now) {
      @permits.row(id) is some(permit)
        and mail_crew(
          _,
          :splicer_and_officers(permit.splicer_id),
          @unblocking_letter(id, permit),
        ) called
    }
  }

  ids = @unblocked_ids(before, tx.now)
  for done, id in ids {
    invariant every told_id in ids[..done] {
      @permits.row(told_id) is some(told)
        and mail_crew(
          _,
          :splicer_and_officers(told.splicer_id),
          @unblocking_letter(told_id, told),
        ) called
    }

    permit = @permits.get(id) else panic("it's ready to sign")
    mail_crew(edit tx, :splicer_and_officers(permit.splicer_id), @unblocking_letter(id, permit))
  }
}

fn State.unblocking_letter(self, id: Str, permit: Permit) -> Letter {
  letters.about_unblocking(id, @name_of_closure(permit.closure_id), permit)
}

// ## To whom

// Whom a letter is for. A permit's splicer may have been given another post since it was requested.
type Readers = splicer(id: Text) | splicer_and_officers(id: Text) | crew_member(id: Text)

fn Readers.include(self, member: Member) -> Bool {
  match (self, roles.with_rank(member.role)) {
    (_, :customer) => false
    (:splicer(id), :splicer) | (:splicer_and_officers(id), :splicer) => member.id == id
    (:splicer_and_officers(_), :officer) => true
    (:crew_member(id), _) => member.id == id and not member.disabled
    else => false
  }
}

fn mail_crew(edit tx: saved_state.Tx, readers: Readers, letter: Letter) {
  // The crew's mail says how other owners answered, so none of it goes to a customer.
  claim before outbox.post(sending, user_ids, _) {
    every user_id in user_ids {
      if readers is :crew_member(_) {
        sending.members.get(user_id) is some(member)
          and roles.with_rank(member.role) is not :customer
      } else {
        any member in sending.members.list().items {
          member.id == user_id and roles.with_rank(member.role) is not :customer
        }
      }
    }
  }

  // The letter is posted, and leaves out neither the splicer nor any officer that it's for.
  claim if succeeds { outbox.post(_, _, letter) called }
  claim before outbox.post(sending, user_ids, _) {
    every member in sending.members.list().items {
      if (member.role == roles.rank(:splicer)
            and readers is :splicer(id) | :splicer_and_officers(id)
            and member.id == id)
          or (member.role == roles.rank(:officer) and readers is :splicer_and_officers(_)) {
        user_ids.has(member.id)
      }
    }
  }

  included = candidates(tx, readers).filter(member => readers.include(member))
  outbox.post(edit tx, included.map(member => member.id), letter)
}

// There may be many accounts, so they're only listed if that's needed.
fn candidates(tx: saved_state.Tx, readers: Readers) -> List<Member> {
  :crew_member(id) = readers else return tx.members.list().items
  if tx.members.get(id) is some(member) { [member] } else { [] }
}
