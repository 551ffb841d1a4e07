// What a customer may know of the saved rows. privacy.stet proves that they're sent nothing else.
part of state

// Whether two servers differ only in what's kept from this customer. People's names and the
// closures aren't counted as secret, and nor is which jobs the index lists for their company.
pub spec fn look_alike(a: State, b: State, user: User) -> Bool {
  roles.with_rank(user.role) is :customer
    and identical(a.names, b.names)
    and have_same_closures(a, b)
    and a.contacts.row(user.id) == b.contacts.row(user.id)
    and (a.contacts.row(user.id) is not some(company_id) or look_alike_to(a, b, company_id))
}

pub spec fn have_same_closures(a: State, b: State) -> Bool { identical(a.closures, b.closures) }

spec fn look_alike_to(a: State, b: State, company_id: Text) -> Bool {
  a.companies.row(company_id) == b.companies.row(company_id)
    and identical(a.circuits_of(company_id), b.circuits_of(company_id))
    and (every now: Moment {
      identical(a.no_cuts_of(company_id, now), b.no_cuts_of(company_id, now))
    })
    and a.open_job_ids_of(company_id) == b.open_job_ids_of(company_id)
    and (every since: Moment {
      a.job_ids_of(company_id, since) == b.job_ids_of(company_id, since)
    })
    and (every id: Text {
      are_jobs_alike(a.permits.row(id), b.permits.row(id), company_id)
    })
}

// A job that touches nothing of theirs may be on one server and not the other.
pub spec fn are_jobs_alike(a: Permit?, b: Permit?, company_id: Text) -> Bool {
  if a is some(first) and b is some(second) and notice.are_alike(first, second, company_id) {
    return true
  }

  not touches(a, company_id) and not touches(b, company_id)
}

spec fn touches(job: Permit?, company_id: Text) -> Bool {
  job is some(permit)
    and ((any cut in permit.scope.cuts { cut.owner_id == company_id })
      or (any near in permit.scope.neighbors { near.owner_id == company_id }))
}

pub spec fn State.saved_notice(self, id: Str, company_id: Str, now: Moment) -> Notice? {
  opaque

  notice_of(try @permits.row(id), company_id, now)
}

pub proof fn notices_agree(a: State, b: State, user: User, now: Moment) {
  require look_alike(a, b, user)
  claim every id: Text {
    if a.contacts.row(user.id) is some(company_id) {
      identical(a.saved_notice(id, company_id, now), b.saved_notice(id, company_id, now))
    }
  }

  claim if a.contacts.row(user.id) is some(company_id) {
    identical(a.no_cuts_of(company_id, now), b.no_cuts_of(company_id, now))
  }
}

pub proof fn stakes_agree(a: State, b: State, user: User, now: Moment) {
  require look_alike(a, b, user)
  claim every id: Text, no_cut: NoCut {
    if a.contacts.row(user.id) == no_cut.owner_id {
      is_at_stake(a.permits.row(id), no_cut, now) == is_at_stake(b.permits.row(id), no_cut, now)
    }
  } by {
    if a.permits.row(id) is some(permit) {
      no_cut.only_own_cuts_count(permit.scope.cuts, permit.window)
    }

    if b.permits.row(id) is some(permit) {
      no_cut.only_own_cuts_count(permit.scope.cuts, permit.window)
    }
  }
}
