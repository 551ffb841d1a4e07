// Who may see and do what. State's tables are private, so queries and mutations get their rows from
// these functions, and don't test the caller themselves.
part of state

// A splicer, a duty officer or an admin, who may see the whole network. Only this module can make
// one, so a query can't skip the test.
pub check Crew { pub readonly id: Text, pub readonly role: Role }

pub fn as_crew(user: User) -> Crew {
  role = roles.with_rank(user.role)
  if role is :customer {
    fail calls.forbidden("That's only for the network's own crew.")
  }

  Crew { id: user.id, role }
}

pub fn State.all_closures(self, _crew: Crew) -> Map<Text, Closure> { @closures.all().to_map() }
pub fn State.all_circuits(self, _crew: Crew) -> Map<Text, Circuit> { @circuits.all().to_map() }
pub fn State.splices(self, _crew: Crew, closure_id: Str) -> List<Splice> { @splices_in(closure_id) }

pub fn State.closure(self, _crew: Crew, id: Str) -> Closure {
  @closures.get(id) else fail calls.not_found("There's no such closure.")
}

pub fn State.company(self, _crew: Crew, id: Str) -> Company {
  @companies.get(id) else fail calls.not_found("There's no such company.")
}
