// What each kind of person finds on the first screen.
import server/backend { Now, User }
import ./board { Row }
import ./notices { Job }
import ./state { find_crew, State }

pub type Home = board(List<Row>) | inbox(List<Job>) | newcomer

export query of_user(user: User, db: State, now: Now) -> Home {
  if find_crew(user) is some(crew) { return :board(board.open_rows(db, crew, now)) }
  if db.find_contact(user) is some(contact) { return :inbox(notices.recent(db, contact, now)) }
  :newcomer
}
