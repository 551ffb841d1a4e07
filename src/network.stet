// The network, as the crew sees it.
import server/backend { User }
import ./state { as_crew, State }

pub data ClosureCard { key id: Text, name: Text, place: Text, tray_count: Int }

export query closures(user: User, db: State) -> List<ClosureCard> {
  var cards = List<ClosureCard>()
  for id, closure in db.all_closures(as_crew(user)) {
    cards.push(ClosureCard {
      id,
      name: closure.name,
      place: closure.place,
      tray_count: closure.tray_count,
    })
  }

  cards.sorted_by(card => card.name[..])
}
