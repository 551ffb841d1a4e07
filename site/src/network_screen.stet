// The network's closures.
import ../../src/network
import ./layout { Shell }

view NetworkScreen() at "/" in Shell {
  live closures = await Server.network.closures()

  <title>"Network"</title>
  <h1>"Network"</h1>
  if @closures.is_empty() { <p class="empty">"There are no closures yet."</p> }
  <ul class="list">
    for closure in @closures { <li>{closure.name}</li> }
  </ul>
}
