// The closures, as tiles to choose from.
import ../../share/strands { jacket, strands_of }
import ../../src/network { ClosureCard }

// A tile leads to its closure's id under `base`.
pub view ClosureTiles(closures: List<ClosureCard>, base: Href) {
  if closures.is_empty() { <p class="empty">"There are no closures yet."</p> }
  <ul class="closures">
    for closure in closures { <ClosureTile closure={closure} to="{base}/{closure.id}"/> }
  </ul>
}

// Has a row of dots for each tray, in which the strands that carry a circuit are colored.
view ClosureTile(closure: ClosureCard, to: Href) {
  <li class="card closure">
    <div>
      <h2><a href={to}>{closure.name}</a></h2>
      <p class="muted">{closure.place}</p>
      <small>
        "{closure.tray_count.with_noun("tray", "trays")}, {closure.in_use.size.with_noun("live strand", "live strands")}"
      </small>
    </div>
    <div class="dots" aria-hidden="true">
      for tray in 1..=closure.tray_count {
        for strand in strands_of(tray) key strand.fiber {
          <i
            class.live={closure.in_use.has(strand)}
            style.--jacket={jacket(strand.fiber).color}
          ></i>
        }
      }
    </div>
  </li>
}
