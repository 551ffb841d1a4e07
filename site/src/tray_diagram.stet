// A closure's trays. In each, twelve fibers fan out from a tube to their splice sleeves, and gather
// again on the other side.
import icons { Icon }
import ../../share/diagram { Fiber, Light, Tray }
import ../../share/strands { Strand, jacket }

pub view Trays(trays: List<Tray>) {
  <div class="trays">
    for tray in trays {
      <TrayFrame tray={tray}>
        for fiber in tray.fibers key fiber.strand.fiber {
          <li><div class="sleeve-box"><Sleeve fiber={fiber}/></div></li>
        }
      </TrayFrame>
    }
  </div>
}

// The same, where pressing a sleeve marks its strand or lets it go.
pub view TrayPicker(trays: List<Tray>, marked: List<Strand>, on.toggle: Strand) {
  <div class="trays">
    for tray in trays.map(it => with_marks(it, marked)) {
      <TrayFrame tray={tray}>
        for fiber in tray.fibers key fiber.strand.fiber {
          <li>
            <button
              type="button"
              class="plain sleeve-box"
              aria-label={spoken(fiber)}
              aria-pressed={fiber.light is :marked}
              on.click={on.toggle(fiber.strand)}
            >
              <Sleeve fiber={fiber}/>
            </button>
          </li>
        }
      </TrayFrame>
    }
  </div>
}

fn with_marks(tray: Tray, marked: [Strand]) -> Tray {
  is_opened = marked.any(strand => strand.tray == tray.number)
  fibers = tray.fibers.map(fiber => {
    if marked.has(fiber.strand) { return Fiber { ..fiber, light: :marked } }
    if is_opened and fiber.light is :live { Fiber { ..fiber, light: :warned } } else { copy fiber }
  })

  Tray { ..tray, fibers }
}

fn spoken(fiber: Fiber) -> Text {
  if fiber.circuit.is_empty() { return "{fiber.strand.label()}, spare" }
  "{fiber.strand.label()}, {fiber.circuit}"
}

view TrayFrame(tray: Tray, children: view()) {
  live tube = jacket(tray.number)

  <figure class="tray" data-tray={tray.number} style.--tube={@tube.color}>
    <figcaption>
      <strong>"Tray {tray.number}"</strong> <small>" {@tube.name} tube"</small>
    </figcaption>
    <Fan fibers={tray.fibers}/>
    <ol>children()</ol>
    <Fan fibers={tray.fibers}/>
  </figure>
}

// The drawing is ten units high for each fiber, and is stretched to the height of the sleeves.
view Fan(fibers: List<Fiber>) {
  <svg class="fan" viewBox="0 0 100 120" preserveAspectRatio="none" aria-hidden="true">
    for fiber in fibers key fiber.strand.fiber {
      color = jacket(fiber.strand.fiber)
      end_y = fiber.strand.fiber * 10 - 5
      <g data-light={fiber.light.name} data-jacket={color.name} style.--jacket={color.color}>
        <path class="halo" d="M14 60C60 60 45 {end_y} 100 {end_y}"/>
        <path class="core" d="M14 60C60 60 45 {end_y} 100 {end_y}"/>
      </g>
    }
    <rect class="tube" x="0" y="57.5" width="20" height="5"/>
  </svg>
}

view Sleeve(fiber: Fiber) {
  live color = jacket(fiber.strand.fiber)

  <span
    class="sleeve"
    data-light={fiber.light.name}
    data-jacket={@color.name}
    style.--jacket={@color.color}
  >
    <b>{fiber.strand.fiber}</b>
    if fiber.light is not :spare { <span class="sr-only">{@color.name}</span> }
    <span
      class="carries"
      data-tip={if not fiber.owner.is_empty() { "{spoken(fiber)}, {fiber.owner}" }}
    >
      if fiber.circuit.is_empty() {
        <small>
          if fiber.light is :spare { {@color.name} } else { "spare" }
        </small>
      } else {
        {fiber.circuit}
        <small class="owner">" {fiber.owner}"</small>
      }
    </span>
    <LightIcon light={fiber.light}/>
  </span>
}

// The state is never told by color alone.
view LightIcon(light: Light) {
  match light {
    :spare | :live => {}
    :warned => <span class="state" role="img" aria-label="Shares the tray">
      <Icon name={icons.triangle_alert}/>
    </span>
    :marked => <span class="state" role="img" aria-label="Marked">
      <Icon name={icons.scissors}/>
    </span>
    :waiting => <span class="state" role="img" aria-label="Waiting">
      <Icon name={icons.hourglass}/>
    </span>
    :declined => <span class="state" role="img" aria-label="Declined">
      <Icon name={icons.ban}/>
    </span>
    :lit => <span class="state" role="img" aria-label="Agreed">
      <Icon name={icons.check}/>
    </span>
  }
}

pub view Legend() {
  <ul class="legend">
    for (light, words) in legend key light {
      <li data-light={light.name}>
        <span aria-hidden="true"><LightIcon light={light}/></span>{words}
      </li>
    }
  </ul>
}

const legend: List<(Light, Text)> = [
  (:lit, "Lit: its owner consents, or it's spare"),
  (:waiting, "Dark: waiting on its owner"),
  (:declined, "Declined"),
  (:warned, "Not cut, but in an open tray"),
]
