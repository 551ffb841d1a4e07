// What a visitor sees: what the app is for, a made-up tray, and the form to sign in.
import ../../share/diagram { Fiber, Tray }
import ../../share/strands { Strand, strands_of }
import ./sign_in { SignInForm }
import ./tray_diagram { Trays }

pub view Welcome() {
  <main class="welcome">
    <hgroup>
      <h1>"Live Closure Permit"</h1>
      <p>"Mark the strands that you'll cut. Each one lights up as its owner consents."</p>
    </hgroup>
    <div class="wide-only" aria-hidden="true">
      <Trays trays={[Tray { number: 1, fibers: strands_of(1).map(strand => example(strand)) }]}/>
    </div>
    <SignInForm/>
  </main>
}

fn example(strand: Strand) -> Fiber {
  match strand.fiber {
    1..=3 | 9..=12 => Fiber { strand, light: :lit, circuit: "Consented" }
    6..=7 => Fiber { strand, light: :waiting, circuit: "Waiting on its owner" }
    else => Fiber { strand, light: :spare }
  }
}
