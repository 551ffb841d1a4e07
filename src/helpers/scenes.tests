// Scenes that begin with the sample network. `play`, in main.tests, begins with an empty server.
import ../main { play }
import ../sample
import ./accounts { signed_in }
import ./times { set_clock }

// Runs a scene on a server that has the sample network.
pub fn on_sample(scene: fn()) {
  play(() => {
    signed_in("admin").send(Server.sample.load("a-password", false, 0))
    scene()
  })
}

// Runs a scene on the sample network, from 09:00 on Saturday 9 January 2027.
pub fn in_january(scene: fn()) {
  on_sample(() => {
    set_clock("2027-01-09T09:00")
    scene()
  })
}
