import server/scenarios
import ./account { signed_in }
import ./main { play }

// Runs a scene on a server that has the sample network.
pub fn on_sample(scene: fn()) {
  play(() => {
    signed_in("admin").send(Server.sample.load("a-password"))
    scene()
  })
}

test "the sample isn't loaded over a network" with scenarios {
  on_sample(() => {
    expect signed_in("admin").send(Server.sample.load("a-password")) fails e
      and e.message == "The sample can only be loaded into an empty network."
  })
}
