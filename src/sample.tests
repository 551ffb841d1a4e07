import server/scenarios { wait }
import ./board
import ./home
import ./main { play }
import ./helpers/accounts { signed_in }
import ./helpers/job_steps { start_as }
import ./helpers/scenes { on_sample }

test "the sample isn't loaded over a network" with scenarios {
  on_sample(() => {
    expect signed_in("admin").send(Server.sample.load("a-password", false, 0)) fails e
      and e.message == "The sample can only be loaded into an empty network."
  })
}

test "the sample's jobs are at every stage, with conflicts, at any hour and in any zone"
    with scenarios {
  play(() => {
    wait(each(0h, 14h + 30m))
    admin = signed_in("admin")
    admin.send(Server.sample.load("a-password", true, each(0, -480, 330)))
    :board(rows) = admin.send(Server.home.of_user()) else panic("an admin has the board")
    expect rows.map(row => "{row.closure} {row.status.name} {row.has_conflict}") == [
      "Rail Yard signed false",
      "Mill Street signed false",
      "Rail Yard blocked true",
      "Harbor Bridge waiting false",
      "Quarry Road ready true",
      "Mill Street ready true",
      "Holm Gate declined true",
    ]
    expect admin.send(Server.board.closed(none)).rows.map(row => row.status) == [:finished]
    start_as("sam", rows[0].id)
  })
}
