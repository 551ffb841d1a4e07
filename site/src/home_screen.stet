// The first screen, which depends on who is looking.
import ../../src/account
import ../../src/home
import ./board { Board }
import ./inbox { Inbox }
import ./layout { Shell }

view HomeScreen() at "/" in Shell {
  live me = await Server.account.profile()
  live found = await Server.home.of_user()

  match @found {
    :board(rows) => <Board rows={rows} role={@me.role}/>
    :inbox(jobs) => <Inbox jobs={jobs}/>
    :newcomer => {
      <h1>"Welcome, {@me.name}"</h1>
      <p class="empty">
        "An admin has to give you a role, or link you to your company. This page will change when they have."
      </p>
    }
  }
}
