// The first screen.
import ./shell { Shell }
import ../../src/account

view StartScreen() at "/" in Shell {
  live me = await Server.account.me()

  <h1>"Welcome, {@me.name}"</h1>
}
