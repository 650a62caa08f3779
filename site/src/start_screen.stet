// The first screen sends each person on to theirs. A newcomer waits here until they have a home.
import router
import ../../src/account
import ./layout { Field }
import ./shell { Shell }

view StartScreen() at "/" in Shell {
  live me = await Server.account.me()

  task move_on {
    restart on @me

    if @me.home_id is some(home_id) {
      router.replace("/homes/{home_id}")
    } else if @me.is_manager {
      router.replace("/building")
    }
  }

  if @me.home_id is none and not @me.is_manager {
    <h1>"Welcome, {@me.name}"</h1>
    <form class="card short-form" on.submit={await Server.account.ask_for_home(form)}>
      <p>
        "Tell the building's manager where you live. Your calendar will appear here once they've confirmed it."
      </p>
      <Field label="Your apartment" name="home" placeholder="Such as 3B" required/>
      if @me.asked_for is some(home) {
        <p class="alert success" role="status">
          "You've asked for {home}. It's now up to the manager."
        </p>
      }
      <footer><button class="primary">"Ask the manager"</button></footer>
    </form>
  }
}
