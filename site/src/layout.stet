// What the screens share.
import icons { Icon }
import widgets/dialog
import widgets/toasts
import ./sign_in { SignInAgain }

// Goes around every screen.
pub view Layout(children: view()) {
  <title>"Days for Noisy Work"</title>
  if Server.session_ended { <SignInAgain/> }

  // An invisible screen keeps its typing and its scroll position.
  <div class.signed-out={Server.session_ended}>children()</div>
  <dialog.ConfirmDialog/>
  <toasts.ToastList/>

  // The last title wins, and the screen's may be private.
  if Server.session_ended { <title>"Sign in again"</title> }
}

// Goes around the screens that need no account.
pub view LobbyLayout(children: view()) in Layout { <Lobby>children()</Lobby> }

pub view Lobby(children: view()) {
  <div class="lobby">
    <aside>
      <p class="brand"><Icon name={icons.drill}/>"Days for Noisy Work"</p>
      <p class="motto">"Drill on the same days. Leave the rest in peace."</p>
      <p>
        "Book your loud renovation work, see what's coming through your walls, and know that no home has to hear more than its share in a week."
      </p>
    </aside>
    <main class="flow narrow">children()</main>
  </div>
}

// An input and its label. If what's typed is refused, Stet puts the reason after the label, inside
// the div.
pub view Field(label: Str, hint: Str = "", ...input) {
  <div>
    <label>{label} <input .../></label>
    if not hint.is_empty() { <small class="hint">{hint}</small> }
  </div>
}
