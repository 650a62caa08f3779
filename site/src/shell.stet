// The frame around the screens that need an account.
import avatar { Avatar }
import icons { Icon }
import router
import ./layout { Layout }
import ../../src/account

pub view Shell(children: view()) in Layout {
  live me = await Server.account.me()

  // Keeps every screen up to date with what other people do.
  task live { await Server.follow_changes() }

  <div class="shell">
    <header>
      <a class="brand" href="/"><Icon name={icons.drill}/><span>{@me.building}</span></a>
      <nav>
        if @me.home_id is some(home_id) {
          <NavLink to="/homes/{home_id}"><Icon name={icons.calendar_days}/>"Calendar"</NavLink>
          <NavLink to="/homes/{home_id}/book"><Icon name={icons.hammer}/>"Book days"</NavLink>
        }
        if @me.is_manager {
          <NavLink to="/building"><Icon name={icons.building}/>"Building"</NavLink>
          <NavLink to="/bookings"><Icon name={icons.clipboard_list}/>"Bookings"</NavLink>
          <NavLink to="/people">
            <Icon name={icons.users}/>
            if @me.people_waiting > 0 { "People ({@me.people_waiting})" } else { "People" }
          </NavLink>
          <NavLink to="/settings"><Icon name={icons.scale}/>"Rules"</NavLink>
        }
      </nav>
      <div class="row">
        <a class="account-link" href="/account" aria-label="Your account">
          <Avatar name={@me.name}/>
          <span class="wide-only">{@me.name}</span>
        </a>
        <button class="ghost small" on.click={Server.sign_out("/")}>"Sign out"</button>
      </div>
    </header>
    <main class="flow">children()</main>
  </div>
}

view NavLink(to: Href, children: view()) {
  live is_current = "/{router.segments().join("/")}" == "{to}"

  <a href={to} aria-current={if @is_current { "page" }}>
    children()
  </a>
}
