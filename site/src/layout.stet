// What the screens share.
import avatar { Avatar }
import icons { Icon }
import router
import widgets/dialog
import widgets/toasts
import ../../src/account
import ./sign_in { SignInAgain }

// Goes around every screen.
pub view Layout(children: view()) {
  <title>"Boards for One Tabletop"</title>
  if Server.session_ended { <SignInAgain/> }

  // An invisible screen keeps its typing and its scroll position.
  <div class.signed-out={Server.session_ended}>children()</div>

  // The last title wins, and the screen's may be private.
  if Server.session_ended { <title>"Sign in again"</title> }
}

// Goes around a visitor's forms.
pub view Narrow(children: view()) in Layout { <main class="flow narrow">children()</main> }

// Goes around the screens that need an account.
pub view Shell(children: view()) in Layout {
  live name = await Server.account.my_name()
  live is_buyer = await Server.account.is_buyer()

  task live { await Server.follow_changes() }

  <div class="shell">
    <header>
      <a class="brand" href="/"><Icon name={icons.tree_deciduous}/>"One Tabletop"</a>
      <Navigation is_buyer={@is_buyer}/>
      <div class="row">
        <a href="/account" class="row account-link" aria-label="Your account">
          <Avatar name={@name}/>
          <span class="wide-only">{@name}</span>
        </a>
        <button class="ghost small" on.click={Server.sign_out("/")}>"Sign out"</button>
      </div>
    </header>
    <main class="flow">children()</main>
  </div>
  <dialog.ConfirmDialog/>
  <toasts.ToastList/>
}

view Navigation(is_buyer: Bool) {
  <nav>
    <NavLink href="/" section="tops"><Icon name={icons.rows_3}/>"Tabletops"</NavLink>
    <NavLink href="/logs" section="logs">
      <Icon name={icons.trees}/>
      if is_buyer { "Lumber" } else { "My logs" }
    </NavLink>
    <NavLink href="/orders" section="orders"><Icon name={icons.clipboard_list}/>"Orders"</NavLink>
    if is_buyer {
      <NavLink href="/people" section="people"><Icon name={icons.users}/>"People"</NavLink>
    }
  </nav>
}

// It's marked as the current page on every screen whose path begins with `section`.
view NavLink(section: Str, children: view(), ...a) {
  live is_current = (router.segments().first() else "tops") == section

  <a aria-current={if @is_current { "page" }} ...>
    children()
  </a>
}

// An input and its label. If what's typed is refused, Stet puts the reason after the label, inside
// the div.
pub view Field(label: Str, ...input) {<div><label>{label} <input .../></label></div>}
