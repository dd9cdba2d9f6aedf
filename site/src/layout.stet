// What the screens share.
import icons { Icon }
import router
import tab
import widgets/dialog
import widgets/menus
import widgets/toasts
import ../../src/account { Viewer }
import ./bag
import ./sign_in { SignInAgain }

// Goes around every screen, including the sign-in form.
pub view Layout(children: view()) {
  <title>"Until We Run Out"</title>
  if Server.session_ended { <SignInAgain/> }

  // An invisible screen keeps its typing and its scroll position.
  <div class.signed-out={Server.session_ended}>children()</div>
  <dialog.ConfirmDialog/>
  <toasts.ToastList/>

  // The last title wins, and the screen's may be private.
  if Server.session_ended { <title>"Sign in again"</title> }
}

// The deli's frame. It keeps every screen up to date with what other people are doing.
pub view Shell(children: view()) in Layout {
  live viewer = await Server.account.viewer()

  task live { await Server.follow_changes() }

  // That rests in a hidden tab, whose title still has to tell of a new ticket or a ready order.
  task refresh_while_hidden {
    run while not tab.visible

    loop {
      await sleep(30s)
      Server.refresh()
    }
  }

  <div class="shell">
    <header>
      <Brand/>
      if @viewer is some(viewer) {
        <Navigation is_staff={viewer.is_staff}/>
        <AccountMenu viewer={viewer}/>
        <bag.OrderWatchers/>
      } else {
        <a class="button end" href="/sign-in">"Sign in"</a>
      }
    </header>
    <main class="flow">children()</main>
  </div>
}

// A frame that needs nothing from the server, for signing in and for errors.
pub view Doorway(children: view()) in Layout {
  <div class="shell">
    <header><Brand/></header>
    <main class="flow narrow">children()</main>
  </div>
}

view Brand() {
  <a class="brand" href="/"><Icon name={icons.sandwich}/><span>"Until We Run Out"</span></a>
}

view Navigation(is_staff: Bool) {
  <nav>
    <NavLink section="" label="Menu" icon={icons.sandwich}/>
    <NavLink section="orders" label="My orders" icon={icons.shopping_bag}/>
    if is_staff {
      <NavLink section="tickets" label="Tickets" icon={icons.receipt_text}/>
      <NavLink section="pantry" label="Pantry" icon={icons.refrigerator}/>
      <NavLink section="recipes" label="Recipes" icon={icons.book_open}/>
      <NavLink section="hours" label="Hours" icon={icons.clock}/>
    }
  </nav>
}

view NavLink(section: Str, label: Str, icon: icons.Drawing) {
  live is_current = (router.segments().first() else "") == section
  live address: Href = if section.is_empty() { "/" } else { "/{section}" }

  <a href={@address} aria-current={if @is_current { "page" }}>
    <Icon name={icon}/>{label}
  </a>
}

view AccountMenu(viewer: Viewer) {
  <div class="row end">
    <menus.Menu class="ghost" aria-label="Account">
      view label() {
        <Icon name={icons.circle_user}/>
        <span class="wide-only">{viewer.name}</span>
      }
      <menus.MenuLink href="/account">"Your account"</menus.MenuLink>
      if viewer.is_staff { <menus.MenuLink href="/people">"People"</menus.MenuLink> }
      <menus.MenuItem on.click={Server.sign_out("/")}>"Sign out"</menus.MenuItem>
    </menus.Menu>
  </div>
}

// An input and its label. If what's typed is refused, Stet puts the reason after the label, inside
// the div.
pub view Field(label: Str, ...input) {<div><label>{label} <input .../></label></div>}

pub view SaveOrCancel(label: Str = "Save", on.cancel) {
  <footer>
    <button type="button" on.click={on.cancel()}>"Cancel"</button>
    <button class="primary">{label}</button>
  </footer>
}
