// What the screens share.
import avatar { Avatar }
import drafts
import icons { Icon }
import router
import widgets/dialog
import widgets/menus
import widgets/toasts
import ../../src/account { Me }
import ./sign_in { SignInAgain }

// Goes around every screen, including the sign-in form.
pub view Layout(children: view()) {
  <title>"What Can I Use Instead"</title>
  if Server.session_ended { <SignInAgain/> }

  // An invisible screen keeps its typing and its scroll position.
  <div class.signed-out={Server.session_ended}>children()</div>
  <dialog.ConfirmDialog/>
  <toasts.ToastList/>

  // The last title wins, and the screen's may be private.
  if Server.session_ended { <title>"Sign in again"</title> }
}

// Goes around the screens that need no account.
pub view VisitorLayout(children: view()) in Layout {
  <main class="flow narrow">children()</main>
}

// Goes around the screens that need an account.
pub view Shell(children: view()) in Layout {
  live me = await Server.account.me()

  task live { await Server.follow_changes() }

  <div class="shell">
    <header>
      <a class="brand" href="/"><Seal/>"What Can I Use Instead"</a>
      <nav>
        if @me.is_editor {
          <NavLink section="desk" icon={icons.inbox} label="Desk"/>
          <NavLink section="library" icon={icons.book_open} label="Substitutions"/>
          <NavLink section="ingredients" icon={icons.carrot} label="Ingredients"/>
        } else {
          <NavLink section="ask" icon={icons.message_circle_plus} label="Ask"/>
          <NavLink section="questions" icon={icons.messages_square} label="My questions"/>
          <NavLink section="kitchen" icon={icons.refrigerator} label="My kitchen"/>
        }
      </nav>
      <div class="row"><AccountMenu me={@me}/></div>
    </header>
    <main class="flow"><drafts.UnsavedDrafts/>children()</main>
  </div>
}

pub view Seal() { <span class="seal"><Icon name={icons.soup}/></span> }

view NavLink(section: Str, icon: icons.Drawing, label: Str) {
  <a href="/{section}" aria-current={if router.segments().first() == section { "page" }}>
    <Icon name={icon}/>
    {label}
  </a>
}

view AccountMenu(me: Me) {
  <menus.Menu class="ghost" aria-label="Account menu">
    view label() {
      <Avatar name={me.name}/>
      <span class="wide-only account-name">{me.name}</span>
    }
    <menus.MenuLink href="/account">"Your account"</menus.MenuLink>
    if me.is_editor { <menus.MenuLink href="/people">"People"</menus.MenuLink> }
    <menus.MenuItem on.click={Server.sign_out("/")}>"Sign out"</menus.MenuItem>
  </menus.Menu>
}

// An input and its label. If what's typed is refused, Stet puts the reason after the label, inside
// the div.
pub view Field(label: Str, ...input) {<div><label>{label} <input .../></label></div>}
