// What the screens share.
import avatar { Avatar }
import icons { Icon }
import router
import widgets/dialog
import widgets/menus
import widgets/toasts
import widgets/tooltips
import ../../src/account { Me }
import ../../src/office
import ./sign_in { SignInAgain }

// Goes around every screen.
pub view Layout(children: view()) {
  <title>"Last Posting Dates"</title>
  if Server.session_ended { <SignInAgain/> }

  // An invisible screen keeps its typing and its scroll position.
  <div class.signed-out={Server.session_ended}>children()</div>
  <dialog.ConfirmDialog/>
  <toasts.ToastList/>
  <tooltips.Tooltips/>

  // The last title wins, and the screen's may be private.
  if Server.session_ended { <title>"Sign in again"</title> }
}

// Goes around the screens for signing in, and those that report an error.
pub view Plain(children: view()) in Layout { <main class="flow narrow">children()</main> }

// Adds the bar, which for staff has the back office's links.
pub view Shell(children: view()) in Layout {
  live me = await Server.account.me()

  // A poster in the lobby gets its warnings without anyone reloading it.
  task live { await Server.follow_changes() }

  <div class="shell" class.side={@me is not none}>
    <header class="screen-only">
      <a class="brand" href="/"><Icon name={icons.mailbox}/>"Last Posting Dates"</a>
      if @me is some(me) {
        <StaffLinks/>
        <AccountMenu me={me}/>
      } else {
        <a class="button ghost end" href="/destinations">"Staff sign-in"</a>
      }
    </header>
    <main class="flow">children()</main>
  </div>
}

view StaffLinks() {
  live waiting = Server.office.unpublished_count()

  <nav>
    <SectionLink section=""><Icon name={icons.newspaper}/>"Poster"</SectionLink>
    <SectionLink section="destinations"><Icon name={icons.map_pin}/>"Destinations"</SectionLink>
    <SectionLink section="transport"><Icon name={icons.truck}/>"Transport"</SectionLink>
    <SectionLink section="closed-days"><Icon name={icons.calendar_x}/>"Closed days"</SectionLink>
    <SectionLink section="publish">
      <Icon name={icons.stamp}/>"Publish"
      if @waiting is some(count) and count > 0 {
        <span class="badge danger waiting" title="Changes that aren't on the poster yet">
          {count}
        </span>
      }
    </SectionLink>
    <SectionLink section="history"><Icon name={icons.history}/>"History"</SectionLink>
  </nav>
}

view SectionLink(section: Str, children: view()) {
  live is_current = (router.segments().first() else "") == section

  <a href="/{section}" aria-current={if @is_current { "page" }}>
    children()
  </a>
}

view AccountMenu(me: Me) {
  <menus.Menu class="ghost" aria-label="Account">
    view label() {
      <Avatar name={me.name}/> <span class="wide-only">{me.name}</span>
    }
    <menus.MenuLink href="/account">"Your account"</menus.MenuLink>
    if me.is_clerk { <menus.MenuLink href="/people">"People"</menus.MenuLink> }
    <menus.MenuItem on.click={Server.sign_out("/")}>"Sign out"</menus.MenuItem>
  </menus.Menu>
}

// An input and its label. If what's typed is refused, Stet puts the reason after the label, inside
// the div.
pub view Field(label: Str, ...input) {<div><label>{label} <input .../></label></div>}

pub view Missing(thing: Str) {
  <div class="empty"><h1>"There's no such {thing}"</h1><p>"Someone may have removed it."</p></div>
}
