// What the screens share.
import avatar { Avatar }
import drafts
import icons { Icon }
import router
import widgets/dialog
import widgets/toasts
import ../../src/account
import ./sign_in { SignInAgain }

// Goes around every screen.
pub view Layout(children: view()) {
  <title>"Next Workshop"</title>
  if Server.session_ended { <SignInAgain/> }

  // An invisible screen keeps its typing and its scroll position.
  <div class.signed-out={Server.session_ended}>
    children()
    <dialog.ConfirmDialog/>
    <toasts.ToastList/>
  </div>

  // The last title wins, and the screen's may be private.
  if Server.session_ended { <title>"Sign in again"</title> }
}

// Goes around the screens that work without an account.
pub view Porch(children: view()) in Layout { <Welcome>children()</Welcome> }

pub view Welcome(children: view()) {
  <div class="porch">
    <header>
      <Icon name={icons.factory}/>
      <p class="porch-title">"Visiting the Next Workshop"</p>
      <p>
        "Each month your team looks round another's area, scores how tidy it is, and brings home one good idea."
      </p>
    </header>
    <main class="stack">children()</main>
  </div>
}

// Goes around the screens that need an account.
pub view Shell(children: view()) in Layout {
  live me = await Server.account.me()

  // Shows what other people have done meanwhile.
  task live { await Server.follow_changes() }

  <div class="shell side">
    <header>
      <a class="brand" href="/"><Icon name={icons.factory}/>"Next Workshop"</a>
      <nav>
        <NavLink section="" href="/"><Icon name={icons.clipboard_check}/>"This month"</NavLink>
        <NavLink section="results" href="/results"><Icon name={icons.trophy}/>"Results"</NavLink>
        <NavLink section="fixes" href="/fixes"><Icon name={icons.wrench}/>"Fixes"</NavLink>
        <NavLink section="strictness" href="/strictness">
          <Icon name={icons.scale}/>"Strictness"
        </NavLink>
        <NavLink section="ideas" href="/ideas"><Icon name={icons.lightbulb}/>"Ideas"</NavLink>
        <NavLink section="teams" href="/teams"><Icon name={icons.users}/>"Teams"</NavLink>
        <NavLink section="checklist" href="/checklist" class="wide-only">
          <Icon name={icons.list_checks}/>"Checklist"
        </NavLink>
        if @me.is_coordinator {
          <NavLink section="people" href="/people" class="wide-only">
            <Icon name={icons.contact}/>"People"
          </NavLink>
        }
      </nav>
      <div class="row who">
        <a href="/account" aria-label="Your account">
          <Avatar name={@me.name}/>
          <span class="wide-only">{@me.name}</span>
        </a>
        // This waits for unfinished saves itself, and holds even if the tab is closed meanwhile.
        <button class="ghost small" on.click={Server.sign_out("/")}>"Sign out"</button>
      </div>
    </header>
    <main class="flow">
      children()
      <drafts.UnsavedDrafts/>
    </main>
  </div>
}

// `section` is the first segment of the addresses that the link stands for.
view NavLink(section: Str, children: view(), ...a) {
  live is_current = (router.segments().first() else "") == section

  <a aria-current={if @is_current { "page" }} ...>
    children()
  </a>
}

// An input and its label. If what's typed is refused, Stet puts the reason after the label, inside
// the div.
pub view Field(label: Str, ...input) {<div><label>{label} <input .../></label></div>}
