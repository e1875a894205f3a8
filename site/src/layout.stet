// What the screens share.
import avatar { Avatar }
import drafts
import icons { Icon }
import router
import widgets/dialog
import widgets/toasts
import widgets/tooltips
import ../../src/account
import ../../src/cases
import ./sign_in { SignInAgain }

// Goes around every screen.
pub view Layout(children: view()) {
  <title>"Precedent Guide"</title>
  if Server.session_ended { <SignInAgain/> }

  // An invisible screen keeps its typing and its scroll position.
  <div class.signed-out={Server.session_ended}>children()</div>

  // The last title wins, and the screen's may be private.
  if Server.session_ended { <title>"Sign in again"</title> }
}

// Goes around the screens that need an account.
pub view Shell(children: view()) in Layout {
  live me = await Server.account.me()
  live counts = await Server.cases.counts()

  // Colleagues' rulings show up as they're saved.
  task live { await Server.follow_changes() }

  <div class="shell">
    <header>
      <a class="brand" href="/"><Icon name={icons.scale}/>"Precedent Guide"</a>
      <nav>
        <a href="/" aria-current={if_in("")}><Icon name={icons.gavel}/>"New ruling"</a>
        <a href="/cases" aria-current={if_in("cases")}><Icon name={icons.book_open}/>"Case book"</a>
        <a href="/review" aria-current={if_in("review")}>
          <Icon name={icons.inbox}/>"Review"
          if @counts.in_review > 0 { <span class="badge warning">"{@counts.in_review}"</span> }
        </a>
        <a href="/guide" aria-current={if_in("guide")}><Icon name={icons.list_ordered}/>"Guide"</a>
        if @me.role is :administrator {
          <a href="/people" aria-current={if_in("people")}><Icon name={icons.users}/>"People"</a>
        }
      </nav>
      <div class="row">
        <a href="/account" aria-label="Your account"><Avatar name={@me.name}/></a>
        <button class="ghost small" on.click={Server.sign_out("/")}>"Sign out"</button>
      </div>
    </header>
    <main class="flow">children() <drafts.UnsavedDrafts/></main>
  </div>
  <dialog.ConfirmDialog/>
  <toasts.ToastList/>
  <tooltips.Tooltips/>
}

// Gives a link's `aria-current`, which is set if the address begins with this segment.
fn if_in(section: Str) -> Literal? {
  if (router.segments().first() else "") == section { "page" } else { none }
}

// Goes around the screens for people who aren't signed in.
pub view Outside(children: view()) in Layout { <Doorway>children()</Doorway> }

pub view Doorway(children: view()) {
  <main class="doorway">
    <hgroup>
      <Icon name={icons.scale}/>
      <p class="name">"Precedent Guide"</p>
      <p>"Treat like cases alike, whoever is on duty."</p>
    </hgroup>
    children()
  </main>
}

// An input and its label. If what's typed is refused, Stet puts the reason after the label, inside
// the div.
pub view Field(label: Str, ...input) {<div><label>{label} <input .../></label></div>}

// Put this first in a form whose save can't be taken back. Enter in a field presses a form's first
// button, and this one does nothing. Disabling it wouldn't do, since Chromium may then press the
// next.
pub view NoSubmitOnEnter() {
  <button hidden on.click={event.prevent_default()}>"Nothing"</button>
}
