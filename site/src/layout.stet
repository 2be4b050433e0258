// What the screens share.
import avatar { Avatar }
import form_state
import icons { Icon }
import router
import widgets/dialog
import widgets/toasts
import ../../src/account
import ./sign_in { SignInAgain }

// Goes around every screen.
pub view Layout(children: view()) {
  <title>"Halls Along the Tour"</title>
  if Server.session_ended { <SignInAgain/> }

  // An invisible screen keeps its typing and its scroll position.
  <div class.signed-out={Server.session_ended}>children()</div>
  <dialog.ConfirmDialog/>
  <toasts.ToastList/>

  // The last title wins, and the screen's may be private.
  if Server.session_ended { <title>"Sign in again"</title> }
}

// Goes around the screens for accounts and passwords.
pub view Narrow(children: view()) in Layout { <main class="flow narrow">children()</main> }

// Goes around the screens for tours, and keeps them up with what other people do.
pub view Shell(children: view()) in Layout {
  live name = await Server.account.my_name()
  task live { await Server.follow_changes() }

  <header class="masthead">
    <a class="wordmark" href="/"><Icon name={icons.signpost}/>"Halls Along the Tour"</a>
    <a class="row end" href="/account" aria-label="Your account">
      <Avatar name={@name}/>
      <span class="wide-only">{@name}</span>
    </a>
    <button class="ghost small" on.click={Server.sign_out("/")}>"Sign out"</button>
  </header>
  <main class="flow">children()</main>
}

// An input and its label. If what's typed is refused, Stet puts the reason after the label, inside
// the div.
pub view Field(label: Str, ...input) {<div><label>{label} <input .../></label></div>}

// For a form that edits what's saved, whose changes aren't put back once its screen is left.
pub view AskBeforeLeaving(form_id: Str) {
  task asking {
    run while form_state.is_dirty(form_id)

    await router.ask_before_leaving("Leave without saving?")
  }
}
