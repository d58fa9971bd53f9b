// What the screens share.
import avatar { Avatar }
import icons { Icon }
import widgets/dialog
import widgets/toasts
import widgets/tooltips
import ../../src/account
import ./double_taps { IgnoreSecondTaps }
import ./quoting_notices { QuotingNotices }
import ./sign_in { SignInAgain }
import ./typed_text { TypedSpan }

// Hides a screen when the session ends, so leave it off those that need no account.
pub view Layout(children: view()) {
  <title>"Questions From the Whole Room"</title>
  if Server.session_ended { <SignInAgain/> }

  // An invisible screen keeps its typing and its scroll position.
  <div class.signed-out={Server.session_ended}>children()</div>

  // The last title wins, and the screen's may be private.
  if Server.session_ended { <title>"Sign in again"</title> }
}

// Goes around the first screen, and those of the audience and the host.
pub view Shell(children: view()) in Layout {
  live name = await Server.account.my_name()

  task live { await Server.follow_changes() }

  <IgnoreSecondTaps>
    <div class="shell">
      <header>
        <a class="brand" href="/"><Icon name={icons.messages_square}/>"Whole Room"</a>
        <div class="row end">
          <a class="row account-link" href="/account" aria-label="Your account">
            <Avatar name={@name}/>
            <TypedSpan class="wide-only" text={@name}/>
          </a>
          <button class="ghost" on.click={Server.sign_out("/")}>"Sign out"</button>
        </div>
      </header>
      children()
      <dialog.ConfirmDialog/>
      <QuotingNotices status={true} class="card unsent"/>
      <toasts.ToastList/>
      <tooltips.Tooltips/>
    </div>
  </IgnoreSecondTaps>
}

// Goes around the screens about accounts, which are a single narrow column.
pub view Narrow(children: view()) in Layout { <main class="flow narrow">children()</main> }

// The same column, for someone who may be unable to sign in.
pub view NarrowForAnyone(children: view()) { <main class="flow narrow">children()</main> }

// An input and its label. If what's typed is refused, Stet puts the reason after the label, inside
// the div.
pub view Field(label: Str, ...input) {<div><label>{label} <input .../></label></div>}
