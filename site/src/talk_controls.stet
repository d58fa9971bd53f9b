// What a host does to the talk as a whole.
import browser
import calls
import editing { Draft }
import icons { Icon }
import router
import widgets/dialog
import widgets/menus
import widgets/toasts
import ../../src/board { Board, ShownQuestion }
import ../../src/talks { Phase, ShownTalk }
import ./layout { Field }
import ./question_sheet
import ./quoting_notices { QuotingNotices }
import ./site_address

pub view InviteCard(code: Text) {
  action copy_link() {
    skip if running

    link = site_address.join_link(code)
    if await Clipboard.write(link) {
      toasts.show("The link has been copied.", kind: :success)
    } else {
      toasts.show("This browser wouldn't copy it. The link is {link}", kind: :warning, duration: 0s)
    }
  }

  <article class="card stack">
    <h2 class="eyebrow"><Icon name={icons.ticket}/>"The code to join"</h2>
    <div class="row">
      <span class="code">{code}</span>
      <button class="small end" on.click={copy_link()}><Icon name={icons.link}/>"Copy link"</button>
    </div>
  </article>
}

pub view PhaseButtons(talk: ShownTalk) {
  <div class="row">
    match talk.phase {
      :open => <PhaseButton talk={talk} to={:backing_only} label="Close to new questions"/>
      :backing_only => <PhaseButton talk={talk} to={:open} label="Take questions again"/>
      :ended => <PhaseButton talk={talk} to={:open} label="Reopen the talk"/>
    }
    if talk.phase is not :ended {
      <PhaseButton talk={talk} to={:ended} label="End the talk"/>
    }
  </div>
}

view PhaseButton(talk: ShownTalk, to: Phase, label: Str) {
  live decision = calls.deciding_on(talk.phase)

  <button on.click={await Server.talks.set_phase(talk.code, @decision.seen, to)}>{label}</button>
}

pub view TalkMenu(board: Board, set_aside: List<ShownQuestion>) {
  var is_editing = false
  live decision = calls.deciding_on(board.talk)
  live questions = question_sheet.in_order(board, set_aside)

  action delete() {
    skip if running

    if await dialog.confirm("Delete this talk?", accept: "Delete", is_destructive: true) {
      await Server.talks.delete(@decision.seen)
      router.push("/")
    }
  }

  <menus.Menu class="icon" aria-label="More">
    view label() { <Icon name={icons.ellipsis}/> }
    <menus.MenuLink href="/t/{board.talk.code}">"See it as the audience"</menus.MenuLink>
    <menus.MenuItem on.click={@is_editing = true}>"Edit the title or speaker"</menus.MenuItem>
    if @questions.is_empty() {
      <menus.MenuItem on.click={delete()}>"Delete this talk"</menus.MenuItem>
    } else {
      <menus.MenuItem
        on.click={Files.download(
          File([question_sheet.as_csv(@questions)], "questions-{board.talk.code}.csv")
        )}
      >
        "Download the questions"
      </menus.MenuItem>
    }
  </menus.Menu>
  if @is_editing {
    <DetailsEditor talk={board.talk} on.close={@is_editing = false}/>
  }
}

view DetailsEditor(talk: ShownTalk, on.close) {
  var draft = Draft.of(talk.details)

  <dialog.Dialog aria-label="Edit the talk" on.close={on.close()}>
    <form
      edits={edit @draft}
      key={talk.code}
      on.submit={
        await Server.talks.update(talk.code, form)
        on.close()
      }
    >
      <h2>"Edit the talk"</h2>
      <Field label="Title" value={edit @draft.title} dir="auto" required/>
      <Field label="Speaker (optional)" value={edit @draft.speaker} dir="auto"/>
      <QuotingNotices class="field-error"/>
      <footer>
        <button class="primary">"Save"</button>
        <button type="button" on.click={on.close()}>"Cancel"</button>
      </footer>
    </form>
  </dialog.Dialog>
}
