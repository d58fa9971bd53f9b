import widgets/toasts
import ../../share/limits { max_question_chars }
import ../../src/audience { Seat }
import ../../src/board { Board }
import ./merged
import ./question_views { About }
import ./audience_lists { BackButton }
import ./suggestions
import ./typed_text { TypedParagraph }

pub view AskForm(board: Board, seat: Seat) {
  var typed = ""
  live length = @typed.char_count()

  <form
    class="card"
    class.blank={@length == 0}
    key={board.talk.code}
    on.submit={
      // allow(unchecked-edit): This form only adds a question, and its fields start empty.
      _ = await Server.audience.ask(board.talk.code, form)
      form.reset()
      @typed = ""
      toasts.show("Your question is in the queue.", kind: :success)
    }
  >
    <div>
      <label>
        <span class="prompt">"Your question"</span>
        <textarea
          name="text"
          dir="auto"
          required
          placeholder="What would you like to ask?"
          on.input={@typed = value}
        ></textarea>
      </label>
    </div>
    <small id="unsigned-warning" class="muted">
      "Your name is hidden unless you show it, but the weights can give away what you ask and back."
    </small>
    <div class="row">
      <label>
        <input type="checkbox" name="is_signed" aria-describedby="unsigned-warning"/>"Show my name"
      </label>
      <small class={if @length > max_question_chars { "end danger" } else { "end muted" }}>
        "{@length}/{max_question_chars}"
      </small>
      <button class="primary">"Ask"</button>
    </div>
    if not @typed.is_blank() {
      <AlreadyAsked typed={@typed} board={board} seat={seat}/>
    }
  </form>
}

view AlreadyAsked(typed: Text, board: Board, seat: Seat) {
  live waiting = board.queue.map(it => merged.texts(it.question).map(suggestions.clues))
  live matches =
    suggestions.offered_for(suggestions.clues(typed), @waiting).map(at => board.queue[at])

  if not @matches.is_empty() {
    <div class="similar holds-typed">
      <p class="eyebrow">"Already in the queue?"</p>
      <ul class="list">
        for queued in @matches key queued.question.id {
          <li>
            <div>
              <TypedParagraph text={queued.question.text}/>
              if not queued.question.repeats.is_empty() { <About question={queued.question}/> }
            </div>
            <BackButton question={queued.question} seat={seat}/>
          </li>
        }
      </ul>
    </div>
  }
}
