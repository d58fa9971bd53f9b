// The top of the host's desk: the stage card, or "Up next" while the stage is empty.
import icons { Icon }
import ../../src/board { Board, Queued, ShownQuestion }
import ../../src/hosting
import ./move_button { MoveButton }
import ./question_views { About, Forecast, StageCard }
import ./typed_text { EndsInTyped, TypedParagraph }

// What the host has to deal with now: the question on stage, or else the next one.
pub view Lectern(board: Board) {
  // double_taps.stet only ignores a second tap in the same spot. A press brings a new card whose
  // buttons may be anywhere, and an answer can't be undone, so this turns them all off, for keys
  // too. It's here, and not in the card, so that it outlasts the card.
  action pause() {
    restart if running

    await sleep(1s)
  }

  <fieldset class="lectern" role="none" disabled={pause.running}>
    <CurrentCard board={board} on.press={pause()}/>
  </fieldset>
}

view CurrentCard(board: Board, on.press) {
  // The answer may put another question ahead of the queue's first.
  live following = board.overtaker else board.queue.first()?.question

  if board.talk.phase is :ended {
    <p class="alert">
      "This talk has ended, with {board.answered.size.with_noun("question", "questions")} answered and {board.queue.size} still waiting."
    </p>
  } else if board.on_stage is some(question) {
    // Whatever the audience can change comes after the buttons, so that it can't move them.
    <StageCard question={question} key={question.id}>
      <div class="row">
        <MoveButton question={question} to={:answered} class.primary={@following is none}>
          "Mark answered"
        </MoveButton>
        <MoveButton question={question} to={:set_aside}>"Set aside"</MoveButton>
        <MoveButton question={question} to={:waiting} class="ghost">
          "Return to the queue"
        </MoveButton>
      </div>
      <div class="one-press">
        if @following is some(next) {
          <OnePress question={question} next={next} on.press={on.press()}/>
        } else {
          <small class="muted">"Nothing else is waiting."</small>
        }
      </div>
      <Forecast board={board}/>
    </StageCard>
  } else if board.queue.first() is some(next) {
    <NextCard next={next} key={next.question.id}/>
  } else {
    <p class="card empty">"The next question will be here as soon as someone asks it."</p>
  }
}

// `next` keeps changing while the speaker talks, so only the server checks it, and not
// `deciding_on`.
view OnePress(question: ShownQuestion, next: ShownQuestion, on.press) {
  <button
    class="primary"
    aria-describedby="then"
    on.click={
      on.press()
      await Server.hosting.answer_and_start(question.id, next.id)
    }
  >
    "Answered, start the next"
  </button>
  <EndsInTyped id="then" class="then" text={next.text}><strong>"Then: "</strong></EndsInTyped>
}

view NextCard(next: Queued) {
  <article class="card stack up-next holds-typed">
    <h2 class="eyebrow"><Icon name={icons.arrow_right}/>"Up next"</h2>
    <TypedParagraph class="headline" text={next.question.text}/>
    <About question={next.question}/>
    <div class="row">
      <MoveButton question={next.question} to={:on_stage} class="primary">
        "Start answering"
      </MoveButton>
      <MoveButton question={next.question} to={:set_aside}>"Set aside"</MoveButton>
      if next.unserved_backers > 0 {
        <small class="muted end">
          "A first answer for {next.unserved_backers.with_noun("person", "people")}"
        </small>
      }
    </div>
  </article>
}
