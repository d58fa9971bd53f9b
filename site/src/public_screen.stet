// What's projected at the front of the room. It needs no account.
import icons { Icon }
import ../../share/qr_code
import ../../share/talk_code
import ../../src/board { Board, ShownQuestion }
import ./question_views { Byline, Forecast, PhaseBadge, QueueRow, TimesAsked, WeightKey, is_long }
import ./site_address
import ./typed_text { TypedHeading, TypedParagraph }

const rows_shown = 3

view PublicScreen(code: Text) at "/screen/{code}" {
  live board = await Server.board.show(talk_code.normalized(code))

  task live { await Server.follow_changes() }

  <title>{@board.talk.details.title}</title>
  <div class="projector dark">
    <main>
      <header>
        <TypedHeading class="title" text={@board.talk.details.title}/>
        <TypedParagraph class="speaker muted" text={@board.talk.details.speaker}/>
      </header>
      <Program board={@board}/>
    </main>
    <aside>
      <PhaseBadge talk={@board.talk}/>
      <JoinPanel code={@board.talk.code}/>
      <p class="rule muted">
        "Your backing counts in full until one of your picks is answered. Then it's ½, then ⅓."
      </p>
      <p class="tally">"{@board.answered.size} answered · {@board.queue.size} waiting"</p>
    </aside>
  </div>
}

view Program(board: Board) {
  if board.talk.phase is :ended {
    <div class="feature"><p class="headline">"Thank you for your questions."</p></div>
  } else if board.on_stage is some(question) {
    <Feature question={question} key={question.id}><Icon name={icons.mic}/>"Now answering"</Feature>
    <Forecast board={board}/>
    <Following board={board} skipping={0} count={rows_shown - 1}/>
  } else if board.queue.first() is some(next) {
    <Feature question={next.question} key={next.question.id}>
      <Icon name={icons.arrow_right}/>"Up next"
    </Feature>
    <Following board={board} skipping={1} count={rows_shown}/>
  } else {
    <div class="feature">
      <p class="headline">
        if board.talk.phase is :open {
          "What would you like to ask?"
        } else {
          "No questions are waiting."
        }
      </p>
    </div>
  }
}

view Feature(question: ShownQuestion, children: view()) {
  <div class="feature" class.long={is_long(question)}>
    <div class="row">
      <h2 class="eyebrow">children()</h2><span class="end"><TimesAsked question={question}/></span>
    </div>
    <TypedParagraph class="headline" text={question.text}/>
    <Byline question={question}/>
  </div>
}

view Following(board: Board, skipping: Int, count: Int) {
  live rows = board.queue.filter(it => skipping < it.position <= skipping + count)

  <ul class="questions holds-typed" aria-label="The queue">
    for queued in @rows key queued.question.id {
      <QueueRow queued={queued} board={board}><TimesAsked question={queued.question}/></QueueRow>
    }
  </ul>
  if not @rows.is_empty() { <WeightKey/> }
}

view JoinPanel(code: Text) {
  live picture = qr_code.encode(site_address.join_link(code))

  // A scanner needs a light margin of four cells.
  if @picture is some(qr) {
    <svg
      class="qr"
      viewBox="-4 -4 {qr.side + 8} {qr.side + 8}"
      role="img"
      aria-label="QR code to join"
    >
      <path d={qr.outline()}/>
    </svg>
  }
  <div>
    <p>"Scan to join, or go to"</p>
    <p><strong>{site_address.name}</strong></p>
    <p>"and enter"</p>
    <a class="code" href="/t/{code}">{code}</a>
  </div>
}
