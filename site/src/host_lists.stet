// The host's questions, with the buttons that move them.
import calls
import icons { Icon }
import widgets/tabs
import ../../src/board { Board, Queued, ShownQuestion }
import ../../src/hosting
import ../../src/ranking { Status }
import ./merge_dialog { MergeDialog }
import ./question_views { About, Forecast, QueueRow, SettledRow, StageCard, WeightKey }

// What the host has to deal with now: the question on stage, or else the next one.
pub view Lectern(board: Board) {
  // A press replaces the card, and an answer can't be undone, so the pause has to outlast the card.
  action pause() {
    restart if running

    await sleep(1s)
  }

  <fieldset class="lectern" role="none" disabled={pause.running}>
    <CurrentCard board={board} on.press={pause()}/>
  </fieldset>
}

view CurrentCard(board: Board, on.press) {
  // The answer may put another question ahead of the queue's first.
  live following = board.overtaker else board.queue.first()?.question

  if board.talk.phase is :ended {
    <p class="alert">
      "This talk has ended, with {board.answered.size.with_noun("question", "questions")} answered and {board.queue.size} still waiting."
    </p>
  } else if board.on_stage is some(question) {
    // Whatever the audience can change comes after the buttons, so that it can't move them.
    <StageCard question={question} key={question.id}>
      <div class="row">
        <MoveButton question={question} to={:answered} class.primary={@following is none}>
          "Mark answered"
        </MoveButton>
        <MoveButton question={question} to={:set_aside}>"Set aside"</MoveButton>
        <MoveButton question={question} to={:waiting} class="ghost">
          "Return to the queue"
        </MoveButton>
      </div>
      <div class="one-press">
        if @following is some(next) {
          <OnePress question={question} next={next} on.press={on.press()}/>
        } else {
          <small class="muted">"Nothing else is waiting."</small>
        }
      </div>
      <Forecast board={board}/>
    </StageCard>
  } else if board.queue.first() is some(next) {
    <NextCard next={next} key={next.question.id}/>
  } else {
    <p class="card empty">"The next question will be here as soon as someone asks it."</p>
  }
}

// `next` keeps changing while the speaker talks, so only the server checks it, and not
// `deciding_on`.
view OnePress(question: ShownQuestion, next: ShownQuestion, on.press) {
  <button
    class="primary"
    aria-describedby="then"
    on.click={
      on.press()
      await Server.hosting.answer_and_start(question.id, next.id)
    }
  >
    "Answered, start the next"
  </button>
  <p id="then"><strong>"Then: "</strong><bdi>{next.text}</bdi></p>
}

view NextCard(next: Queued) {
  <article class="card stack up-next">
    <h2 class="eyebrow"><Icon name={icons.arrow_right}/>"Up next"</h2>
    <p class="headline" dir="auto">{next.question.text}</p>
    <About question={next.question}/>
    <div class="row">
      <MoveButton question={next.question} to={:on_stage} class="primary">
        "Start answering"
      </MoveButton>
      <MoveButton question={next.question} to={:set_aside}>"Set aside"</MoveButton>
      if next.unserved_backers > 0 {
        <small class="muted end">
          "A first answer for {next.unserved_backers.with_noun("person", "people")}"
        </small>
      }
    </div>
  </article>
}

table Listing | label: Str  | if_empty: Str {
  queue       | "Queue"     | "No questions are waiting."
  answered    | "Answered"  | "Nothing has been answered yet."
  aside       | "Set aside" | "A question that you set aside leaves the public screen, and costs its backers nothing."
}

fn Listing.count(self, board: Board, set_aside: [ShownQuestion]) -> Int {
  match self {
    :queue => board.queue.size
    :answered => board.answered.size
    :aside => set_aside.size
  }
}

pub view HostLists(board: Board, set_aside: List<ShownQuestion>) {
  var listing = Listing.queue
  var merging: ShownQuestion? = none
  live is_running = board.talk.phase is not :ended

  <div class="lists">
    <tabs.Tabs
      id="lists"
      aria-label="Questions"
      items={Listing.all}
      selected={@listing}
      on.select={@listing = value}
    >
      view label(item) { "{item.label} ({item.count(board, set_aside)})" }
    </tabs.Tabs>
    <tabs.Panel id="lists">
      <ul class="questions" tabindex="-1">
        match @listing {
          :queue => for queued in board.queue key queued.question.id {
            <QueueRow queued={queued} board={board} may_split={@is_running}>
              if @is_running and board.queue.size > 1 {
                <button
                  class="small ghost"
                  aria-label="Merge {queued.question.text}"
                  on.click={@merging = queued.question}
                >
                  "Merge…"
                </button>
              }
              if @is_running {
                <RowButton question={queued.question} to={:set_aside} label="Set aside"/>
              }
            </QueueRow>
          }
          :answered => for question in board.answered { <SettledRow question={question}/> }
          :aside => for question in set_aside {
            <SettledRow question={question}>
              if @is_running {
                <RowButton question={question} to={:waiting} label="Put back"/>
              }
            </SettledRow>
          }
        }
      </ul>
      if @listing.count(board, set_aside) == 0 {
        <p class="empty">{@listing.if_empty}</p>
      } else if @listing is :queue {
        <WeightKey/>
      }
    </tabs.Panel>
    if @merging is some(question) {
      <MergeDialog question={question} board={board} on.close={@merging = none}/>
    }
  </div>
}

view RowButton(question: ShownQuestion, to: Status, label: Str) {
  <MoveButton question={question} to={to} class="small" aria-label="{label} {question.text}">
    {label}
  </MoveButton>
}

view MoveButton(question: ShownQuestion, to: Status, children: view(), ...button) {
  live decision = calls.deciding_on(question.status)

  <button on.click={await Server.hosting.move(question.id, @decision.seen, to)} ...>
    children()
  </button>
}
