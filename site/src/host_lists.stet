// The host's lists of questions, with the buttons that move, merge and split them.
import icons { Icon }
import widgets/tabs
import ../../src/board { Board, ShownQuestion, Wording }
import ../../src/hosting
import ../../src/ranking { Status }
import ./merge_dialog { MergeDialog }
import ./move_button { MoveButton }
import ./question_views { About, QueueRow, SettledRow, WeightKey }

table Listing | label: Str  | if_empty: Str {
  queue       | "Queue"     | "No questions are waiting."
  answered    | "Answered"  | "Nothing has been answered yet."
  aside       | "Set aside" | "A question that you set aside leaves the public screen, and costs its backers nothing."
}

fn Listing.count(self, board: Board, set_aside: [ShownQuestion]) -> Int {
  match self {
    :queue => board.queue.size
    :answered => board.answered.size
    :aside => set_aside.size
  }
}

pub view HostLists(board: Board, set_aside: List<ShownQuestion>) {
  var listing = Listing.queue
  var merging: ShownQuestion? = none
  live is_running = board.talk.phase is not :ended

  <div class="lists">
    <tabs.Tabs
      id="lists"
      aria-label="Questions"
      items={Listing.all}
      selected={@listing}
      on.select={@listing = value}
    >
      view label(item) { "{item.label} ({item.count(board, set_aside)})" }
    </tabs.Tabs>
    <tabs.Panel id="lists">
      <ul class="questions holds-typed" tabindex="-1">
        match @listing {
          :queue => for queued in board.queue key queued.question.id {
            <QueueRow queued={queued} board={board}>
              view details() {
                <About question={queued.question}>
                  view beside(repeat) {
                    if @is_running { <SplitButton repeat={repeat}/> }
                  }
                </About>
              }
              if @is_running and board.queue.size > 1 {
                <button
                  class="small ghost"
                  aria-label="Merge {queued.question.text}"
                  on.click={@merging = queued.question}
                >
                  "Merge…"
                </button>
              }
              if @is_running {
                <RowButton question={queued.question} to={:set_aside} label="Set aside"/>
              }
            </QueueRow>
          }
          :answered => for question in board.answered { <SettledRow question={question}/> }
          :aside => for question in set_aside {
            <SettledRow question={question}>
              if @is_running {
                <RowButton question={question} to={:waiting} label="Put back"/>
              }
            </SettledRow>
          }
        }
      </ul>
      if @listing.count(board, set_aside) == 0 {
        <p class="empty">{@listing.if_empty}</p>
      } else if @listing is :queue {
        <WeightKey/>
      }
    </tabs.Panel>
    if @merging is some(question) {
      <MergeDialog question={question} board={board} on.close={@merging = none}/>
    }
  </div>
}

view RowButton(question: ShownQuestion, to: Status, label: Str) {
  <MoveButton question={question} to={to} class="small" aria-label="{label} {question.text}">
    {label}
  </MoveButton>
}

view SplitButton(repeat: Wording) {
  <button
    class="small ghost"
    aria-label="Split off {repeat.text}"
    on.click={await Server.hosting.split(repeat.id)}
  >
    <Icon name={icons.split}/>"Split off"
  </button>
}
