// The audience's lists of questions, where they back the ones that they want to hear.
import icons { Icon }
import widgets/dialog
import widgets/tabs
import ../../src/audience { Seat }
import ../../src/board { Board, Queued, ShownQuestion, Wording }
import ./merged { is_backed, is_mine }
import ./question_views { About, QueueRow, SettledRow, WeightKey }
import ./typed_text { TypedQuote }

// A new question starts near the bottom of the queue, so `newest` gives it a chance to be seen.
table Listing | label: Str | if_empty: Str {
  queue       | "Queue"    | "No questions are waiting."
  newest      | "Newest"   | "No questions are waiting."
  mine        | "Mine"     | "The questions that you ask or back will be here."
  answered    | "Answered" | "Nothing has been answered yet."
}

fn waiting_in(listing: Listing, board: Board, seat: Seat) -> List<Queued> {
  match listing {
    :queue => board.queue
    :newest => board.queue.sorted_by(it => it.question.id[..]).reversed()
    :mine => board.queue.filter(it => is_mine(seat, it.question))
    :answered => []
  }
}

fn settled_in(listing: Listing, board: Board, seat: Seat) -> List<ShownQuestion> {
  match listing {
    :queue | :newest => []
    :mine => board.answered.filter(it => is_mine(seat, it)) + seat.set_aside
    :answered => board.answered
  }
}

// Under Mine, the reader may have come looking for a repeat of their own.
fn repeats_noted_in(listing: Listing, question: ShownQuestion, seat: Seat) -> List<Wording> {
  if listing is :mine { merged.my_repeats(seat, question) } else { [] }
}

pub view AudienceLists(board: Board, seat: Seat) {
  var listing = Listing.queue
  live waiting = waiting_in(@listing, board, seat)
  live settled = settled_in(@listing, board, seat)

  <div>
    <tabs.Tabs
      id="lists"
      aria-label="Questions"
      items={Listing.all}
      selected={@listing}
      on.select={@listing = value}
    >
      view label(item) { {item.label} }
    </tabs.Tabs>
    <tabs.Panel id="lists">
      <ul class="questions holds-typed" tabindex="-1">
        for queued in @waiting key queued.question.id {
          <QueueRow queued={queued} board={board}>
            view details() {
              <About question={queued.question}/>
              for repeat in repeats_noted_in(@listing, queued.question, seat) {
                <MergedNote repeat={repeat}/>
              }
            }
            if board.talk.phase is not :ended {
              <TakeBackButton question={queued.question} seat={seat}/>
              <BackButton question={queued.question} seat={seat}/>
            }
          </QueueRow>
        }
        for question in @settled {
          <SettledRow question={question}>
            view details() {
              <About question={question}/>
              for repeat in repeats_noted_in(@listing, question, seat) {
                <MergedNote repeat={repeat}/>
              }
            }
            if question.status is :set_aside {
              <span class="badge">"Set aside, at no cost to you"</span>
            } else if is_backed(seat, question) {
              <span class="badge success">"Your pick"</span>
            }
          </SettledRow>
        }
      </ul>
      if not @waiting.is_empty() {
        <WeightKey/>
      } else if @settled.is_empty() {
        <p class="empty">{@listing.if_empty}</p>
      }
    </tabs.Panel>
  </div>
}

view MergedNote(repeat: Wording) {
  <p class="merged-note"><TypedQuote text={repeat.text}/>" was merged into this question."</p>
}

// A press shows at once, and goes back if the server refuses it.
pub view BackButton(question: ShownQuestion, seat: Seat) {
  live is_backing =
    Server.audience.set_backing.pending_for(question.id)?.is_backing else is_backed(seat, question)

  <button
    type="button"
    class="back"
    aria-label="Back {question.text}"
    aria-pressed={@is_backing}
    on.click={Server.audience.set_backing(question.id, not @is_backing)}
  >
    <Icon name={icons.hand}/>
    if @is_backing { "Backing" } else { "Back this" }
  </button>
}

// This is only drawn for a question's asker, while nobody else backs it and it isn't merged.
view TakeBackButton(question: ShownQuestion, seat: Seat) {
  live own_backing = if seat.backed_ids.has(question.id) { 1 } else { 0 }

  if seat.asked_ids.has(question.id)
      and question.backers == @own_backing
      and question.repeats.is_empty() {
    <button
      class="ghost icon"
      aria-label="Take back {question.text}"
      data-tip="Take it back"
      on.click={
        if await dialog.confirm(
          "Take back your question?",
          detail: question.text,
          accept: "Take it back",
          is_destructive: true,
        ) {
          await Server.audience.take_back(question.id)
        }
      }
    >
      <Icon name={icons.trash_2}/>
    </button>
  }
}
