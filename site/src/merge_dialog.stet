// Where the host chooses a lead. It shows only words, since nothing may preview a merge's numbers.
import widgets/combobox
import widgets/dialog
import ../../src/board { Board, ShownQuestion }
import ../../src/hosting
import ./lead_search { closest_first, has_all_words }
import ./merged
import ./numbers
import ./typed_text { TypedParagraph, TypedQuote }

// The combobox draws every option, so the rest are left to the search.
const most_drawn = 100

// `texts` has each of a question's wordings, starting with its lead's.
data Offer { id: Text, texts: List<Text> }

// They're in order of age, so that backing doesn't shuffle them under the host's pointer.
fn others_waiting(board: Board, id: Str) -> List<Offer> {
  offers = board.queue.map(it => Offer { id: it.question.id, texts: merged.texts(it.question) })
  offers.filter(it => it.id != id).sorted_by(it => it.id[..])
}

pub view MergeDialog(question: ShownQuestion, board: Board, on.close) {
  var search = ""
  var chosen: Offer? = none
  var refusal: Text? = none
  live others = others_waiting(board, question.id)
  live likeliest =
    closest_first(merged.texts(question), @others.map(it => it.texts)).map(at => @others[at])
  live found = @likeliest.filter(offer => offer.texts.any(it => has_all_words(it, @search)))

  action merge_into(lead: Offer) {
    skip if running

    @refusal = none
    @chosen = none
    await Server.hosting.merge(question.id, lead.id) catch error {
      @refusal = error.message
      return
    }

    await on.close()
  }

  <dialog.Dialog class="merging" aria-label="Merge a question" on.close={on.close()}>
    <div class="stack">
      <h2>"What does this repeat?"</h2>
      <p><TypedQuote text={question.text}/></p>
      if @refusal is some(why) { <p class="alert danger" role="alert">{why}</p> }
      <combobox.Combobox
        aria-label="Search the waiting questions"
        placeholder="Search the waiting questions"
        dir="auto"
        mode={:always_open}
        text={@search}
        options={@found[..min(most_drawn, @found.size)]}
        on.input={@search = value}
        on.pick={if not merge_into.running { @chosen = value }}
      >
        view row(offer) { <OfferRow offer={offer} search={@search}/> }
      </combobox.Combobox>
      <div class="row">
        <small class="muted">
          if @found.size > most_drawn {
            "These are the {most_drawn} likeliest. Search to find any other."
          } else {
            "The likeliest come first."
          }
        </small>
        <button type="button" class="end" on.click={on.close()}>"Cancel"</button>
      </div>
    </div>
  </dialog.Dialog>
  if @chosen is some(lead) {
    <ConfirmMerge
      repeat={question.text}
      lead={lead.texts[0]}
      on.answer={if value { merge_into(lead) } else { @chosen = none }}
    />
  }
}

// `dialog.confirm` only takes plain text, and each of these questions needs an element of its own.
view ConfirmMerge(repeat: Text, lead: Text, on.answer: Bool) {
  <dialog.AlertDialog
    class="confirm"
    aria-labelledby="merge-title"
    aria-describedby="merge-detail"
    on.close={on.answer(false)}
  >
    <h2 id="merge-title">"Merge these questions?"</h2>
    <p id="merge-detail">
      <TypedQuote text={repeat}/>" will become a repeat of "<TypedQuote text={lead}/>
    </p>
    <div class="confirm-buttons">
      <button type="button" autofocus on.click={on.answer(false)}>"Cancel"</button>
      <button type="button" class="primary" on.click={on.answer(true)}>"Merge them"</button>
    </div>
  </dialog.AlertDialog>
}

// If it's merged, this also gives one repeat, which is one that the search found if there is any.
view OfferRow(offer: Offer, search: Text) {
  repeats = offer.texts[1..]

  <div>
    <TypedParagraph class="offer" text={offer.texts[0]}/>
    if repeats.first() is some(oldest) {
      <small class="muted">
        "Asked {numbers.times_asked(repeats.size)}, also as "
        <TypedQuote text={repeats.first_where(it => has_all_words(it, search)) else oldest}/>
      </small>
    }
  </div>
}
