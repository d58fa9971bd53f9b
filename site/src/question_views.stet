// The parts that the audience's screen and the host's both draw.
import icons { Icon }
import widgets/relative_time { RelativeTime }
import ../../src/board { Board, Queued, ShownQuestion, Wording }
import ../../src/talks { ShownTalk }
import ./numbers
import ./typed_text {
  EndsInShortQuote, TypedHeading, TypedName, TypedParagraph, TypedRowText, TypedSpan,
}

pub view TalkHeading(talk: ShownTalk) {
  <hgroup class="holds-typed">
    <TypedHeading text={talk.details.title}/>
    <p class="row">
      if not talk.details.speaker.is_blank() { <TypedSpan text={talk.details.speaker}/> }
      <PhaseBadge talk={talk}/>
    </p>
  </hgroup>
}

pub view PhaseBadge(talk: ShownTalk) {
  match talk.phase {
    :open => <span class="badge success">"Open for questions"</span>
    :backing_only => <span class="badge warning">"Closed to new questions"</span>
    :ended => <span class="badge">"Ended"</span>
  }
}

// Its children come last, since "Asked twice" beside a name would seem to say who asked both.
pub view Byline(question: ShownQuestion, children: view()) {
  <p class="byline">
    <TypedName class="asker" text={question.asker else "Unsigned"}/>
    " · "
    <span class="backers">{numbers.backers(question.backers)}</span>
    " · "
    <RelativeTime at={question.asked_at} is_past={true}/>
    children()
  </p>
}

pub view TimesAsked(question: ShownQuestion) {
  if not question.repeats.is_empty() {
    <span class="times-asked">"Asked {numbers.times_asked(question.repeats.size)}"</span>
  }
}

// A byline, which for a merged question opens to show its repeats. `beside` is drawn after each.
pub view About(question: ShownQuestion, beside: view(Wording)) {
  var is_open = false
  live is_merged = not question.repeats.is_empty()

  <Byline question={question}>
    if @is_merged {
      "\u{a0}· "
      <button
        type="button"
        class="link opener"
        aria-expanded={@is_open}
        on.click={@is_open = not @is_open}
      >
        <TimesAsked question={question}/>
        <Icon name={if @is_open { icons.chevron_up } else { icons.chevron_down }}/>
      </button>
    }
  </Byline>
  if @is_open and @is_merged {
    <ul class="repeats" aria-label="Also asked as">
      for repeat in question.repeats {
        <li>
          <div>
            <TypedParagraph class="repeat-text" text={repeat.text}/>
            <p class="byline">
              <TypedName text={repeat.asker else "Unsigned"}/>
              " · "
              <RelativeTime at={repeat.asked_at} is_past={true}/>
            </p>
          </div>
          beside(repeat)
        </li>
      }
    </ul>
  }
}

// Such a question is set in smaller type where there's little room.
pub fn is_long(question: ShownQuestion) -> Bool { question.text.char_count() > 110 }

// The question that the speaker is answering.
pub view StageCard(question: ShownQuestion, children: view()) {
  <article class="stage dark stack holds-typed" class.long={is_long(question)}>
    <h2 class="eyebrow"><Icon name={icons.mic}/>"Now answering"</h2>
    <TypedParagraph class="headline" text={question.text}/>
    <About question={question} key={question.id}/>
    children()
  </article>
}

// An answer lowers its backers' weight, so the next question may be about to change. These words
// are the only place where "the lead" isn't a merged question's first wording.
pub view Forecast(board: Board) {
  if board.overtaker is some(question) {
    <EndsInShortQuote class="forecast" text={question.text}>
      <strong>"After this answer, the lead goes to "</strong>
      if not question.repeats.is_empty() {
        "a question asked {numbers.times_asked(question.repeats.size)}, "
      }
    </EndsInShortQuote>
  }
}

// A waiting question. `details` goes under its words, and its children are its buttons.
pub view QueueRow(
  queued: Queued,
  board: Board,
  details: view() = view() { <About question={queued.question}/> },
  children: view(),
) {
  live is_next = queued.position == 1 and board.overtaker is none

  <li class="question" tabindex="-1">
    <span class="position" class.next={@is_next}>
      if @is_next { "Next" } else { "{queued.position}" }
    </span>
    <div><TypedRowText text={queued.question.text}/>details()</div>
    <Weight queued={queued} top_weight={board.queue.first()?.weight else 0.0}/>
    <div class="actions">children()</div>
  </li>
}

// The solid part of the bar comes from backers who have had no answer, and so count for 1 each.
view Weight(queued: Queued, top_weight: F64) {
  live percent_per_unit = if top_weight > 0.0 { 100.0 / top_weight } else { 0.0 }

  <div class="weight">
    <div class="bar" aria-hidden="true">
      <span class="all" style.width="{(queued.weight * @percent_per_unit).round()}%"></span>
      <span
        class="unserved"
        style.width="{(F64(queued.unserved_backers) * @percent_per_unit).round()}%"
      ></span>
    </div>
    <p>
      "Weight "
      <strong>{numbers.weight(queued.weight)}</strong>
      if queued.is_tied { ", tied" }
    </p>
  </div>
}

pub view WeightKey() {
  <p class="key">
    <span><i class="unserved"></i>"From people with no answer yet"</span>
    <span><i class="all"></i>"From people who've had one"</span>
    <span>"The oldest wins a tie"</span>
  </p>
}

// A question that has left the queue, with the same parts as a `QueueRow`.
pub view SettledRow(
  question: ShownQuestion,
  details: view() = view() { <About question={question}/> },
  children: view(),
) {
  <li class="question" tabindex="-1">
    <span class="position">
      <Icon name={if question.status is :answered { icons.check } else { icons.archive }}/>
    </span>
    <div><TypedRowText text={question.text}/>details()</div>
    <div class="actions">children()</div>
  </li>
}
