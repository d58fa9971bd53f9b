// The parts that the audience's screen and the host's both draw.
import icons { Icon }
import widgets/relative_time { RelativeTime }
import ../../src/board { Board, Queued, ShownQuestion }
import ../../src/talks { ShownTalk }
import ./wording

pub view TalkHeading(talk: ShownTalk) {
  <hgroup>
    <h1>{talk.details.title}</h1>
    <p class="row">
      if not talk.details.speaker.is_blank() { <span>{talk.details.speaker}</span> }
      <PhaseBadge talk={talk}/>
    </p>
  </hgroup>
}

pub view PhaseBadge(talk: ShownTalk) {
  match talk.phase {
    :open => <span class="badge success">"Open for questions"</span>
    :backing_only => <span class="badge warning">"Closed to new questions"</span>
    :ended => <span class="badge">"Ended"</span>
  }
}

pub view Byline(question: ShownQuestion) {
  <p class="byline">
    <bdi class="asker">{question.asker else "Unsigned"}</bdi>
    " · "
    <span class="backers">{wording.backers(question.backers)}</span>
    " · "
    <RelativeTime at={question.asked_at} is_past={true}/>
  </p>
}

// Such a question is set in smaller type where there's little room.
pub fn is_long(question: ShownQuestion) -> Bool { question.text.char_count() > 110 }

// The question that the speaker is answering.
pub view StageCard(question: ShownQuestion, children: view()) {
  <article class="stage dark stack" class.long={is_long(question)}>
    <h2 class="eyebrow"><Icon name={icons.mic}/>"Now answering"</h2>
    <p class="headline">{question.text}</p>
    <Byline question={question}/>
    children()
  </article>
}

// An answer lowers its backers' weight, so the next question may be about to change.
pub view Forecast(room: Board) {
  if room.overtaker is some(question) {
    <p class="forecast">
      <strong>"After this answer, the lead goes to "</strong><q>{question.text}</q>
    </p>
  }
}

// A waiting question, with its buttons as children.
pub view QueueRow(queued: Queued, room: Board, children: view()) {
  live is_next = queued.position == 1 and room.overtaker is none

  <li class="question" tabindex="-1">
    <span class="position" class.next={@is_next}>
      if @is_next { "Next" } else { "{queued.position}" }
    </span>
    <div>
      <p class="text">{queued.question.text}</p>
      <Byline question={queued.question}/>
    </div>
    <Weight queued={queued} top_weight={room.queue.first()?.weight else 0.0}/>
    <div class="actions">children()</div>
  </li>
}

// The solid part of the bar comes from backers who have had no answer, and so count for 1 each.
view Weight(queued: Queued, top_weight: F64) {
  live percent_per_unit = if top_weight > 0.0 { 100.0 / top_weight } else { 0.0 }

  <div class="weight">
    <div class="bar" aria-hidden="true">
      <span class="all" style.width="{(queued.weight * @percent_per_unit).round()}%"></span>
      <span
        class="unserved"
        style.width="{(F64(queued.unserved_backers) * @percent_per_unit).round()}%"
      ></span>
    </div>
    <p>
      "Weight "
      <strong>{wording.weight(queued.weight)}</strong>
      if queued.is_tied { ", tied" }
    </p>
  </div>
}

pub view WeightKey() {
  <p class="key">
    <span><i class="unserved"></i>"From people with no answer yet"</span>
    <span><i class="all"></i>"From people who've had one"</span>
    <span>"The oldest wins a tie"</span>
  </p>
}

// A question that has left the queue.
pub view SettledRow(question: ShownQuestion, children: view()) {
  <li class="question" tabindex="-1">
    <span class="position">
      <Icon name={if question.status is :answered { icons.check } else { icons.archive }}/>
    </span>
    <div>
      <p class="text">{question.text}</p>
      <Byline question={question}/>
    </div>
    <div class="actions">children()</div>
  </li>
}
