// A talk as someone in the audience sees it, usually on their phone.
import ../../share/talk_code
import ../../src/audience
import ../../src/board
import ./ask_form { AskForm }
import ./layout { Shell }
import ./merged
import ./question_views { StageCard, TalkHeading }
import ./audience_lists { AudienceLists }
import ./numbers

view AudienceScreen(code: Text) at "/t/{code}" in Shell {
  live board = await Server.board.show(talk_code.normalized(code))
  live seat = await Server.audience.seat(talk_code.normalized(code))

  <title>{@board.talk.details.title}</title>
  <main class="flow audience">
    <header><TalkHeading talk={@board.talk}/></header>
    if @board.on_stage is some(question) {
      <StageCard question={question}>
        if merged.is_backed(@seat, question) {
          <p>
            "This is one of your picks. Once it's answered, your backing will count for {numbers.share(@seat.answers + 1)}."
          </p>
        }
      </StageCard>
    }
    if @board.talk.phase is :ended {
      <p class="alert">"This talk has ended, with {@seat.answers} of your picks answered."</p>
    } else {
      <YourShare answers={@seat.answers}/>
    }
    if @board.talk.phase is :open { <AskForm board={@board} seat={@seat}/> }
    <AudienceLists board={@board} seat={@seat}/>
  </main>
}

view YourShare(answers: Int) {
  <aside class="share" role="status">
    <div class="dial" aria-hidden="true">
      <svg viewBox="0 0 36 36">
        <circle cx="18" cy="18" r="16"/>
        <circle
          class="left"
          cx="18"
          cy="18"
          r="16"
          pathLength="{answers + 1}"
          stroke-dasharray="1 {answers}"
        />
      </svg>
      <b>{numbers.share(answers)}</b>
    </div>
    <div>
      if answers == 0 {
        <strong>"Your backing counts in full"</strong>
        <p>"Back as many questions as you like. Once one is answered, you'll count for ½."</p>
      } else {
        <strong>"Your backing counts for {numbers.share(answers)}"</strong>
        <p>
          "You've had {answers.with_noun("pick", "picks")} answered, so those who've had fewer count for more."
        </p>
      }
    </div>
    <p class="advice">
      "Backing other people's questions, and not only your own, is how a smaller group gets its turn."
    </p>
  </aside>
}
