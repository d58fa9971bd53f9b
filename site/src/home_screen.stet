// The first screen, where someone joins a talk, starts one or goes back to one.
import locale
import router
import ../../src/talks { ShownTalk }
import ./code_form { CodeForm }
import ./layout { Field, Shell }
import ./question_views { PhaseBadge }
import ./typed_text { TypedLink }

view HomeScreen() at "/" in Shell {
  live attended = await Server.talks.attended()
  live hosted = await Server.talks.hosted()

  <main class="flow">
    <div class="join dark">
      <div>
        <h1>"Join a talk"</h1>
        <p class="muted">"Enter the six characters on the screen at the front of the room."</p>
      </div>
      <CodeForm button="Go in" on.found={router.push("/t/{value}")}/>
    </div>
    <div class="columns">
      <div class="wide">
        <h2>"You've taken part in"</h2>
        if @attended.is_empty() {
          <p class="empty">"The talks where you back a question will be here."</p>
        }
        <ul class="list attended">
          for talk in @attended { <TalkRow talk={talk} href="/t/{talk.code}"/> }
        </ul>
        <h2>"You're hosting"</h2>
        if @hosted.is_empty() {
          <p class="empty">"The talks that you start will be here."</p>
        }
        <ul class="list hosted">
          for talk in @hosted { <TalkRow talk={talk} href="/host/{talk.code}"/> }
        </ul>
      </div>
      <div><NewTalkForm/></div>
    </div>
  </main>
}

view NewTalkForm() {
  <form
    class="card"
    key="new talk"
    on.submit={
      code = await Server.talks.create(form)
      router.push("/host/{code}")
    }
  >
    <h2>"Host a talk"</h2>
    <Field label="Title" name="title" dir="auto" required autocomplete="off"/>
    <Field label="Speaker (optional)" name="speaker" dir="auto" autocomplete="off"/>
    <small class="muted">
      "Anyone who has or guesses the talk's code can read its questions, even after it ends."
    </small>
    <button>"Start a talk"</button>
  </form>
}

view TalkRow(talk: ShownTalk, href: Href) {
  <li>
    <div>
      <TypedLink href={href} text={talk.details.title}/>
      <small>"{talk.code} · {locale.date_time(talk.created_at)}"</small>
    </div>
    <PhaseBadge talk={talk}/>
  </li>
}
