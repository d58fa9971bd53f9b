// The first screen, where someone starts a talk or goes back to one.
import locale
import router
import ../../src/talks { ShownTalk }
import ./layout { Field, Shell }

view HomeScreen() at "/" in Shell {
  live hosted = await Server.talks.hosted()

  <main class="flow">
    <h1>"Talks"</h1>
    <NewTalkForm/>
    <section class="hosted">
      <h2>"You're hosting"</h2>
      if @hosted.is_empty() {
        <p class="empty">"The talks that you start will be here."</p>
      }
      <ul class="list">
        for talk in @hosted { <TalkRow talk={talk} href="/host/{talk.code}"/> }
      </ul>
    </section>
  </main>
}

view NewTalkForm() {
  <form
    class="card"
    on.submit={
      code = await Server.talks.create(form)
      router.push("/host/{code}")
    }
  >
    <h2>"Host a talk"</h2>
    <Field label="Title" name="title" required autocomplete="off"/>
    <Field label="Speaker (optional)" name="speaker" autocomplete="off"/>
    <button>"Start a talk"</button>
  </form>
}

view TalkRow(talk: ShownTalk, href: Href) {
  <li>
    <div>
      <a href={href}>{talk.details.title}</a>
      <small>"{talk.code} · {locale.date_time(talk.created_at)}"</small>
    </div>
  </li>
}
