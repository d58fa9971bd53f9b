// What a visitor sees in place of any screen that needs an account.
import icons { Icon }
import router
import ./code_form { CodeForm }
import ./sign_in { SignInForm }

pub view Welcome() {
  <main class="welcome">
    <div class="pitch dark">
      <p class="eyebrow"><Icon name={icons.messages_square}/>"Questions from the whole room"</p>
      <p class="headline">"Ask a question. Back the ones you want to hear."</p>
      <p class="muted wide-only">
        "The queue favors people who haven't had an answer yet. Your backing counts for:"
      </p>
      <ol class="wide-only">
        <li><b>"1"</b>"until a pick of yours is answered"</li>
        <li><b>"½"</b>"after the first"</li>
        <li><b>"⅓"</b>"after the second"</li>
        <li><b>"¼"</b>"and so on"</li>
      </ol>
    </div>
    <div class="entry stack">
      <SignInForm/>
      <details class="sign-in">
        <summary>"Setting up the projector?"</summary>
        <CodeForm button="Show it" on.found={router.push("/screen/{value}")}/>
      </details>
    </div>
  </main>
}
