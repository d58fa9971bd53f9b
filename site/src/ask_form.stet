import widgets/toasts
import ../../src/audience

pub view AskForm(code: Text) {
  <form
    class="card"
    on.submit={
      _ = await Server.audience.ask(code, form)
      form.reset()
      toasts.show("Your question is in the queue.", kind: :success)
    }
  >
    <div>
      <label>
        "Your question"
        <textarea name="text" required placeholder="What would you like to ask?"></textarea>
      </label>
    </div>
    <div class="row">
      <label><input type="checkbox" name="is_signed"/>"Show my name"</label>
      <button class="primary end">"Ask"</button>
    </div>
  </form>
}
