import ../../src/talks

// Asks for a talk's code, and passes it on once the server has found the talk.
pub view CodeForm(button: Str, on.found: Text) {
  <form
    class="row"
    key="code"
    on.submit={
      code = await Server.talks.find(form)
      form.reset()
      await on.found(code)
    }
  >
    <div>
      <input
        name="code"
        aria-label="Talk code"
        placeholder="Code"
        required
        autocomplete="off"
        autocapitalize="characters"
        spellcheck="false"
      />
    </div>
    <button class="primary" data-changes-nothing="">{button}</button>
  </form>
}
