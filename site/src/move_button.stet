import calls
import ../../src/board { ShownQuestion }
import ../../src/hosting
import ../../src/ranking { Status }

// The host's button that gives a question another status.
pub view MoveButton(question: ShownQuestion, to: Status, children: view(), ...button) {
  live decision = calls.deciding_on(question.status)

  <button on.click={await Server.hosting.move(question.id, @decision.seen, to)} ...>
    children()
  </button>
}
