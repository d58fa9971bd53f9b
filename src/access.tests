import calls { Edit, Seen }
import server/access_test { Customer }
import server/scenarios { Reply, TestClient, anonymous }
import server/two_worlds
import ./account { joined, signed_in }
import ./audience
import ./main { play }
import ./people { invited }
import ./scene {
  answer, ask_with, board_of, merging, moving, pressing, refusal, splitting, start_talk,
}
import ./state { AskedText }
import ./talks

// This fails if a user can see or change what's another's, or use what's only for staff. It finds
// each export by itself, so keep it when you replace the example. If the app is meant to share
// something, list that here.
test "each route keeps users apart" with scenarios {
  set_time_limit(5m)
  access_test.run(play, set_up_users, [
    :shared("/_calls/account/join"),
    :shared("/_calls/reset/*"),

    // A talk is open to whoever has its code.
    :shared("/_calls/board/show /_calls/talks/find"),
    :shared("/_calls/audience/ask /_calls/audience/set_backing"),
  ])
}

// The test above lets a `:shared` route send anything. This one plays a scene twice, changing only
// a secret, and fails if any route then sends an outsider something different. Copy it for each
// thing that your app hides, such as a private title or a bid.
test "only staff can tell what a member's email address is" with scenarios {
  set_time_limit(5m)
  two_worlds.run(play, worlds => {
    (admin, (bo, _)) = (signed_in("admin"), invited("bo"))
    _ = worlds.secretly_either(
      owner: admin,
      outsiders: [bo, anonymous()],
      () => admin.post_call(Server.people.invite("Ann", "ann@example.com", :member)),
      () => admin.post_call(Server.people.invite("Ann", "amy@example.com", :member)),
    )
    send_unguessable_calls(admin, start_talk(admin), [bo, anonymous()])
  })
}

test "not even the host or an admin can tell who backs a question, or who asked an unsigned one"
    with scenarios {
  set_time_limit(5m)
  two_worlds.run(play, worlds => {
    (hana, ann, bo) = (invited("hana").0, joined("ann"), joined("bo"))
    outsiders = [copy hana, signed_in("admin"), anonymous()]
    code = start_talk(hana)
    id = ask_with([hana], code, "Fares?")
    _ = worlds.secretly_either(
      owner: ann,
      outsiders: outsiders,
      () => take_part(ann, code, id),
      () => take_part(bo, code, id),
    )
    send_unguessable_calls(hana, code, outsiders)
  })
}

fn take_part(person: TestClient, code: Str, question_id: Str) -> Reply {
  person.send(Server.audience.set_backing(question_id, true))
  person.post_call(Server.audience.ask(code, "Noise?", false))
}

test "the rest of the room can't read a question that's been set aside" with scenarios {
  set_time_limit(5m)
  two_worlds.run(play, worlds => {
    (hana, outsiders) = (invited("hana").0, [joined("bo"), anonymous()])
    code = start_talk(hana)
    _ = worlds.secretly_either(
      owner: hana,
      outsiders: outsiders,
      () => hana.post_call(moving(ask_with([hana], code, "Rude?"), :waiting, :set_aside)),
      () => hana.post_call(moving(ask_with([hana], code, "Vile?"), :waiting, :set_aside)),
    )
    send_unguessable_calls(hana, code, outsiders)
  })
}

test "the rest of the room can't read a repeat of one that's been set aside" with scenarios {
  set_time_limit(5m)
  two_worlds.run(play, worlds => {
    (hana, outsiders) = (invited("hana").0, [joined("bo"), anonymous()])
    code = start_talk(hana)
    _ = worlds.secretly_either(
      owner: hana,
      outsiders: outsiders,
      () => set_aside_as_repeat(hana, code, "Rude?"),
      () => set_aside_as_repeat(hana, code, "Vile?"),
    )
    send_unguessable_calls(hana, code, outsiders)
  })
}

fn set_aside_as_repeat(host: TestClient, code: Str, text: AskedText) -> Reply {
  lead = ask_with([host], code, "Fares?")
  host.send(merging(ask_with([host], code, text), lead))
  host.post_call(moving(lead, :waiting, :set_aside))
}

test "nobody can tell how far two questions' backers overlap until they're merged" with scenarios {
  set_time_limit(5m)
  two_worlds.run(play, worlds => {
    (hana, ann, bo) = (invited("hana").0, joined("ann"), joined("bo"))
    outsiders = [copy hana, anonymous()]
    code = start_talk(hana)
    _ = ask_with([bo], code, "Bikes?")  // so that the host counts him in both worlds
    (_, vans) = (ask_with([hana, ann], code, "Cars?"), ask_with([hana], code, "Vans?"))
    _ = worlds.secretly_either(
      owner: ann,
      outsiders: outsiders,
      () => ann.post_call(Server.audience.set_backing(vans, true)),
      () => bo.post_call(Server.audience.set_backing(vans, true)),
    )
    send_unguessable_calls(hana, code, outsiders)
  })
}

// two_worlds can't make up arguments for these by itself.
fn send_unguessable_calls(host: TestClient, code: Str, outsiders: [TestClient]) {
  (lead, repeat) = (ask_with([host], code, "Why?"), ask_with([host], code, "How come?"))
  for outsider in outsiders {
    for call in [merging(repeat, lead), splitting(repeat)] { _ = refusal(outsider, call) }
    _ = outsider.send(Server.talks.find(code))
    talk = board_of(code).talk
    _ = refusal(outsider, Server.talks.update(code, Edit.of(talk.details, talk.details)))
    expect outsider.send(Server.talks.delete(Seen.of(talk))) fails _
  }
}

// List what a lower role may use after `except`, so that a route that's added later is refused too.
const only_for_admins = """
  /_calls/people/* except /_calls/people/list /_calls/people/invite /_calls/people/withdraw
  /_calls/people/set_disabled
  """

// This is called for each of two users, on one server. If the test can't make an export work, it
// prints a line to add here, and a release waits for that.
fn set_up_users(name: Str) -> Customer {
  (user, signed_out, admin) = (joined(name), joined("old-{name}"), signed_in("admin"))
  expect signed_out.post("/_calls/sign_out", "").status() == 204
  ((clerk, _), (leaver, leaver_id)) =
    (invited("clerk-{name}", :staff), invited("left-{name}", :staff))
  use_talks(user, clerk, name)
  Customer {
    people: [user],
    staff: [copy admin, copy clerk],  // They may see every user's data.
    staff_only: ["/_calls/people/*"],
    refused: [(signed_out, "/_calls/account/my_name"), (clerk, only_for_admins)],
    leavers: [(leaver, admin.new_call(Server.people.set_disabled(leaver_id, true)))],
  }
}

// Gives each query something of this user's to show, and sends the calls that are hard to guess.
fn use_talks(user: TestClient, other_host: TestClient, name: Str) {
  code = start_talk(user, title: "By {name}")
  user.send(moving(ask_with([user], code, "Who is {name}?"), :waiting, :set_aside))
  answer(user, ask_with([user], code, "Where is {name}?"))
  (first, second) =
    (ask_with([user], code, "Is {name} in?"), ask_with([user], code, "Is {name} out?"))
  user.send(moving(first, :waiting, :on_stage))
  user.send(pressing(first, second))
  user.send(moving(second, :on_stage, :answered))
  lead = ask_with([user], code, "How is {name}?")
  repeats = ["well", "ill"].map(it => ask_with([user], code, "Is {name} {it}?"))
  for repeat in repeats { user.send(merging(repeat, lead)) }
  user.send(splitting(repeats[0]))
  _ = ask_with([user], start_talk(other_host, title: "For {name}"), "Why {name}?")
  user.send(Server.talks.delete(Seen.of(board_of(start_talk(user)).talk)))
}
