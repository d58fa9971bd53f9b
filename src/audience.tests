import tasks
import server/scenarios { anonymous, move_clock }
import ./account { joined }
import ./main { play }
import ./scene { ask_with, board_of, queue_of, refusal, start_talk }

with scenarios

test "asking backs a question, backing it twice counts once, and withdrawing undoes it" {
  play(() => {
    (ann, bo) = (joined("ann"), joined("bo"))
    code = start_talk(joined("hana"))
    (fares, noise) = (ask_with([ann], code, "Fares?"), ask_with([bo], code, "Noise?"))
    expect queue_of(code) == ["Fares? 1.00", "Noise? 1.00"]
    for _ in 0..2 { ann.send(Server.audience.set_backing(noise, true)) }
    expect queue_of(code) == ["Noise? 2.00", "Fares? 1.00"]
    for id in [noise, fares] { ann.send(Server.audience.set_backing(id, false)) }
    expect queue_of(code) == ["Noise? 1.00", "Fares? 0.00"]
  })
}

test "only its asker can take a question back, and only while nobody else backs it" {
  play(() => {
    (hana, ann, bo) = (joined("hana"), joined("ann"), joined("bo"))
    code = start_talk(hana)
    id = ask_with([ann, bo], code, "Fares?")
    taking_back = Server.audience.take_back(id)
    expect refusal(hana, taking_back) == "Only the person who asked a question can take it back."
    expect refusal(ann, taking_back)
      == "Someone else is backing that question, so it stays in the queue."
    expect queue_of(code) == ["Fares? 2.00"]

    bo.send(Server.audience.set_backing(id, false))
    ann.send(taking_back)
    expect queue_of(code).is_empty()
    expect refusal(bo, Server.audience.set_backing(id, true))
      == "That question has been taken back."
  })
}

test "a visitor can't ask or back, and nobody can ask in a talk that doesn't exist" {
  play(() => {
    ann = joined("ann")
    code = start_talk(ann)
    id = ask_with([ann], code, "Fares?")
    expect anonymous().send(Server.audience.ask(code, "Me?", false)) fails e
      and e.kind is :signed_out
    expect anonymous().send(Server.audience.set_backing(id, true)) fails e and e.kind is :signed_out
    expect refusal(ann, Server.audience.ask("NOSUCH", "Me?", false))
      == "There's no talk with that code."
  })
}

test "the server refuses a blank question just as it does a zero-width space" {
  play(() => {
    ann = joined("ann")
    code = start_talk(ann)
    replies = [`\u200b`, `\u0000`, `\u2800`, `\u3164`, ` \u0000 \u2800\u200f\u3164 `].map(text => {
      ann.post(
        "/_calls/audience/ask",
        "\{\"code\": \"{code}\", \"text\": \"{text}\", \"is_signed\": false}",
      )
    })

    for reply in replies {
      expect reply.status() == replies[0].status() and reply.body == replies[0].body
    }

    expect replies[0].body.contains("Enter a question of up to 280 characters.")
    expect queue_of(code).is_empty()
  })
}

test "someone with five questions waiting in a talk can't ask a sixth there" {
  play(() => {
    (ann, bo) = (joined("ann"), joined("bo"))
    code = start_talk(bo)
    ids = List.filled_by(5, _ => ask_with([ann], code, "Fares?"))
    expect refusal(ann, Server.audience.ask(code, "Noise?", true))
      == "You have 5 questions waiting. You can ask again when one leaves the queue."
    _ = ask_with([bo], code, "Noise?")
    _ = ask_with([ann], start_talk(bo), "Noise?")
    ann.send(Server.audience.take_back(ids[0]))
    _ = ask_with([ann], code, "Noise?")
  })
}

test "someone can ask 500 questions in a day, over all talks, and no more" {
  set_time_limit(120s)
  play(() => {
    (hana, ann) = (joined("hana"), joined("ann"))
    for earlier in List.filled_by(100, _ => start_talk(hana)) {
      for _ in 0..5 { _ = ask_with([ann], earlier, "Fares?") }
    }

    code = start_talk(hana)
    expect refusal(ann, Server.audience.ask(code, "One more?", true))
      == "You've asked 500 questions today. You can still back one, and ask more tomorrow."
    _ = ask_with([hana, ann], code, "Noise?")
    move_clock(24h)
    _ = ask_with([ann], code, "One more?")
  })
}

test "when one person backs a question as its asker takes it back, just one of them succeeds" {
  play(() => {
    (ann, bo) = (joined("ann"), joined("bo"))
    code = start_talk(ann)
    id = ask_with([ann], code, "Fares?")
    simulate(only: [], () => {
      racers = [(ann, Server.audience.take_back(id)), (bo, Server.audience.set_backing(id, true))]
      won = tasks.map_index(2, i => refusal(racers[i].0, racers[i].1) is none)
      expect won[0] != won[1]
      expect queue_of(code).join("") == if won[0] { "" } else { "Fares? 2.00" }
    })
  })
}

test "a question is saved once, even if the server crashes or its disk fails" {
  play(() => {
    ann = joined("ann")
    code = start_talk(ann)
    same_call = ann.with_header("idempotency-key", "first-question")
    _ = simulate(() => same_call.post_call(Server.audience.ask(code, "Fares?", false)))
    _ = same_call.send(Server.audience.ask(code, "Fares?", false))
    expect queue_of(code) == ["Fares? 1.00"]
    expect board_of(code).queue[0].question.asker is none
  })
}
