import sim
import tasks
import server/scenarios { kill, move_clock, power_loss, start }
import ./account { joined, signed_in }
import ./main { play }
import ./scene { answer, ask_with, board_of, moving, queue_of, refusal, start_talk }
import ./audience

with scenarios

test "a faction's second question gives way to a smaller group, even after a restart" {
  play(() => {
    hana = joined("hana")
    code = start_talk(hana)
    (faction, others) = (["ann", "bo", "cy"].map(joined), ["di", "ed"].map(joined))
    parking = ["Cars?", "Vans?", "Trucks?"].map(text => ask_with(faction, code, text))
    ramps = ask_with(others, code, "Ramps?")
    expect hana.send(Server.hosting.desk(code)).reach.unserved == 5

    answer(hana, parking[0])
    kill()
    start([])
    expect queue_of(code) == ["Ramps? 2.00", "Vans? 1.50", "Trucks? 1.50"]
    expect hana.send(Server.hosting.desk(code)).reach.unserved == 2

    answer(hana, ramps)
    answer(hana, parking[1])
    expect queue_of(code) == ["Trucks? 1.00"]
    expect board_of(code).answered.map(it => it.text) == ["Cars?", "Ramps?", "Vans?"]
    expect hana.send(Server.hosting.desk(code)).reach
      == Reach { unserved: 0, served_once: 2, served_more: 3, nothing_waiting: 0 }

    next_talk = start_talk(hana)
    _ = ask_with(faction, next_talk, "Afresh?")
    expect queue_of(next_talk) == ["Afresh? 3.00"]
  })
}

test "the oldest wins a tie, even among questions that were asked in one millisecond" {
  sim.set_max_delay(0ms)  // so that each call takes as long
  play(() => {
    room = ["ann", "bo", "cy", "di"].map(joined)
    code = start_talk(room[0])
    asked = List.filled_by(20, i => {
      started = Clock.now()
      id = ask_with([room[i % 4]], code, "Why?")
      move_clock(started - Clock.now())  // This takes back the time that the call took.
      id
    })

    queue = board_of(code).queue.map(it => it.question)
    expect Set.of(queue.map(it => it.asked_at.ms())).size == 1
    expect queue.map(it => it.id) == asked
  })
}

test "the oldest wins a tie, even if the clock is set back, with or without a restart" {
  play(() => {
    (hana, ann) = (joined("hana"), joined("ann"))
    code = start_talk(hana)
    first = ask_with([ann], code, "First?")
    move_clock(-1h)
    second = ask_with([ann], code, "Second?")
    if each(true, false) { kill() } else { power_loss() }
    move_clock(-1h)
    start([])
    third = ask_with([ann], code, "Third?")

    queue = board_of(code).queue.map(it => it.question)
    expect queue.map(it => it.id) == [first, second, third]
    expect queue[0].asked_at > queue[1].asked_at > queue[2].asked_at
    expect refusal(hana, moving(third, :waiting, :on_stage)) == "Another question is next now."
  })
}

test "answers are listed in the order that they were heard, even if the clock is set back" {
  play(() => {
    (hana, ann, bo) = (joined("hana"), joined("ann"), joined("bo"))
    code = start_talk(hana)
    (fares, noise) = (ask_with([ann], code, "Fares?"), ask_with([ann, bo], code, "Noise?"))
    answer(hana, noise)
    move_clock(each(0s, -1h))
    answer(hana, fares)
    expect board_of(code).answered.map(it => it.text) == ["Noise?", "Fares?"]
  })
}

test "nobody regains weight by withdrawing, during the answer or after it" {
  play(() => {
    (hana, ann) = (joined("hana"), joined("ann"))
    code = start_talk(hana)
    (id, _) = (ask_with([ann], code, "Fares?"), ask_with([ann], code, "Noise?"))
    escape = each(Server.audience.set_backing(id, false), Server.audience.take_back(id))
    hana.send(moving(id, :waiting, :on_stage))
    expect refusal(ann, escape) == "That question is being answered, so its backing can't change."
    hana.send(moving(id, :on_stage, :answered))
    expect refusal(ann, escape) == "That question has been answered, so its backing can't change."
    expect refusal(hana, moving(id, :answered, :set_aside))
      == "An answered question stays answered."
    expect queue_of(code) == ["Noise? 0.50"]
  })
}

test "a question that's set aside costs nothing, and comes back with its backers and its age" {
  play(() => {
    (hana, ann, bo, cy) = (joined("hana"), joined("ann"), joined("bo"), joined("cy"))
    code = start_talk(hana)
    (id, _) = (ask_with([ann, bo], code, "Fares?"), ask_with([ann, cy], code, "Noise?"))
    from = each(Status.waiting, Status.on_stage)
    if from is :on_stage { hana.send(moving(id, :waiting, :on_stage)) }
    hana.send(moving(id, from, :set_aside))
    expect queue_of(code) == ["Noise? 2.00"]
    expect hana.send(Server.hosting.desk(code)).reach
      == Reach { unserved: 3, served_once: 0, served_more: 0, nothing_waiting: 1 }
    expect [ann, bo, cy].map(it => it.send(Server.audience.seat(code)).set_aside.size) == [1, 1, 0]
    expect refusal(cy, Server.audience.set_backing(id, true))
      == "The host has set that question aside. It costs its backers nothing."

    hana.send(moving(id, :set_aside, :waiting))
    expect queue_of(code) == ["Fares? 2.00", "Noise? 2.00"]
  })
}

test "the host can't answer out of turn, take two at once, or act on a screen that's behind" {
  play(() => {
    (hana, ann) = (joined("hana"), joined("ann"))
    code = start_talk(hana)
    (first, second) = (ask_with([ann], code, "Fares?"), ask_with([ann], code, "Noise?"))
    expect refusal(hana, moving(second, :waiting, :on_stage)) == "Another question is next now."
    expect refusal(hana, moving(second, :waiting, :answered))
      == "Only the question on stage can be marked answered."
    hana.send(moving(first, :waiting, :on_stage))
    expect refusal(hana, moving(second, :waiting, :on_stage))
      == "Finish the question on stage first."
    expect hana.send(moving(first, :waiting, :set_aside)) fails e and e.code == "changed_elsewhere"
  })
}

test "nobody but the host, not even an admin, can move a question or see the desk" {
  play(() => {
    ann = joined("ann")
    code = start_talk(joined("hana"))
    id = ask_with([ann], code, "Fares?")
    for other in [ann, signed_in("admin")] {
      expect refusal(other, moving(id, :waiting, :set_aside)) == "That's only for this talk's host."
      expect refusal(other, Server.hosting.desk(code)) == "That's only for this talk's host."
    }
  })
}

test "when backers race the host to withdraw, exactly those who lose are charged" {
  play(() => {
    (hana, backers) = (joined("hana"), ["ann", "bo", "cy"].map(joined))
    code = start_talk(hana)
    id = ask_with(backers, code, "Fares?")
    simulate(only: [], () => {
      got_out = tasks.map_index(4, i => {
        if i == 0 { answer(hana, id) }
        i > 0 and refusal(backers[i - 1], Server.audience.set_backing(id, false)) is none
      })

      for i, backer in backers {
        expect backer.send(Server.audience.seat(code)).answers == if got_out[i + 1] { 0 } else { 1 }
      }
    })
  })
}
