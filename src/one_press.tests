// "Answered, start the next", through the server's exports.
import tasks
import server/scenarios { anonymous, kill, move_clock, power_loss, start }
import ./account { joined, signed_in }
import ./audience
import ./hosting
import ./main { play }
import ./ranking { Status }
import ./sample_talk { SampleTalk, first_answer, night, park, ramp, second_answer, wake }
import ./scene {
  ask_with, board_of, left_the_stage, merging, moving, overtaken, pressing, queue_of, refusal,
  setting_phase, start_talk,
}

with scenarios

test "a press answers one question and starts the next, and a restart changes nothing" {
  play(() => {
    talk = second_answer()
    shown = board_of(talk.code)
    if each(true, false) { kill() } else { power_loss() }
    start([])
    expect board_of(talk.code) == shown and talk.progress() == ([park], ramp)
    expect queue_of(talk.code) == ["{night} 1.00", "{wake} 1.00"] and shown.queue[1].is_tied
    expect talk.answers() == [1, 1, 1, 0, 0, 0, 0]
    expect talk.hana.send(Server.hosting.desk(talk.code)).reach.unserved == 4
  })
}

test "presses are listed in the order that they were heard, even if the clock is set back" {
  play(() => {
    talk = second_answer()
    for (answered, started) in [(talk.id(ramp), talk.id(night)), (talk.id(night), talk.id(wake))] {
      move_clock(-1h)
      talk.hana.send(pressing(answered, started))
    }

    expect talk.progress() == ([park, ramp, night], wake)
  })
}

test "a press doesn't give the people just answered a second turn at full weight" {
  play(() => {
    talk = first_answer()
    vans = ask_with(talk.room[..3], talk.code, "Vans?")
    expect queue_of(talk.code)[..2] == ["Vans? 3.00", "{ramp} 2.00"]
    expect refusal(talk.hana, pressing(talk.id(park), vans)) == overtaken
    talk.hana.send(pressing(talk.id(park), talk.id(ramp)))
    expect talk.progress() == ([park], ramp) and queue_of(talk.code)[0] == "Vans? 1.50"
  })
}

test "a press is refused if the question that it names is no longer the one to start" {
  play(() => {
    talk = second_answer()
    (person, change) = each(
      (talk.ann, Server.audience.set_backing(talk.id(wake), true)),
      (talk.flo, Server.audience.take_back(talk.id(night))),
      (talk.hana, moving(talk.id(night), :waiting, :set_aside)),
      (talk.hana, merging(talk.id(night), talk.id(wake))),
    )
    person.send(change)
    shown = board_of(talk.code)
    expect refusal(talk.hana, pressing(talk.id(ramp), talk.id(night))) == overtaken
    expect board_of(talk.code) == shown and talk.answers() == [1, 1, 1, 0, 0, 0, 0]
    talk.hana.send(pressing(talk.id(ramp), talk.id(wake)))
    expect talk.progress() == ([park, ramp], wake)
  })
}

test "a press is refused if its question has left the stage, whatever is there now" {
  play(() => {
    talk = second_answer()
    to = each(Status.waiting, Status.set_aside, Status.answered)
    talk.hana.send(moving(talk.id(ramp), :on_stage, to))
    if to is not :waiting { talk.hana.send(moving(talk.id(night), :waiting, :on_stage)) }
    shown = board_of(talk.code)
    for next in [talk.id(night), talk.id(wake)] {
      expect refusal(talk.hana, pressing(talk.id(ramp), next)) == left_the_stage
    }

    expect board_of(talk.code) == shown
  })
}

test "a press is refused if nothing is waiting, even if it names the head of another talk" {
  play(() => {
    talk = second_answer()
    for id in [talk.id(night), talk.id(wake)] { talk.hana.send(moving(id, :waiting, :set_aside)) }
    elsewhere = ask_with(talk.room, start_talk(talk.hana), "Elsewhere?")
    for next in [talk.id(night), talk.id(ramp), elsewhere] {
      expect refusal(talk.hana, pressing(talk.id(ramp), next))
        == "No question is waiting now, so nothing was changed."
    }

    expect talk.progress() == ([park], ramp)
  })
}

test "nobody but the host can press" {
  play(() => {
    talk = second_answer()
    press = pressing(talk.id(ramp), talk.id(night))
    for other in [talk.ann, signed_in("admin")] {
      expect refusal(other, press) == "That's only for this talk's host."
    }

    expect anonymous().send(press) fails e and e.kind is :signed_out
    expect talk.progress() == ([park], ramp)
  })
}

test "a press starts a merged question whole, and answers it whole, in a talk that's closed" {
  play(() => {
    talk = second_answer()
    SampleTalk { code, hana, ann, flo, .. } = talk
    fares = ask_with([ann], code, "Fares?")
    hana.send(merging(talk.id(night), talk.id(wake)))
    hana.send(setting_phase(code, :open, :backing_only))
    hana.send(pressing(talk.id(ramp), talk.id(wake)))
    expect board_of(code).on_stage is some(it)
      and (it.text, it.backers, it.repeats.size) == (wake, 2, 1)
    expect refusal(flo, Server.audience.set_backing(talk.id(night), false))
      == "That question is being answered, so its backing can't change."

    expect refusal(hana, pressing(talk.id(night), fares)) == left_the_stage
    hana.send(pressing(talk.id(wake), fares))
    expect talk.progress() == ([park, ramp, wake], "Fares?")
    expect talk.answers() == [1, 1, 1, 1, 1, 1, 1]
  })
}

test "a press does both things or neither, and only once, if the server crashes or its disk fails" {
  play(() => {
    talk = second_answer()
    same_call = talk.hana.with_header("idempotency-key", "second-press")
    press = pressing(talk.id(ramp), talk.id(night))
    was_told_saved = simulate(() => refusal(same_call, press) is none)
    is_saved = talk.progress() == ([park, ramp], night)
    expect is_saved or (not was_told_saved and talk.progress() == ([park], ramp))

    same_call.send(press)
    expect talk.progress() == ([park, ramp], night) and talk.answers() == [1, 1, 1, 1, 1, 0, 0]
  })
}

test "when two presses race a backer, at most one counts, and nobody finds the stage empty" {
  play(() => {
    talk = second_answer()
    racers = [
      (talk.hana, pressing(talk.id(ramp), talk.id(night))),
      (talk.hana, pressing(talk.id(ramp), talk.id(night))),
      (talk.flo, Server.audience.set_backing(talk.id(night), false)),
    ]
    simulate(only: [], () => {
      accepted = tasks.map_index(4, i => {
        if i == 3 { return board_of(talk.code).on_stage is not none }
        refusal(racers[i].0, racers[i].1) is none
      })

      // If Flo withdraws first, her question is no longer next. If not, she's too late.
      expect accepted[..3].count(it => it) == 1 and accepted[3]
      expect talk.progress() == if accepted[2] { ([park], ramp) } else { ([park, ramp], night) }
    })
  })
}
