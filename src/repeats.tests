// Merging and splitting, through the server's exports.
import tasks
import server/scenarios { kill, start }
import ./account { joined, signed_in }
import ./audience
import ./hosting
import ./main { play }
import ./ranking { Status }
import ./sample_talk { SampleTalk, park, parking_merged, ramp, spaces }
import ./scene {
  answer, ask_with, board_of, merging, moving, queue_of, refusal, setting_phase, splitting,
  start_talk,
}

with scenarios

const not_waiting = "Questions can only be merged while both are waiting."
const too_late_to_split = "A repeat can only be split off while its question is waiting."

fn ties(code: Str) -> List<Bool> { board_of(code).queue.map(it => it.is_tied) }

test "a merged question counts each backer once and is as old as its oldest wording, even after a restart" {
  play(() => {
    talk = parking_merged()
    shown = board_of(talk.code)
    expect queue_of(talk.code) == ["{spaces} 3.00", "{ramp} 3.00"]
      and ties(talk.code) == [false, true]
    lead = shown.queue[0].question
    expect lead.backers == 3 and lead.asker is none
    expect lead.repeats.map(it => "{it.text} {it.asker else ""}") == ["{park} ann"]
    kill()
    start([])
    expect board_of(talk.code) == shown
  })
}

test "a merged question's answer costs each backer one answer, and nothing escapes it on stage" {
  play(() => {
    talk = parking_merged()
    SampleTalk { code, hana, ann, bo, cy, .. } = talk
    _ = ask_with([bo, ann], code, "Energy?")
    fares = ask_with([talk.gus], code, "Fares?")
    for (from, to) in [(Status.waiting, Status.on_stage), (Status.on_stage, Status.answered)] {
      hana.send(moving(talk.id(spaces), from, to))
      expect refusal(hana, splitting(talk.id(park))) == too_late_to_split
      expect refusal(hana, merging(fares, talk.id(spaces))) == not_waiting
      for id in [talk.id(park), talk.id(spaces)] {
        expect refusal(bo, Server.audience.set_backing(id, false)) is some(why)
          and why.ends_with("answered, so its backing can't change.")
      }
    }

    expect [ann, bo, cy].map(it => it.send(Server.audience.seat(code)).answers) == [1, 1, 1]
    expect queue_of(code) == ["{ramp} 3.00", "Energy? 1.00", "Fares? 1.00"]
    expect ties(code) == [false, false, true] and board_of(code).answered.size == 1
    expect hana.send(Server.hosting.desk(code)).reach
      == ranking.Reach { unserved: 4, served_once: 3, served_more: 0, nothing_waiting: 0 }
  })
}

test "a repeat is split off with its own age and the people who back that wording" {
  play(() => {
    talk = parking_merged()
    talk.gus.send(Server.audience.set_backing(talk.id(spaces), true))
    for name in ["hal", "ivy"] {
      joined(name).send(Server.audience.set_backing(talk.id(park), true))
    }

    talk.ann.send(Server.audience.set_backing(talk.id(spaces), true))
    talk.bo.send(
      Server.audience.set_backing(
        if each(true, false) { talk.id(spaces) } else { talk.id(park) },
        false,
      )
    )
    expect queue_of(talk.code) == ["{spaces} 5.00", "{ramp} 3.00"]

    talk.hana.send(splitting(talk.id(park)))
    expect queue_of(talk.code) == ["{park} 3.00", "{ramp} 3.00", "{spaces} 2.00"]
    expect ties(talk.code) == [false, true, false]
    expect talk.bo.send(Server.audience.seat(talk.code)).backed_ids.is_empty()
  })
}

test "a lead that's merged brings its repeats, and leaves them when it's split off" {
  play(() => {
    talk = parking_merged()
    SampleTalk { code, hana, .. } = talk
    cars = ask_with([talk.gus], code, "Cars?")
    hana.send(merging(ask_with([joined("ivy")], code, "Drivers?"), cars))
    hana.send(merging(talk.id(spaces), cars))
    expect queue_of(code) == ["Cars? 5.00", "{ramp} 3.00"]
    expect board_of(code).queue[0].question.repeats.map(it => it.text) == [park, spaces, "Drivers?"]

    hana.send(splitting(talk.id(spaces)))
    expect queue_of(code) == ["Cars? 4.00", "{ramp} 3.00", "{spaces} 2.00"]
    hana.send(splitting(talk.id(park)))
    expect queue_of(code) == ["{ramp} 3.00", "{park} 2.00", "{spaces} 2.00", "Cars? 2.00"]
  })
}

test "a merged question is set aside and put back whole, and meanwhile only its people can read it" {
  play(() => {
    talk = parking_merged()
    SampleTalk { code, hana, .. } = talk
    hana.send(moving(talk.id(spaces), :waiting, :set_aside))
    expect queue_of(code) == ["{ramp} 3.00"]
    aside = hana.send(Server.hosting.desk(code)).set_aside
    expect aside.map(it => it.text) == [spaces] and aside[0].repeats.map(it => it.text) == [park]
    for person in [talk.ann, talk.bo, talk.cy] {
      seat = person.send(Server.audience.seat(code))
      expect seat.answers == 0 and seat.set_aside == aside
    }

    expect talk.di.send(Server.audience.seat(code)).set_aside.is_empty()
    expect refusal(hana, splitting(talk.id(park))) == too_late_to_split
    expect refusal(hana, merging(talk.id(ramp), talk.id(spaces))) == not_waiting
    expect refusal(hana, merging(talk.id(spaces), talk.id(ramp))) == not_waiting
    hana.send(moving(talk.id(spaces), :set_aside, :waiting))
    expect queue_of(code) == ["{spaces} 3.00", "{ramp} 3.00"]
  })
}

test "each refused merge, split or move of a repeat says why, and changes nothing" {
  play(() => {
    talk = parking_merged()
    SampleTalk { code, hana, .. } = talk
    elsewhere = ask_with([hana], start_talk(hana), "Elsewhere?")
    gone = ask_with([hana], code, "Gone?")
    hana.send(Server.audience.take_back(gone))
    before = board_of(code)
    merged_already = "One of those questions has already been merged into another."
    not_a_repeat = "That question isn't a repeat, so it can't be split off."
    not_alone = "That question has been merged into another, and only moves with it."
    for (call, why) in [
      (merging(talk.id(ramp), talk.id(ramp)), "A question can't be merged into itself."),
      (merging(talk.id(ramp), talk.id(park)), merged_already),
      (merging(talk.id(park), talk.id(ramp)), merged_already),
      (merging(talk.id(spaces), talk.id(park)), merged_already),
      (merging(talk.id(ramp), elsewhere), "Those questions are in different talks."),
      (merging(talk.id(ramp), gone), "The other question has been taken back."),
      (merging(gone, talk.id(ramp)), "That question has been taken back."),
      (splitting(talk.id(spaces)), not_a_repeat),
      (splitting(talk.id(ramp)), not_a_repeat),
      (moving(talk.id(park), :waiting, :set_aside), not_alone),
      (moving(talk.id(park), :waiting, :on_stage), not_alone),
    ] {
      expect refusal(hana, call) == why
    }

    hers = [merging(talk.id(ramp), talk.id(spaces)), splitting(talk.id(park))]
    for other in [talk.ann, signed_in("admin")] {
      for call in hers {
        expect refusal(other, call) == "That's only for this talk's host."
      }
    }

    expect board_of(code) == before
    hana.send(setting_phase(code, :open, :ended))
    for call in hers { expect refusal(hana, call) == "This talk has ended." }

    hana.send(setting_phase(code, :ended, :backing_only))
    hana.send(splitting(talk.id(park)))
    expect queue_of(code) == ["{ramp} 3.00", "{park} 2.00", "{spaces} 2.00"]
  })
}

test "every wording counts toward the five that may wait, and none that's merged is taken back" {
  play(() => {
    (hana, ann) = (joined("hana"), joined("ann"))
    code = start_talk(hana)
    ids = List.filled_by(5, _ => ask_with([ann], code, "Why?"))
    hana.send(merging(ids[1], ids[0]))
    expect queue_of(code) == List.filled(4, "Why? 1.00")

    asking = Server.audience.ask(code, "How?", false)
    too_many = "You have 5 questions waiting. You can ask again when one leaves the queue."
    expect refusal(ann, asking) == too_many
    for id in ids[..2] {
      expect refusal(ann, Server.audience.take_back(id))
        == "The host has merged that question with another, so it stays in the queue."
    }

    hana.send(moving(ids[0], :waiting, :on_stage))
    for _ in 0..2 { _ = ann.send(asking) }
    expect refusal(ann, asking) == too_many
  })
}

test "when merges race each other and the backers, one wins and no backing is lost" {
  play(() => {
    (hana, ann, bo, cy) = (joined("hana"), joined("ann"), joined("bo"), joined("cy"))
    code = start_talk(hana)
    (cars, vans) = (ask_with([ann], code, "Cars?"), ask_with([bo], code, "Vans?"))
    racers = [
      (hana, merging(cars, vans)),
      (hana, merging(vans, cars)),
      (cy, Server.audience.set_backing(cars, true)),
      (cy, Server.audience.set_backing(vans, true)),
    ]
    simulate(only: [], () => {
      accepted = tasks.map_index(4, i => refusal(racers[i].0, racers[i].1) is none)
      expect accepted[0] != accepted[1] and accepted[2] and accepted[3]
      expect queue_of(code) == [if accepted[0] { "Vans? 3.00" } else { "Cars? 3.00" }]
    })
  })
}
