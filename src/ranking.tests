import random
import tasks

fn people(prefix: Str, count: Size) -> List<Text> { List.filled_by(count, i => "{prefix}{i}") }

fn order(ballots: [Ballot]) -> List<Text> { rank(ballots).places.map(place => place.ballot.id) }

fn weights(ballots: [Ballot]) -> List<F64> {
  queue = rank(ballots)
  queue.places.map(place => queue.scale.to_float(place.weight))
}

fn answered_for(backers: [Text], count: Size) -> List<Ballot> {
  List.filled_by(count, i => Ballot("done{i}", :answered, backers))
}

// The ids that are answered first, if the host follows the queue.
fn first_heard(take ballots: List<Ballot>, count: Int) -> List<Text> {
  var heard = List<Text>()
  for _ in 0..count {
    next = copy order(ballots)[0]
    for edit ballot in ballots {
      if ballot.id == next { ballot.status = :answered }
    }

    heard.push(next)
  }

  heard
}

expect order([]).is_empty()

test "backing counts in full, then for a half, then a third" {
  count: Size = each(0, 1, 2, 3, 60)
  ballots = answered_for(["ann"], count) + [Ballot("a", :waiting, ["ann"])]
  expect weights(ballots) == [1.0 / F64(count + 1)]
}

test "in a tie, a question is as old as its oldest wording" {
  other = Ballot("2", :waiting, ["ann"])
  expect order([other, Ballot("3", :waiting, ["bo"])]) == ["2", "3"]
  expect order([other, Ballot("3", :waiting, ["bo"], oldest: "1")]) == ["3", "2"]
  expect order([other, Ballot("3", :waiting, [], oldest: "1")]) == ["2", "3"]
}

test "a question that's set aside, or still on stage, costs nothing and isn't in the queue" {
  other = Ballot("a", each(Status.set_aside, Status.on_stage), ["ann"])
  expect weights([other, Ballot("b", :waiting, ["ann"])]) == [1.0]
}

test "the oldest wins a tie, whatever order they come in, and the unbacked come last" {
  ballots = [
    Ballot("c", :waiting, ["ann"]),
    Ballot("a", :waiting, []),
    Ballot("b", :waiting, ["bo"]),
  ]
  expect order(ballots) == ["b", "c", "a"]
}

// As floats, six sixths come to less than 1, and nine ninths to more.
test "n people who each count for 1/n tie with one who counts in full" {
  count: Size = each(3, 6, 9, 50)
  faction = people("f", count)
  (theirs, anns) = each(("a", "b"), ("b", "a"))
  waiting = [Ballot(theirs, :waiting, faction), Ballot(anns, :waiting, ["ann"])]
  expect order(answered_for(faction, count - 1) + waiting) == ["a", "b"]
}

test "groups of 60, 30 and 11 share ten answers as six, three and one" {
  var ballots = List<Ballot>()
  groups: List<(Text, Size)> = [("a", 60), ("b", 30), ("c", 11)]
  for (group, size) in groups {
    for i in 0..10 {
      ballots.push(Ballot("{group}{i}", :waiting, people(group, size)))
    }
  }

  expect first_heard(ballots, 10) == ["a0", "a1", "b0", "a2", "a3", "b1", "a4", "c0", "a5", "b2"]
}

// A test counts steps in place of CPU time, so this is the same on every machine.
fn rank_quickly(ballots: [Ballot]) -> Queue {
  tasks.isolated(limits: tasks.Limits { cpu: :total(20ms) }, () => rank(ballots))
}

test "a talk is quick to rank after one person has had 1,199 answers" {
  ballots = answered_for(["ann"], 1_199) + [Ballot("a", :waiting, ["ann"])]
  expect rank_quickly(ballots).places.size == 1
}

test "any full talk that a few people can make is quick to rank" (seed: u64) {
  var rng = random.new(seed)
  (room, heard) = (people("p", 1 + rng.below(5)), rng.below(1_200))
  ballots = List.filled_by(1_200, i => {
    status = if i < heard { Status.answered } else { Status.all[rng.below(Status.all.size)] }
    Ballot("{i}", status, room[..=rng.below(room.size)])
  })

  expect rank_quickly(ballots).places.size == ballots.count(it => it.status is :waiting)
}

// This follows from the spec's rule, so no page may promise otherwise.
test "a faction of 30 gets 29 answers before any of 70 people who each back only their own" {
  (faction, others) = (people("f", 30), people("p", 70).map(it => Ballot(it, :waiting, [it])))
  waiting = others + [Ballot("theirs", :waiting, faction)]
  expect order(answered_for(faction, 28) + waiting)[0] == "theirs"
  expect order(answered_for(faction, 29) + waiting)[0] == "p0"
}

test "70 people are heard third beside a faction of 30, if 10 of them back the oldest question" {
  (allies, answers_before): (Size, Int) = each((1, 29), (10, 2))
  var ballots = List.filled_by(70, i => Ballot("a{i.zero_pad(2)}", :waiting, ["p{i}"]))
    + List.filled_by(30, i => Ballot("f{i.zero_pad(2)}", :waiting, people("f", 30)))
  ballots[0].backers = people("p", allies)
  heard = first_heard(ballots, 30)
  expect heard[..answers_before].all(id => id.starts_with("f")) and heard[answers_before] == "a00"
}
