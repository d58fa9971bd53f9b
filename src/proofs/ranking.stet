// Lemmas about a ballot's backers.
part of ranking

pub proof fn counts_once(people: [Text], person: Text) {
  require people.all_distinct(it => it)
  claim people.count(p => p == person) == Int(people.has(person))
  claim people.count_of(person) == Int(people.has(person))

  if people.size > 0 { counts_once(people[..people.size - 1], person) }
}
