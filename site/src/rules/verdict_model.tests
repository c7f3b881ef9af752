// Compares the doubts, the verdicts and which extracts are issued with plain_model.tests. The
// extracts' words are compared with it in certificate.tests.
import ./any_meeting {
  Deed, Sketch, Term, close_sketch, likely_sketch, motion_id, places, strict_sketch, trustee_id,
  weeks_later,
}
import ./extract { issue_all }
import ./doubt { Doubt }
import ./meeting { MotionId, TrusteeId }
import ./plain_model { Query }
import ./verdict { Outcome, judge_all }

// A doubt is known by the fields that it links to.
fn query_of(doubt: Doubt) -> Query {
  match (doubt.field, doubt.other) {
    (:motion(_, :seconder), some(:motion(_, :proposer))) => :same_movers
    (:motion(_, :proposer), _) => :proposer
    (:motion(_, :seconder), _) => :seconder
    (:seat(_, id, :interest), _) => :stayed(place_of(id))
    (:trustee(id, :arrived | :left) | :spell(id, _, _), _) => :at_the_door(place_of(id))
    (:seat(_, id, :vote), some(_)) => :stray_vote(place_of(id))
    (:seat(_, id, :vote), none) => :no_vote(place_of(id))
    (:motion(_, :in_favour), _) => :sum
    (:motion(_, :business), _) => :unmarked
    (:motion(_, :named), _) => :unnamed
    (:meeting(:chair), _) => :no_chair
    (:motion(_, :casting_vote), _) => :unanswered
    else => panic("the model doesn't know this doubt")
  }
}

fn place_of(id: TrusteeId) -> Int {
  places().find_where(it => trustee_id(it) == id) else panic("no such trustee")
}

fn compare_with_model(sketch: Sketch) {
  meeting = sketch.meeting()
  var carried = List<(Int, MotionId)>()
  verdicts = judge_all(meeting, weeks_later)
  for index, item in sketch.items {
    (found, expected) =
      (verdicts[index].motion_doubts.map(it => query_of(it)), plain_model.queries(sketch, item))
    expect found.size == expected.size and Set.of(found) == Set.of(expected)
    expect verdicts[index].outcome == plain_model.outcome(sketch, item)
    if verdicts[index].outcome == :carried { carried.push((index + 1, motion_id(index))) }
  }

  expect issue_all(meeting, weeks_later).map(it => (it.number, it.motion.id)) == carried
}

test "doubts, verdicts and extracts agree with a plain model" (sketch: Sketch, seed: Int) {
  compare_with_model(sketch)
  compare_with_model(Sketch { ..sketch, deed: Deed {} })
  compare_with_model(likely_sketch(seed))
  compare_with_model(strict_sketch(seed))
  compare_with_model(close_sketch(seed))
}

test "they agree on meetings that end in every way, and in which each doubt comes alone" {
  var outcomes = List<Outcome>(), lone_doubts = List<Query>()
  for seed in 0..2000 {
    sketch = likely_sketch(seed)
    compare_with_model(sketch)
    for item in sketch.items {
      outcomes.push(plain_model.outcome(sketch, item))
      if plain_model.queries(sketch, item) is [query] { lone_doubts.push(query) }
    }
  }

  expect Outcome.all.all(outcome => outcomes.count(it => it == outcome) >= 100)
  expect [Query.same_movers, :proposer, :seconder, :sum].all(it => lone_doubts.has(it))
  for place in places() {
    expect [Query.stayed(place), :at_the_door(place), :stray_vote(place), :no_vote(place)].all(
      it => lone_doubts.has(it)
    )
  }
}

test "they agree where notice or the rules for property turn a carried motion each way" {
  set_time_limit(2m)
  var outcomes = List<Outcome>()
  for seed in 0..3000 {
    (lax, strict) = (likely_sketch(seed), strict_sketch(seed))
    compare_with_model(strict)
    for index, item in lax.items {
      if plain_model.outcome(lax, item) == :carried {
        outcomes.push(plain_model.outcome(strict, strict.items[index]))
      }
    }
  }

  expect Outcome.all.all(outcome => outcomes.count(it => it == outcome) >= 50)
}

test "they agree on ties that end each way, and in which each of their doubts comes alone" {
  set_time_limit(2m)
  var outcomes = List<Outcome>(), lone_doubts = List<Query>()
  for seed in 0..3000 {
    sketch = close_sketch(seed)
    compare_with_model(sketch)
    for item in sketch.items {
      if not plain_model.is_tie(sketch, item) { continue }
      outcomes.push(plain_model.outcome(sketch, item))
      if plain_model.queries(sketch, item) is [query] { lone_doubts.push(query) }
    }
  }

  expect [Outcome.carried, :lost, :in_doubt].all(end => outcomes.count(it => it == end) >= 100)
  expect lone_doubts.has(:no_chair) and lone_doubts.has(:unanswered)
}

test "they agree on a term that begins a year after the meeting, or a day later than that" {
  term = each(Term.in_365_days, Term.in_366_days)
  var decided = 0
  for seed in 0..300 {
    var sketch = close_sketch(seed)
    sketch.people[seed % 6].term = term
    compare_with_model(sketch)
    decided += sketch.items.count(it => plain_model.outcome(sketch, it) != :in_doubt)
  }

  expect if term == :in_365_days { decided >= 100 } else { decided == 0 }
}
