import ./any_meeting { Sketch, close_sketch, likely_sketch, strict_sketch, weeks_later }
import ./example
import ./extract { issue_all }
import ./plain_model

// Returns how many extracts there were.
fn compare_with_model(sketch: Sketch) -> Int {
  extracts = issue_all(sketch.meeting(), weeks_later)
  for extract in extracts {
    index = extract.number - 1
    (paper, item) = (certify(extract), sketch.items[index])
    expect paper.title == "Resolution {index + 1}: Sell lot {index}"
    expect paper.wording == "That lot {index} be sold."
    expect paper.church == "St Aldhelm’s Free Church, Marlbrook"
    expect paper.occasion == "Held on 17 November 2026 at The Vestry, Chapel Lane"
    expect paper.clauses == plain_model.clauses(sketch, item)
    expect paper.attestation.contains("duly convened")
      == plain_model.is_notice_checked(sketch, item)
    expect paper.signers.filter_map(it => it.name) == plain_model.signers(sketch, item)
  }

  extracts.size
}

test "every name and figure on an extract agrees with a plain model" (seed: Int) {
  _ = compare_with_model(likely_sketch(seed))
  _ = compare_with_model(strict_sketch(seed))
  _ = compare_with_model(close_sketch(seed))
}

test "they agree on over a thousand extracts" {
  expect List.filled_by(3000, seed => compare_with_model(likely_sketch(seed))).sum() > 1000
}

test "and on hundreds under rules for notice and property" {
  set_time_limit(2m)
  expect List.filled_by(3000, seed => compare_with_model(strict_sketch(seed))).sum() > 500
}

test "and on over a hundred that a casting vote carried" {
  set_time_limit(2m)
  var ties = 0
  for seed in 0..3000 {
    sketch = close_sketch(seed)
    _ = compare_with_model(sketch)
    ties += sketch.items.count(
      it => plain_model.is_tie(sketch, it) and plain_model.outcome(sketch, it) == :carried
    )
  }

  expect ties > 100
}

test "the copied text and the reference cover every part of an extract" {
  paper = certify(issue_all(example.hall_meeting(), weeks_later)[1])
  var changed = copy paper
  match each(0..8) {
    0 => changed.church += "s"
    1 => changed.occasion += "s"
    2 => changed.title += "s"
    3 => changed.wording += "s"
    4 => changed.clauses[each(0..10)] += "s"
    5 => changed.signers[each(0, 1)].name = none
    6 => changed.attestation += "s"
    else => changed.signers[each(0, 1)].role += "s"
  }

  expect changed.reference() != paper.reference() and changed.body() != paper.body()
}

test "the secretary is recognised as a name that's listed twice would be" {
  (secretary, is_named) = each(
    ("margaret\u{a0} OKAFOR\u{200b}", false),
    (" helen  marsh", false),
    ("David Pryce", true),
    ("Mrs H. Marsh", true),
  )

  paper = certify(issue_all(Meeting { ..example.hall_meeting(), secretary }, weeks_later)[1])
  expect (paper.signers[1].name is not none) == is_named
}
