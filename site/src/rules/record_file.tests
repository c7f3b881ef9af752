import ./any_meeting { Sketch, close_sketch }
import ./book { Book }
import ./example { hall_meeting, margaret }

expect read(write(hall_meeting())) == hall_meeting()
expect read(each("", "[]", `{}`, `{"kind":"shopping","meeting":{}}`)) is none

test "a meeting reads back as it was written" (sketch: Sketch) {
  expect read(write(sketch.meeting())) == sketch.meeting()
}

test "an entry that couldn't be read is still unread in a copy" {
  var meeting = hall_meeting()
  meeting.trustees[0].enter_departure(:unread)
  meeting.motions[0].totals.enter(:against, :unread)
  expect meeting != hall_meeting() and read(write(meeting)) == meeting
}

test "a file whose ids have been tampered with is refused" {
  var meeting = hall_meeting()
  match each(0..4) {
    0 => meeting.trustees[8].id = margaret
    1 => meeting.motions[1].id = meeting.motions[0].id
    2 => meeting.motions[0].votes[TrusteeId(10)] = :in_favour
    else => meeting.chair = TrusteeId(10)
  }

  expect read(write(meeting)) is none
}

// The keys are found in the copy, so that one that's added later is tried too.
test "a copy is refused if any key is misspelt, or any object has one too many" {
  set_time_limit(2m)
  seed = each(0..6)
  sound = write(if seed == 0 { hall_meeting() } else { close_sketch(seed).meeting() })
  var tried = 0
  for at in 0..sound.size {
    damage = match sound.bytes[at..] {
      ['"', ':', ..] => "x"
      ['\n', ..] if sound[at - 1] == '{' => `"note": "x",`
      else => continue
    }

    damaged = sound[..at] + damage + sound[at..]
    _ = json.parse(damaged)  // It's still JSON, so only the key can have it refused.
    expect read(damaged) is none
    tried += 1
  }

  expect read(sound) is not none and tried >= 100
}

const before_notice: Str = embed "../desk/book_before_notice.json"
const before_casting_vote: Str = embed "../desk/book_before_casting_vote.json"

test "a copy from an earlier version, which lacks the newer keys, opens as its book does" {
  for book in [before_notice, before_casting_vote] {
    saved = json.parse(book).at("filed").item(0).at("meeting").json()
    meeting = json.decode<Book>(book).filed[0].meeting
    expect read(`{"kind":"trustees-resolution-record","meeting":` + saved + "}") == meeting
  }

  expect read(`{"kind":"trustees-resolution-record","meeting":{}}`) == Meeting {}
}
