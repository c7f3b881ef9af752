import ./meeting { MotionId, TrusteeId }

const day = Date { year: 2026, month: 11, day: 17 }

fn office(start: Str, end: Str) -> Office {
  trustee = Trustee { id: TrusteeId(1), term_start: Date.parse(start), term_end: Date.parse(end) }
  office_on(day, trustee)
}

test "a term includes its first and last days" {
  expect office("2026-11-17", "2026-11-17") == :in_office
  expect office("2019-12-31", "") == :in_office
  expect office("2026-11-18", "") == :not_yet_appointed
  expect office("2020-01-01", "2026-11-16") == :term_ended
  expect office("", "2030-01-01") == :unknown
}

test "someone is followed in and out of the room, minute by minute" {
  trustee = Trustee {
    id: TrusteeId(1),
    attendance: :present,
    arrived: 10,
    left: 40,
    breaks: [Break { went_out: 20, came_back: 30 }],
  }

  expect presence_at(9, trustee) == :not_yet_arrived
  expect presence_at(each(11, 19, 31, 39), trustee) == :in_the_room
  expect presence_at(each(21, 29), trustee) == :stepped_out
  expect presence_at(each(10, 20, 30, 40), trustee) == :in_the_doorway
  expect presence_at(41, trustee) == :gone_home
  expect presence_at(none, trustee) == :unknown
  expect presence_at(15, Trustee { ..trustee, attendance: :apologies }) == :stayed_away
}

test "a break that is half entered, or backwards, leaves someone's whereabouts unknown" {
  spell = each(Break { went_out: 20 }, Break {}, Break { went_out: 30, came_back: 20 })
  trustee = Trustee { id: TrusteeId(1), attendance: :present, breaks: [spell] }
  expect presence_at(25, trustee) == :unknown
}

test "an interest takes a trustee out of that motion alone" {
  trustee = Trustee { id: TrusteeId(1), term_start: day, attendance: :present }
  meeting = Meeting { date: day, trustees: [trustee] }
  var motion = Motion { id: MotionId(1), voted_at: 600 }
  motion.interests[TrusteeId(2)] = "Owns the field next door"
  expect seat_of(meeting, motion, trustee).counts()
  motion.interests[trustee.id] = ""
  expect not seat_of(meeting, motion, trustee).counts()
}
