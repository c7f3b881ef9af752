// A meeting with nothing wrong in it, under a deed that has every kind of rule. Six of its nine
// trustees are there, and they all vote for an ordinary motion and then for a property motion.
import time { Date }
import ./any_meeting { weeks_later }
import ./constitution { Constitution, PropertyRules }
import ./example { pm }
import ./meeting { Meeting, Motion, Trustee, TrusteeId }
import ./reading { Reading }
import ./small_meeting { sale, small_meeting }
import ./verdict { Outcome, judge_all }

pub fn deed_meeting() -> Meeting {
  names = ["Ann", "Bo", "Cy", "Di", "Ed", "Flo", "Gus", "Hal", "Ivy"]
  Meeting {
    ..small_meeting(),
    constitution: Constitution {
      source: "rule 9",
      minimum: 3,
      notice: :given(7),
      property: PropertyRules {
        source: "clause 20",
        notice: :given(21),
        share: :two_thirds,
        majority: :three_quarters,
        support: :over_half,
      },
    },
    notice_date: sent_on("2026-10-26"),
    trustees: List.filled_by(names.size, at => Trustee {
      id: TrusteeId(at + 1),
      name: names[at],
      term_start: Date { year: 2020, month: 1, day: 1 },
      attendance: if at < 6 { :present } else { :apologies },
    }),
    motions: [
      Motion {
        ..sale(1, pm(7, 30)),
        title: "Accept the accounts",
        wording: "That the accounts be accepted.",
        business: :ordinary,
      },
      Motion { ..sale(2, pm(8, 0)), business: :property, was_named_in_notice: true },
    ],
  }
}

pub fn sent_on(day: Str) -> Reading<Date> {
  :given(Date.parse(day) else panic("that isn't a date"))
}

pub fn deed_meeting_with(change: fn(edit Meeting)) -> Meeting {
  var meeting = deed_meeting()
  change(edit meeting)
  meeting
}

pub fn outcomes_of(meeting: Meeting) -> List<Outcome> {
  judge_all(meeting, weeks_later).map(it => it.outcome)
}
