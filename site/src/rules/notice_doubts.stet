// The business doubts that are about notice: who was owed it, and whether they had it in time.
import time { Date }
import ./constitution { Business, ClearDays }
import ./doubt { Doubt }
import ./field { Field }
import ./meeting { Meeting, Trustee }
import ./reading { Reading }
import ./seats { office_on }
import ./settled { needs_notice, notice_is_settled }
import ./when { clear_days, date_text }

pub fn relies_on_notice(meeting: Meeting, trustee: Trustee) -> Bool {
  claim result == needs_notice(meeting, trustee)

  office_on(meeting.date, trustee) == :in_office and trustee.notice != :waived
}

fn relies_on_common_date(meeting: Meeting, trustee: Trustee) -> Bool {
  relies_on_notice(meeting, trustee)
    and trustee.notice == :common
    and not meeting.missed_common_notice(trustee)
}

// A date of notice, with the words and the field that its doubts use.
data Sending { date: Reading<Date>, subject: Text, field: Field }

fn common_sending(meeting: Meeting) -> Sending {
  Sending { date: meeting.notice_date, subject: "notice", field: :meeting(:notice_date) }
}

fn own_sending(trustee: Trustee) -> Sending {
  Sending {
    date: trustee.notice_date,
    subject: "notice to {trustee.shown_name()}",
    field: :trustee(trustee.id, :notice_date),
  }
}

pub fn notice_doubts(meeting: Meeting, business: Business?) -> List<Doubt> {
  // A period that couldn't be read has a doubt of its own, and nothing is measured against it.
  claim if meeting.constitution.period_for(business) is not :unread {
    result.is_empty() == notice_is_settled(meeting, business)
  }

  period = meeting.constitution.period_for(business)
  if period is :blank { return [] }

  // Until there's a date, nobody is known to be in office.
  day = meeting.date else return []
  var doubts = List<Doubt>()
  if meeting.trustees.any(it => relies_on_common_date(meeting, it)) {
    doubts.append(common_sending(meeting).doubts(day, period))
  }

  doubts + meeting.trustees.flat_map(it => if relies_on_notice(meeting, it) {
    own_doubts(meeting, it, day, period)
  } else {
    []
  })
}

fn own_doubts(
  meeting: Meeting,
  trustee: Trustee,
  day: Date,
  period: Reading<ClearDays>,
) -> List<Doubt> {
  match trustee.notice {
    :common if meeting.missed_common_notice(trustee) => [
      Doubt(
        "{trustee.shown_name()}’s term began after the common date, so they may never have been sent the notice.",
        :trustee(trustee.id, :notice),
        other: :trustee(trustee.id, :term_start),
        advice: :own_notice,
      ),
    ]
    :common | :waived => []
    :own_date => own_sending(trustee).doubts(day, period)
    :not_given => {
      text = "{trustee.shown_name()} was given no notice."
      [Doubt(text, :trustee(trustee.id, :notice), advice: :bad_notice)]
    }
  }
}

fn Sending.doubts(self, day: Date, period: Reading<ClearDays>) -> List<Doubt> {
  sent = match @date {
    :given(date) => date
    :unread => return [@unread_doubt()]
    :blank => return [
      Doubt("No {@subject} is recorded, as its date is blank.", @field, advice: :bad_notice),
    ]
  }

  :given(needed) = period else return []
  given = clear_days(sent, day)
  if given >= needed { return [] }

  fault = if day < sent { "came after the meeting" } else { "was short" }
  days = needed.with_noun("clear day was", "clear days were")
  text = "The {@subject} on {date_text(sent)} {fault}: {days} needed and {given} given."
  [Doubt(text, @field, other: :meeting(:date), advice: :bad_notice)]
}

fn Sending.unread_doubt(self) -> Doubt {
  Doubt("The date of {@subject} couldn’t be read.", @field, advice: :whole_date)
}

// A date on the form that was turned down is a doubt, even if nobody relies on it.
pub fn unread_dates(meeting: Meeting) -> List<Doubt> {
  if not meeting.constitution.has_period() { return [] }
  own = meeting.trustees.filter(it => it.notice == :own_date).map(it => own_sending(it))
  ([common_sending(meeting)] + own).filter(it => it.date is :unread).map(it => it.unread_doubt())
}
