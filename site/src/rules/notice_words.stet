// How a motion's notice is put, in its workings and on its extract.
import ./constitution { ClearDays }
import ./meeting { Meeting, Motion }
import ./phrases { listed }
import ./reading { Reading }
import ./seats { office_on }
import ./when { clear_days, date_text, days_text }

// This is none if there's no period.
pub fn period_text(period: Reading<ClearDays>) -> Text? {
  match period {
    :blank => none
    :unread => "a period of notice that couldn’t be read"
    :given(days) => "notice of {days_text(days)}"
  }
}

// This is only for a motion that has no doubt about its notice.
pub fn how_notice_was_met(meeting: Meeting, motion: Motion) -> Text {
  day = meeting.date else panic("notice was met for a meeting with no date")
  owed = meeting.trustees.filter(it => office_on(day, it) == :in_office)
  if owed.is_empty() {
    return "No trustee was in office, so nobody was owed notice."
  }

  waivers = owed.filter(it => it.notice == :waived).map(it => Text(it.shown_name()))
  dates = owed.filter_map(it => meeting.notice_to(it).value())
  latest = dates.max() else return "Every trustee in office waived notice: {listed(waivers)}."

  who = if waivers.is_empty() {
    "Every trustee"
  } else {
    "{listed(waivers)} waived notice. Every other trustee"
  }

  by = if dates.all(it => it == latest) { "on" } else { "on or before" }
  naming = if motion.business == :property {
    " The notice named this property business."
  } else {
    ""
  }

  "{who} in office was given notice {by} {date_text(latest)}, which left {days_text(clear_days(latest, day))}.{naming}"
}
