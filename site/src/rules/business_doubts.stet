// Doubts about notice and the rules for property. Each holds up the kinds of business that depend
// on its entry.
import ./appearance { is_empty_entry }
import ./constitution { Business, PropertyRules }
import ./field { Doubt }
import ./meeting { Meeting }
import ./notice { notice_doubts, unread_dates }
import ./settled { business_is_settled, property_rules_are_settled }

// The doubts that hold up every motion of this kind.
pub fn business_doubts(meeting: Meeting, business: Business?) -> List<Doubt> {
  claim result.is_empty() == business_is_settled(meeting, business)

  var doubts = List<Doubt>()
  if meeting.constitution.notice is :unread {
    doubts.push(
      Doubt("The notice period couldn’t be read.", :meeting(:period), advice: :clear_days)
    )
  }

  doubts
    + property_doubts(meeting.constitution.extra_for(business))
    + notice_doubts(meeting, business)
}

// The doubts that stand even if no motion depends on them.
pub fn standing_doubts(meeting: Meeting) -> List<Doubt> {
  // Notice is entered before the motions, so a fault that will hold them all up is shown at once.
  foreseen: List<Doubt> = if meeting.motions.is_empty() {
    business_doubts(meeting, :ordinary)
  } else {
    []
  }

  foreseen + property_doubts(meeting.constitution.property) + unread_dates(meeting)
}

fn property_doubts(rules: PropertyRules) -> List<Doubt> {
  claim result.is_empty() == property_rules_are_settled(rules)

  var doubts = List<Doubt>()
  if rules.has_any() and is_empty_entry(rules.source) {
    doubts.push(Doubt("The rules for property have no source.", :meeting(:property_source)))
  }

  if rules.notice is :unread {
    text = "The notice period for property couldn’t be read."
    doubts.push(Doubt(text, :meeting(:property_period), advice: :clear_days))
  }

  if rules.minimum is :unread {
    text = "The quorum for property couldn’t be read."
    doubts.push(Doubt(text, :meeting(:property_minimum), advice: :headcount))
  }

  doubts
}
