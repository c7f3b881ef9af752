// The doubts that hold up one kind of business (see doubt.stet). They're about notice and the rules
// for property.
import ./appearance { is_empty_entry }
import ./constitution { Business, PropertyRules }
import ./doubt { Doubt }
import ./meeting { Meeting }
import ./notice_doubts { notice_doubts, unread_dates }
import ./settled { business_is_settled, property_rules_are_settled }

pub fn business_doubts(meeting: Meeting, business: Business?) -> List<Doubt> {
  claim result.is_empty() == business_is_settled(meeting, business)

  var doubts = List<Doubt>()
  if meeting.constitution.notice is :unread {
    doubts.push(
      Doubt("The notice period couldn’t be read.", :meeting(:period), advice: :clear_days)
    )
  }

  doubts
    + property_doubts(meeting.constitution.extra_for(business))
    + notice_doubts(meeting, business)
}

// The business doubts that are listed even if they hold up no motion.
pub fn always_listed(meeting: Meeting) -> List<Doubt> {
  // Notice is entered before the motions, so a fault that will hold them all up is shown at once.
  foreseen: List<Doubt> = if meeting.motions.is_empty() {
    business_doubts(meeting, :ordinary)
  } else {
    []
  }

  foreseen + property_doubts(meeting.constitution.property) + unread_dates(meeting)
}

fn property_doubts(rules: PropertyRules) -> List<Doubt> {
  claim result.is_empty() == property_rules_are_settled(rules)

  var doubts = List<Doubt>()
  if rules.has_any() and is_empty_entry(rules.source) {
    doubts.push(Doubt("The rules for property have no source.", :meeting(:property_source)))
  }

  if rules.notice is :unread {
    text = "The notice period for property couldn’t be read."
    doubts.push(Doubt(text, :meeting(:property_period), advice: :clear_days))
  }

  if rules.minimum is :unread {
    text = "The quorum for property couldn’t be read."
    doubts.push(Doubt(text, :meeting(:property_minimum), advice: :headcount))
  }

  doubts
}
