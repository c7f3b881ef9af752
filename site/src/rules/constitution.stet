// The church's own rules: the notice that's needed, how many trustees make a quorum, and how many
// votes carry a motion.
import ./reading { Reading }

pub table Share  | words: Str {
  one_third      | "at least one third"
  half           | "at least half"
  over_half      | "more than half"
  two_thirds     | "at least two thirds"
  three_quarters | "at least three quarters"
  whole          | "all"
}

// A majority is never as little as half, so only a casting vote can carry a tie.
pub table Majority | label: Str       | share: Share {
  simple           | "More than half" | :over_half
  two_thirds       | "Two thirds"     | :two_thirds
  three_quarters   | "Three quarters" | :three_quarters
  unanimous        | "Unanimous"      | :whole
}

pub table Business | label: Str {
  ordinary         | "Ordinary business"
  property         | "Property business"
}

pub type Headcount = Int where it >= 1
pub type ClearDays = Int where 1 <= it <= 365

// What a property motion has to meet, on top of the ordinary rules. Each of these is optional.
pub data PropertyRules {
  source: Text = "",
  notice: Reading<ClearDays> = :blank,
  // The quorum is the greater of these two.
  minimum: Reading<Headcount> = :blank,
  share: Share? = none,
  majority: Majority? = none,
  // The share of all those in office who must vote for the motion, whether or not they count.
  support: Share? = none,
}

pub data Constitution {
  // Where the rules are written down, such as a clause of the trust deed.
  source: Text = "",
  // The quorum is the greater of a fixed number and a share of the trustees in office.
  minimum: Int? = none,
  share: Share? = none,
  // This has no bearing on a unanimous motion, so ask `is_of_everyone`.
  counts_abstentions: Bool = false,
  requires_withdrawal: Bool = false,
  has_casting_vote: Bool = false,
  notice: Reading<ClearDays> = :blank,
  property: PropertyRules = PropertyRules {},
}

// An entry that couldn't be read is a rule too, though not a known one.
pub fn PropertyRules.has_any(self) -> Bool {
  @notice is not :blank or @has_quorum() or @majority is not none or @support is not none
}

pub fn PropertyRules.has_quorum(self) -> Bool { @minimum is not :blank or @share is not none }

// The rules that a motion has beyond the ordinary ones. They're empty unless it's about property.
pub fn Constitution.extra_for(self, business: Business?) -> PropertyRules {
  if business == :property { @property } else { PropertyRules {} }
}

pub fn Constitution.has_period(self) -> Bool {
  @notice is not :blank or @property.notice is not :blank
}

// Whether marking a motion as property can make any difference to it.
pub fn Constitution.tells_business_apart(self) -> Bool { @property.has_any() or @has_period() }

// The notice that this kind of business needs. If it's blank, its notice isn't checked.
pub fn Constitution.period_for(self, business: Business?) -> Reading<ClearDays> {
  match (@notice, @extra_for(business).notice) {
    (:given(ordinary), :given(property)) => :given(max(ordinary, property))
    (only, :blank) | (:blank, only) => only
    else => :unread
  }
}

pub const unanimity_rule = "A unanimous motion needs a vote for it from every trustee who counts."

// Whether a majority is of everyone who counts, or just of those who vote for or against.
pub fn Constitution.is_of_everyone(self, majority: Majority) -> Bool {
  @counts_abstentions or majority == :unanimous
}

pub spec fn reaches(part: Int, whole: Int, share: Share) -> Bool {
  match share {
    :one_third => 3 * part >= whole
    :half => 2 * part >= whole
    :over_half => 2 * part > whole
    :two_thirds => 3 * part >= 2 * whole
    :three_quarters => 4 * part >= 3 * whole
    :whole => part >= whole
  }
}

// The fewest people who make up this share. There are no fractions of a trustee, so it rounds up.
pub fn Share.fewest_of(self, whole: Size) -> Int {
  claim reaches(result, whole, self) and not reaches(result - 1, whole, self)

  match self {
    :one_third => (whole + 2) / 3
    :half => (whole + 1) / 2
    :over_half => whole / 2 + 1
    :two_thirds => (2 * whole + 2) / 3
    :three_quarters => (3 * whole + 3) / 4
    :whole => whole
  }
}

// This is none until the church's rule has been given. There's no default, as a guess could be
// wrong.
pub fn Constitution.quorum(self, in_office: Size) -> Int? {
  claim (result is none) == ((@minimum else 0) < 1)
  claim if result is some(quorum) { @is_quorum(quorum, in_office) }
  claim if result is some(quorum) { not @is_quorum(quorum - 1, in_office) }

  minimum = try @minimum
  if minimum < 1 { return none }
  share = @share else return minimum
  max(minimum, share.fewest_of(in_office))
}

// The quorum rule in words. It's none until the rule has its number.
pub fn Constitution.quorum_rule(self) -> Text? { quorum_words(try @minimum, @share) }

// This is none if property has no quorum of its own.
pub fn PropertyRules.quorum_rule(self) -> Text? {
  match @minimum {
    :given(minimum) => quorum_words(minimum, @share)
    :blank => "{(try @share).words} of those in office"
    :unread => "a number that couldn’t be read"
  }
}

fn quorum_words(minimum: Int, share: Share?) -> Text {
  fixed = minimum.with_noun("trustee", "trustees")
  part = share else return fixed
  "{fixed} or {part.words} of those in office, whichever is greater"
}

pub spec fn Constitution.is_quorum(self, eligible: Int, in_office: Int) -> Bool {
  minimum = @minimum else return false
  1 <= minimum <= eligible and (if @share is some(share) { reaches(eligible, in_office, share) })
}

// This is 0 if property has no quorum of its own, and none if its number couldn't be read.
pub fn PropertyRules.quorum(self, in_office: Size) -> Int? {
  claim (result is none) == (@minimum is :unread)
  claim if result is some(quorum) {
    every eligible: Size { @is_quorum(eligible, in_office) == (eligible >= quorum) }
  }

  by_share = @share.map(it => it.fewest_of(in_office)) else 0
  match @minimum {
    :blank => by_share
    :unread => none
    :given(minimum) => max(minimum, by_share)
  }
}

pub spec fn PropertyRules.is_quorum(self, eligible: Int, in_office: Int) -> Bool {
  @minimum is not :unread
    and (if @minimum is :given(minimum) { eligible >= minimum })
    and (if @share is some(share) { reaches(eligible, in_office, share) })
}

// The fewest who meet every quorum that this kind of business has.
pub fn Constitution.quorum_for(self, business: Business?, in_office: Size) -> Int? {
  claim if business != :property { result == @quorum(in_office) }
  claim if business == :property and result is some(quorum) {
    every eligible: Size {
      (eligible >= quorum)
        == (@is_quorum(eligible, in_office) and @property.is_quorum(eligible, in_office))
    }
  }

  max(try @quorum(in_office), try @extra_for(business).quorum(in_office))
}

pub spec fn PropertyRules.is_supported_by(self, votes: Int, in_office: Int) -> Bool {
  if @support is some(share) { reaches(votes, in_office, share) }
}

// Even when everyone abstains, a motion needs somebody to be for it.
pub fn Majority.votes_needed(self, voters: Size) -> Int {
  claim @is_won_by(result, voters) and not @is_won_by(result - 1, voters)
  claim 2 * result > voters

  max(1, @share.fewest_of(voters))
}

pub spec fn Majority.is_won_by(self, votes: Int, voters: Int) -> Bool {
  votes >= 1 and match self {
    :simple => 2 * votes > voters
    :two_thirds => 3 * votes >= 2 * voters
    :three_quarters => 4 * votes >= 3 * voters
    :unanimous => votes >= voters
  }
}

expect Constitution { minimum: 3 }.quorum(20) == 3
expect Constitution { minimum: 3, share: :one_third }.quorum(10) == 4
expect Constitution { minimum: 3, share: :one_third }.quorum(4) == 3
expect Constitution { minimum: 2, share: :half }.quorum(8) == 4
expect Constitution { minimum: 2, share: :over_half }.quorum(8) == 5
expect Constitution { minimum: 0, share: :half }.quorum(8) is none
expect Majority.all.map(majority => majority.votes_needed(9)) == [5, 6, 7, 9]
expect Majority.all.map(majority => majority.votes_needed(0)) == [1, 1, 1, 1]
expect PropertyRules { share: :two_thirds }.quorum(10) == 7
expect PropertyRules { minimum: :given(8), share: :two_thirds }.quorum(10) == 8
expect PropertyRules { minimum: :unread, share: :two_thirds }.quorum(10) is none
