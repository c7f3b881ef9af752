// The church's own rules: how many trustees make a quorum, and how many votes carry a motion.

pub table Share  | words: Str {
  one_third      | "at least one third"
  half           | "at least half"
  over_half      | "more than half"
  two_thirds     | "at least two thirds"
  three_quarters | "at least three quarters"
  whole          | "all"
}

// A majority is never as little as half, so a tie is always lost.
pub table Majority | label: Str       | share: Share {
  simple           | "More than half" | :over_half
  two_thirds       | "Two thirds"     | :two_thirds
  three_quarters   | "Three quarters" | :three_quarters
  unanimous        | "Unanimous"      | :whole
}

pub data Constitution {
  // Where the rules are written down, such as a clause of the trust deed.
  source: Text = "",
  // The quorum is the greater of a fixed number and a share of the trustees in office.
  minimum: Int? = none,
  share: Share? = none,
  // This has no bearing on a unanimous motion, so ask `is_of_everyone`.
  counts_abstentions: Bool = false,
  requires_withdrawal: Bool = false,
}

pub const unanimity_rule = "A unanimous motion needs a vote for it from every trustee who counts."

// Whether a majority is of everyone who counts, or just of those who vote for or against.
pub fn Constitution.is_of_everyone(self, majority: Majority) -> Bool {
  @counts_abstentions or majority == :unanimous
}

spec fn reaches(part: Int, whole: Int, share: Share) -> Bool {
  match share {
    :one_third => 3 * part >= whole
    :half => 2 * part >= whole
    :over_half => 2 * part > whole
    :two_thirds => 3 * part >= 2 * whole
    :three_quarters => 4 * part >= 3 * whole
    :whole => part >= whole
  }
}

// The fewest people who make up this share. There are no fractions of a trustee, so it rounds up.
pub fn Share.fewest_of(self, whole: Size) -> Int {
  claim reaches(result, whole, self) and not reaches(result - 1, whole, self)

  match self {
    :one_third => (whole + 2) / 3
    :half => (whole + 1) / 2
    :over_half => whole / 2 + 1
    :two_thirds => (2 * whole + 2) / 3
    :three_quarters => (3 * whole + 3) / 4
    :whole => whole
  }
}

// This is none until the church's rule has been given. There's no default, as a guess could be
// wrong.
pub fn Constitution.quorum(self, in_office: Size) -> Int? {
  claim (result is none) == ((@minimum else 0) < 1)
  claim if result is some(quorum) { @is_quorum(quorum, in_office) }
  claim if result is some(quorum) { not @is_quorum(quorum - 1, in_office) }

  minimum = try @minimum
  if minimum < 1 { return none }
  share = @share else return minimum
  max(minimum, share.fewest_of(in_office))
}

// The quorum rule in words. It's none until the rule has its number.
pub fn Constitution.quorum_rule(self) -> Text? {
  fixed = (try @minimum).with_noun("trustee", "trustees")
  share = @share else return fixed
  "{fixed} or {share.words} of those in office, whichever is greater"
}

pub spec fn Constitution.is_quorum(self, eligible: Int, in_office: Int) -> Bool {
  minimum = @minimum else return false
  1 <= minimum <= eligible and (if @share is some(share) { reaches(eligible, in_office, share) })
}

// Even when everyone abstains, a motion needs somebody to be for it.
pub fn Majority.votes_needed(self, voters: Size) -> Int {
  claim @is_won_by(result, voters) and not @is_won_by(result - 1, voters)
  claim 2 * result > voters

  max(1, @share.fewest_of(voters))
}

pub spec fn Majority.is_won_by(self, votes: Int, voters: Int) -> Bool {
  votes >= 1 and match self {
    :simple => 2 * votes > voters
    :two_thirds => 3 * votes >= 2 * voters
    :three_quarters => 4 * votes >= 3 * voters
    :unanimous => votes >= voters
  }
}

expect Constitution { minimum: 3 }.quorum(20) == 3
expect Constitution { minimum: 3, share: :one_third }.quorum(10) == 4
expect Constitution { minimum: 3, share: :one_third }.quorum(4) == 3
expect Constitution { minimum: 2, share: :half }.quorum(8) == 4
expect Constitution { minimum: 2, share: :over_half }.quorum(8) == 5
expect Constitution { minimum: 0, share: :half }.quorum(8) is none
expect Majority.all.map(majority => majority.votes_needed(9)) == [5, 6, 7, 9]
expect Majority.all.map(majority => majority.votes_needed(0)) == [1, 1, 1, 1]
