// Draws the trustees round a table, as they were at one vote.
import unicode
import ../rules/constitution { Constitution }
import ../rules/meeting { Motion, Vote }
import ../rules/reasons { reason }
import ../rules/seats { Seat }
import ../rules/verdict { Verdict }

const full_turn = 6.283185307179586
const ring_radius = 80.0
const largest_chair = 17.0

pub view RoundTable(rules: Constitution, verdict: Verdict) {
  count = verdict.count
  votes = if rules.property.has_any() { count.votes_to_carry() } else { none }
  lift = if votes is none { 0 } else { 9 }

  // Chairs shrink once they would touch.
  radius = min(largest_chair, 0.45 * full_turn * ring_radius / F64(max(1, count.seats.size)))

  <svg
    class="round {verdict.outcome.name}"
    viewBox="-100 -100 200 200"
    role="img"
    aria-label="{count.eligible} counted for motion {verdict.number}"
  >
    <circle class="top" r="56"/>
    <text class="figure" y="{6 - lift}">"{count.eligible}"</text>
    <text class="caption" y="{28 - lift}">
      if count.quorum_needed is some(quorum) { "quorum {quorum}" } else { "counted" }
    </text>
    if votes is some(needed) { <text class="caption" y="36">"{needed} to carry"</text> }
    for index, seat in count.seats key seat.trustee.id {
      angle = full_turn * F64(index) / F64(count.seats.size)
      <g transform="translate({(ring_radius * angle.sin()).round_to(1)} {(-ring_radius * angle.cos()).round_to(1)}) scale({(radius / largest_chair).round_to(2)})">
        <Chair motion={verdict.motion} seat={seat}/>
      </g>
    }
  </svg>
}

view Chair(motion: Motion, seat: Seat) {
  name = seat.trustee.shown_name()
  vote = if seat.counts() and motion.method == :by_name { seat.vote } else { none }
  told = if vote is some(cast) { "{name}: {cast.label}" } else { "{name} {reason(seat, motion)}." }

  <g class="chair {seat.standing().name} {vote?.name else "silent"}" data-tip={told}>
    <circle r={largest_chair}/>
    <text y="4.5">{initials(name)}</text>
  </g>
}

pub view ChairKey() {
  <p class="key">
    for vote in Vote.all { <span><i class="{vote.name}"></i>{vote.label}</span> }
    <span><i></i>"Counted, with no vote by name"</span>
    <span><i class="vacant"></i>"Didn’t count"</span>
  </p>
}

fn initials(name: Str) -> Text {
  words = unicode.words(name)
  var letters = ""
  for index, word in words {
    if index != 0 and index != words.size - 1 { continue }
    for letter in word.chars {
      letters.push_char(letter)
      break
    }
  }

  letters
}

expect initials("Mary Anne Évans") == "MÉ"
expect initials("Dunstan") == "D"
expect initials("Ann\u{a0}Lee") == "AL"
