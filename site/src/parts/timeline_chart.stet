// The chart of who was in the room at each vote.
import ../rules/meeting { Meeting, Trustee }
import ../rules/reasons { reason }
import ../rules/seats { Standing, office_on }
import ../rules/timeline { Scale, columns_of_time, scale_of }
import ../rules/verdict { Verdict }
import ../rules/when { time_text }

pub view TimelineChart(meeting: Meeting, verdicts: [Verdict]) {
  // These are in the same order as the scale's votes.
  live timed =
    verdicts.filter(it => it.motion.voted_at is not none).sorted_by(it => it.motion.voted_at else 0)
  live do_needs_vary = meeting.constitution.property.has_any()

  if scale_of(meeting) is some(scale) and not meeting.trustees.is_empty() {
    <figure class="timeline">
      <div class="scroller" tabindex="0" role="group" aria-label="Who was in the room at each vote">
        <div class="lanes" style.--columns="{columns_of_time + @timed.size}">
          <Heads scale={scale} timed={@timed}/>
          for index, trustee in meeting.trustees {
            is_former = office_on(meeting.date, trustee) is :term_ended | :not_yet_appointed
            <Lane
              scale={scale}
              timed={@timed}
              index={index}
              trustee={trustee}
              is_out_of_office={is_former}
            />
          }
          <Totals scale={scale} timed={@timed} has_one_quorum={not @do_needs_vary}/>
          if @do_needs_vary and not @timed.is_empty() {
            <Needs scale={scale} label="Quorum" figures={@timed.map(it => it.count.quorum_needed)}/>
            <Needs
              scale={scale}
              label="Votes needed"
              figures={@timed.map(it => it.count.votes_to_carry())}
            />
          }
        </div>
      </div>
      <Legend/>
    </figure>
  } else {
    <p class="empty">"Enter the meeting’s times and its trustees, and they’ll be charted here."</p>
  }
}

view Heads(scale: Scale, timed: [Verdict]) {
  <div class="lane heads">
    <div class="who muted">"{time_text(scale.start)} to {time_text(scale.end)}"</div>
    <div class="track">
      for rank, verdict in timed key verdict.motion.id {
        <div class="head" style.left="{scale.column(rank)}%" data-tip={verdict.motion.title}>
          <b class="medal {verdict.outcome.name}">
            <span class="sr-only">"Motion "</span>"{verdict.number}"
          </b>
          <small>{time_text(scale.votes[rank]).cut(' ').0}</small>
        </div>
      }
    </div>
  </div>
}

view Lane(scale: Scale, timed: [Verdict], index: Size, trustee: Trustee, is_out_of_office: Bool) {
  <div class="lane person" class.former={is_out_of_office}>
    <div class="who">{trustee.shown_name()}</div>
    <div class="track">
      for at, stretch in scale.stretches(trustee) key at {
        <div
          class="stretch"
          style.left="{stretch.0.round_to(1)}%"
          style.right="{(100.0 - stretch.1).round_to(1)}%"
        ></div>
      }
      for rank, verdict in timed key verdict.motion.id {
        seat = verdict.count.seats[index]
        told = "Motion {verdict.number}: {trustee.shown_name()} {reason(seat, verdict.motion)}."
        <div class="crossing" style.left="{scale.column(rank)}%">
          <span
            class="mark {seat.standing().name}"
            role="img"
            aria-label={told}
            data-tip={told}
          ></span>
        </div>
      }
    </div>
  </div>
}

view Totals(scale: Scale, timed: [Verdict], has_one_quorum: Bool) {
  if timed.first() is some(first) {
    <div class="lane totals">
      <div class="who">
        "Counted "
        if has_one_quorum and first.count.quorum_needed is some(quorum) {
          <span class="muted">"(quorum {quorum})"</span>
        }
      </div>
      <div class="track">
        for rank, verdict in timed key verdict.motion.id {
          is_short = verdict.count.quorum_needed is not none and not verdict.count.is_quorate()
          <b class="total" class.short={is_short} style.left="{scale.column(rank)}%">
            "{verdict.count.eligible}"
          </b>
        }
      </div>
    </div>
  }
}

view Needs(scale: Scale, label: Str, figures: [Int?]) {
  <div class="lane needs muted">
    <div class="who">{label}</div>
    <div class="track">
      for rank, figure in figures key rank {
        <span class="need" style.left="{scale.column(rank)}%">
          if figure is some(number) { "{number}" } else { "–" }
        </span>
      }
    </div>
  </div>
}

view Legend() {
  <figcaption>
    <span><i class="swatch"></i>"In the room"</span>
    for standing in Standing.all {
      <span><i class="mark {standing.name}"></i>{standing.label}</span>
    }
  </figcaption>
}
