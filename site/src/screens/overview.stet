// The whole meeting at a glance.
import ../desk
import ../navigation
import ../parts/round_table { ChairKey, RoundTable }
import ../parts/timeline_chart { TimelineChart }
import ../rules/findings { summary }
import ../rules/verdict { Verdict }
import ../rules/when { time_text }

pub view Overview() {
  live total = desk.verdicts.size
  live carried = desk.verdicts.count(verdict => verdict.outcome == :carried)

  <section class="panel">
    <hgroup>
      <h2>"Who was in the room"</h2>
      <p>
        "At each vote, a trustee counts only if in office, in the room and free of any personal interest."
      </p>
    </hgroup>
    <TimelineChart meeting={desk.shown} verdicts={desk.verdicts}/>
  </section>
  if @total > 0 {
    <section class="panel">
      <h2 class="score">"{@carried} of {@total.with_noun("motion", "motions")} carried"</h2>
      <ul class="outcomes">
        for verdict in desk.verdicts key verdict.motion.id { <Outcome verdict={verdict}/> }
      </ul>
      <ChairKey/>
    </section>
  }
}

view Outcome(verdict: Verdict) {
  motion = verdict.motion

  <li class="{verdict.outcome.name}">
    <RoundTable rules={desk.shown.constitution} verdict={verdict}/>
    <div>
      <small class="muted">
        "Motion {verdict.number}" if motion.voted_at is some(minute) { " · {time_text(minute)}" }
      </small>
      <h3>
        <button class="link" on.click={navigation.jump_to_motion(motion.id)}>
          {motion.shown_title()}
        </button>
      </h3>
      <span class="stamp">{verdict.outcome.label}</span>
      <p>{summary(verdict)}</p>
    </div>
  </li>
}
