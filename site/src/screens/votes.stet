// A motion's roll: who had an interest, who counted, and how they voted.
import extra/data_table { Column }
import ../desk
import ../navigation
import ../parts/controls { ButtonGroup, Labelled, Notes }
import ../parts/entries { NumberEntry, TextEntry }
import ../parts/trustee_table { TrusteeTable, column }
import ../rules/edits
import ../rules/field { Field, total_entry }
import ../rules/meeting { Method, Motion, Vote }
import ../rules/reasons { reason }
import ../rules/seats { Seat }
import ../rules/verdict { Verdict }

fn all_columns() -> List<Column> {
  [column("name", "Trustee"), column("interest", "Personal interest"), column("vote", "Vote")]
}

pub view Votes(verdict: Verdict) {
  live motion = verdict.motion
  live is_by_name = @motion.method == :by_name
  live columns = all_columns().filter(it => @is_by_name or it.field != "vote")

  <section class="panel">
    <header><h2>"Interests and votes"</h2><Tools verdict={verdict}/></header>
    if not @is_by_name { <TotalsForm motion={@motion}/> }
    <TrusteeTable label="Interests and votes" trustees={desk.shown.trustees} columns={@columns}>
      view cell(trustee, name) {
        seat = verdict.count.seats.first_where(it => it.trustee.id == trustee.id) else return
        match name {
          "name" => <Who motion={@motion} seat={seat}/>
          "interest" => <Interest motion={@motion} seat={seat}/>
          else => <VoteCell motion={@motion} seat={seat}/>
        }
      }
    </TrusteeTable>
  </section>
}

view Tools(verdict: Verdict) {
  motion = verdict.motion

  <div class="row">
    if motion.method == :by_name and verdict.count.seats.any(seat => seat.is_yet_to_vote()) {
      <button on.click={desk.change(it => edits.enter_the_rest_in_favour(edit it, motion.id))}>
        "The rest voted for"
      </button>
    }
    <div class="segmented" role="group" aria-label="How the votes were recorded">
      for method in Method.all {
        <button
          aria-pressed={motion.method == method}
          on.click={desk.change_motion(motion.id, it => it.method = method)}
        >
          {method.label}
        </button>
      }
    </div>
  </div>
}

view TotalsForm(motion: Motion) {
  <p class="muted">
    "For a show of hands or a ballot. Count only the trustees who are marked below as counting."
  </p>
  <div class="entries">
    for vote in Vote.all { <Total motion={motion} vote={vote}/> }
  </div>
}

view Total(motion: Motion, vote: Vote) {
  field = Field.motion(motion.id, total_entry(vote))

  // An unread total shows nothing, so that typing 0 is a change and settles it.
  shown: Int? = motion.totals.known(vote)

  <Labelled field={field}>
    <NumberEntry
      field={field}
      number={shown}
      on.change={desk.change_motion(motion.id, it => it.totals.enter(vote, value))}
    />
  </Labelled>
}

view Who(motion: Motion, seat: Seat) {
  <div class="who">
    <b>{seat.trustee.shown_name()}</b>
    if seat.counts() {
      <small class="success">"Counts"</small>
    } else {
      <small class="muted">"Doesn’t count: {reason(seat, motion)}"</small>
    }
  </div>
}

view Interest(motion: Motion, seat: Seat) {
  id = seat.trustee.id
  field = Field.seat(motion.id, id, :interest)

  fn declare(is_interested: Bool) {
    holder = seat.trustee.id
    desk.change_motion(motion.id, it => it.set_interest(holder, is_interested))
    if is_interested { navigation.focus(:seat(motion.id, holder, :interest)) }
  }

  <div class="interest">
    <input
      type="checkbox"
      aria-label="{seat.trustee.shown_name()} has an interest"
      checked={seat.is_interested}
      on.change={declare(checked)}
    />
    if motion.interests.get(id) is some(nature) {
      <TextEntry
        field={field}
        text={nature}
        placeholder="What is the interest?"
        on.change={desk.change_motion(motion.id, it => it.interests[id] = value)}
      />
    }
  </div>
  <Notes field={field}/>
}

view VoteCell(motion: Motion, seat: Seat) {
  field = Field.seat(motion.id, seat.trustee.id, :vote)

  fn enter(vote: Vote?) {
    voter = seat.trustee.id
    desk.change_motion(motion.id, it => it.set_vote(voter, vote))
  }

  if not seat.is_ruled_out() {
    <ButtonGroup field={field} class="segmented vote">
      for vote in Vote.all {
        <button
          class="{vote.name}"
          aria-label="{seat.trustee.shown_name()}: {vote.label}"
          aria-pressed={seat.vote == vote}
          on.click={if seat.vote == vote { enter(none) } else { enter(vote) }}
        >
          {vote.label}
        </button>
      }
    </ButtonGroup>
  } else if seat.vote is some(vote) {
    <button
      id={field.id()}
      class="doubted"
      aria-describedby="notes-{field.id()}"
      on.click={enter(none)}
    >
      "Strike out this vote ({vote.label})"
    </button>
  } else {
    <span class="muted">"No vote"</span>
  }
  <Notes field={field}/>
}
