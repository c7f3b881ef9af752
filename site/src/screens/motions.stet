// The agenda, and the form for whichever motion is open.
import icons { Icon }
import extra/sortable { Sortable }
import widgets/toasts
import ../desk
import ../desk/history
import ../navigation
import ../parts/controls { Input, Labelled, Notes, Select, TextArea }
import ../parts/entries { TextEntry, TimeEntry, TrusteePicker }
import ../parts/finding_list { FindingList }
import ../parts/round_table { RoundTable }
import ../rules/constitution { Business, Majority, unanimity_rule }
import ../rules/edits
import ../rules/field { Field, MotionEntry }
import ../rules/findings { summary }
import ../rules/meeting { CastingVote, Motion, MotionId }
import ../rules/verdict { Verdict }
import ./votes { Votes }

pub view Motions() {
  live open =
    desk.verdicts.first_where(it => it.motion.id == navigation.motion) else desk.verdicts.first()

  <section class="panel">
    <header>
      <h2>"Motions"</h2>
      <button class="primary" on.click={add_motion()}>
        <Icon name={icons.plus}/>"Add a motion"
      </button>
    </header>
    if @open is some(verdict) {
      <Agenda open={verdict.motion.id}/>
    } else {
      <p class="empty">"Add each motion that was put to the meeting."</p>
    }
  </section>
  if @open is some(verdict) {
    <MotionForm key={verdict.motion.id} number={verdict.number} motion={verdict.motion}/>
    <Votes key={verdict.motion.id} verdict={verdict}/>
    if verdict.count.poll?.tie is some(:put_to_chair(_)) {
      <TieForm key={verdict.motion.id} motion={verdict.motion}/>
    }
    <Workings verdict={verdict}/>
  }
}

fn add_motion() {
  desk.change(it => edits.add_motion(edit it))
  added = desk.latest.motions.last() else return
  navigation.show_motion(added.id)
  navigation.focus(:motion(added.id, :title))
}

fn remove_motion(motion: Motion) {
  desk.change(it => edits.remove_motion(edit it, motion.id))
  toasts.show("Removed “{motion.shown_title()}”. Undo brings it back.")
}

view Agenda(open: MotionId) {
  fn reorder(move: sortable.Move<MotionId>) {
    // With none chosen the first is open, and a move mustn't swap it for another.
    navigation.show_motion(open)
    desk.change(it => edits.move_motion(edit it, move))
  }

  <Sortable
    items={desk.verdicts}
    id={verdict => verdict.motion.id}
    name={verdict => verdict.motion.shown_title()}
    label="Agenda"
    flow={:across}
    by_handle_only={true}
    class="agenda"
    on.move={reorder(value)}
  >
    view row(verdict) {
      <AgendaItem verdict={verdict} is_open={verdict.motion.id == open}/>
    }
  </Sortable>
}

view AgendaItem(verdict: Verdict, is_open: Bool) {
  <button
    class="plain item {verdict.outcome.name}"
    aria-label="Open motion {verdict.number}"
    aria-pressed={is_open}
    on.click={navigation.show_motion(verdict.motion.id)}
  >
    <b class="medal">"{verdict.number}"</b>
    <span>
      <span class="title">{verdict.motion.shown_title()}</span>
      <small>{verdict.outcome.label}</small>
    </span>
  </button>
}

view MotionForm(number: Int, motion: Motion) {
  (id, rules) = (motion.id, desk.shown.constitution)

  fn at(entry: MotionEntry) -> Field { :motion(motion.id, entry) }

  <section class="panel">
    <header>
      <h2>"Motion {number}"</h2>
      <button class="ghost small" on.click={remove_motion(motion)}>
        <Icon name={icons.trash_2}/>"Remove this motion"
      </button>
    </header>
    <div class="entries">
      <Labelled field={at(:title)} class="half">
        <TextEntry
          field={at(:title)}
          text={motion.title}
          on.change={desk.change_motion(id, it => it.title = value)}
        />
      </Labelled>
      <Labelled field={at(:voted_at)}>
        <TimeEntry
          field={at(:voted_at)}
          minute={motion.voted_at}
          on.change={desk.change_motion(id, it => it.voted_at = value.value())}
        />
      </Labelled>
      <label>
        "Majority needed"
        <select
          value={motion.majority}
          on.change={desk.change_motion(id, it => it.majority = value)}
        >
          for majority in Majority.all { <option value={majority.name}>{majority.label}</option> }
        </select>
      </label>
      if motion.majority == :unanimous { <small class="muted whole">{unanimity_rule}</small> }
      if rules.tells_business_apart() { <Kind motion={motion}/> }
      if motion.business == :property and rules.has_period() { <Naming motion={motion}/> }
      <Wording motion={motion}/>
      <Labelled field={at(:proposer)} class="half">
        <TrusteePicker
          field={at(:proposer)}
          chosen={motion.proposer}
          nobody="Not recorded"
          on.change={desk.change_motion(id, it => it.proposer = value)}
        />
      </Labelled>
      <Labelled field={at(:seconder)} class="half">
        <TrusteePicker
          field={at(:seconder)}
          chosen={motion.seconder}
          nobody="Not recorded"
          on.change={desk.change_motion(id, it => it.seconder = value)}
        />
      </Labelled>
    </div>
  </section>
}

view Kind(motion: Motion) {
  field = Field.motion(motion.id, :business)

  <Labelled field={field} class="half">
    <Select
      field={field}
      value={motion.business}
      on.change={desk.change_motion(motion.id, it => it.business = value)}
    >
      <option value="">"Not marked"</option>
      for business in Business.all { <option value={business.name}>{business.label}</option> }
    </Select>
  </Labelled>
}

view Naming(motion: Motion) {
  field = Field.motion(motion.id, :named)

  <div class="entry half naming">
    <label>
      <Input
        field={field}
        type="checkbox"
        checked={motion.was_named_in_notice}
        on.change={desk.change_motion(motion.id, it => it.was_named_in_notice = checked)}
      />
      {field.label(desk.shown)}
    </label>
    <Notes field={field}/>
  </div>
}

view Wording(motion: Motion) {
  field = Field.motion(motion.id, :wording)

  <Labelled field={field} class="whole">
    <TextArea
      field={field}
      class="wording"
      placeholder="That the…"
      value={motion.wording}
      on.input={history.type_in(
        field,
        () => desk.change_motion(motion.id, it => it.wording = value),
      )}
    />
  </Labelled>
}

view TieForm(motion: Motion) {
  field = Field.motion(motion.id, :casting_vote)

  <section class="panel">
    <h2>"The vote was tied"</h2>
    <div class="entries">
      <Labelled field={field} class="half" hint="Leave the casting vote out of the votes above.">
        <Select
          field={field}
          value={motion.casting_vote}
          on.change={desk.change_motion(motion.id, it => it.casting_vote = value)}
        >
          <option value="">"Not answered"</option>
          for answer in CastingVote.all { <option value={answer.name}>{answer.label}</option> }
        </Select>
      </Labelled>
    </div>
  </section>
}

view Workings(verdict: Verdict) {
  <section class="panel workings {verdict.outcome.name}" aria-label="Outcome">
    <RoundTable rules={desk.shown.constitution} verdict={verdict}/>
    <div class="stack">
      <h2 aria-live="polite">{verdict.outcome.label}</h2>
      <FindingList meeting={desk.shown} verdict={verdict}/>
      match verdict.outcome {
        :carried => <button on.click={navigation.jump_to(:extracts)}>"See the extracts"</button>
        :lost | :no_quorum => <p class="muted">"The motion failed, so it has no extract."</p>
        :in_doubt => <p class="muted">"{summary(verdict)} It has no extract yet."</p>
      }
    </div>
  </section>
}
