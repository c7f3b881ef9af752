// Every doubt in the record, each with a link to the field that would settle it.
import icons { Icon }
import ../desk
import ../navigation
import ../rules/doubt { Doubt }
import ../rules/field { Field }
import ../rules/phrases { listed }

pub view DoubtList() {
  live count = desk.doubts.size

  <aside class="panel doubts screen-only" class.settled={@count == 0} aria-label="Doubts">
    <h2 aria-live="polite">
      <Icon name={if @count == 0 { icons.badge_check } else { icons.circle_question_mark }}/>
      if @count == 0 { "No doubts" } else { "{@count.with_noun("doubt", "doubts")} to settle" }
    </h2>
    if @count == 0 {
      <p class="muted">"The entries are complete, and they agree with one another."</p>
    } else {
      <div class="groups">
        <Group heading="Holding up every motion" doubts={desk.doubts_of_meeting}/>
        for group in desk.doubts_of_business key group.held_up {
          <Group heading={holding_up(group.held_up)} doubts={group.doubts}/>
        }
        for verdict in desk.verdicts key verdict.motion.id {
          <Group
            heading="Motion {verdict.number}: {verdict.motion.shown_title()}"
            doubts={verdict.motion_doubts}
          />
        }
      </div>
    }
  </aside>
}

fn holding_up(numbers: [Int]) -> Text {
  match numbers {
    [] => "Not holding up any motion"
    [number] => "Holding up motion {number}"
    else => "Holding up motions {listed(numbers.map(it => "{it}"))}"
  }
}

view Group(heading: Str, doubts: [Doubt]) {
  if doubts.is_empty() { return }

  <h3>{heading}</h3>
  <ul>
    for index, doubt in doubts key index {
      <li>
        <p><DoubtText doubt={doubt}/></p>
        <FieldLink field={doubt.field}/>
        if doubt.other is some(other) { <FieldLink field={other}/> }
      </li>
    }
  </ul>
}

pub view DoubtText(doubt: Doubt) {
  {doubt.text}
  if doubt.advice is some(advice) { " " <i class="screen-only">{advice.words}</i> }
}

view FieldLink(field: Field) {
  <a
    href="#{field.id()}"
    aria-label="Go to {field.label(desk.shown)}"
    on.click.prevent={navigation.go_to(field)}
  >
    <Icon name={icons.corner_down_right}/>{field.label(desk.shown)}
  </a>
}
