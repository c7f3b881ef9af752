// Ties the form's elements to their Fields. The id is how a doubt's link finds a control, and the
// rest gives it its name, its doubts and their colour. A view can pass attributes on to only one
// kind of tag, so there's one for each kind.
import ../desk
import ../rules/doubt { Doubt }
import ../rules/field { Field }
import ./doubt_list { DoubtText }

pub view Input(field: Field, ...input) {
  <input
    id={field.id()}
    aria-label={field.label(desk.shown)}
    aria-describedby="notes-{field.id()}"
    class.doubted={is_doubted(field)}
    ...
  />
}

pub view TextArea(field: Field, ...textarea) {
  <textarea
    id={field.id()}
    aria-label={field.label(desk.shown)}
    aria-describedby="notes-{field.id()}"
    class.doubted={is_doubted(field)}
    ...
  ></textarea>
}

pub view Select(field: Field, children: view(), ...select) {
  <select
    id={field.id()}
    aria-label={field.label(desk.shown)}
    aria-describedby="notes-{field.id()}"
    class.doubted={is_doubted(field)}
    ...
  >
    children()
  </select>
}

pub view ButtonGroup(field: Field, children: view(), ...div) {
  <div
    role="group"
    tabindex="-1"
    id={field.id()}
    aria-label={field.label(desk.shown)}
    aria-describedby="notes-{field.id()}"
    class.doubted={is_doubted(field)}
    ...
  >
    children()
  </div>
}

// A control with its label above it, and its hint and its doubts below.
pub view Labelled(field: Field, hint: Str = "", children: view(), ...div) {
  <div class="entry" ...>
    <label for={field.id()}>{field.label(desk.shown)}</label>
    children()
    if not hint.is_empty() { <small class="muted">{hint}</small> }
    <Notes field={field}/>
  </div>
}

pub view Notes(field: Field) {
  <div class="notes" id="notes-{field.id()}">
    for index, doubt in doubts_at(field) key index { <p><DoubtText doubt={doubt}/></p> }
  </div>
}

fn doubts_at(field: Field) -> List<Doubt> { desk.doubts.filter(doubt => doubt.field == field) }

fn is_doubted(field: Field) -> Bool { desk.doubts.any(doubt => doubt.field == field) }
