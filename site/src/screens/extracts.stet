// The extracts that are ready to sign, and the motions that have none.
import icons { Icon }
import widgets/toasts
import ../desk
import ../navigation
import ../rules/certificate { Certificate, Signer, certify, heading }
import ../rules/findings { summary }
import ../rules/meeting { MotionId }
import ../rules/verdict { Verdict }

pub view Extracts() {
  var chosen: MotionId? = none

  // If the chosen motion has lost its extract, as by an Undo, the page goes back to showing all.
  live only = desk.extracts.first_where(it => it.motion.id == @chosen)?.motion.id
  live withheld = desk.verdicts.filter(verdict => verdict.outcome != :carried)

  <section class="panel screen-only">
    <header>
      <hgroup>
        <h2>"{desk.extracts.size.with_noun("extract", "extracts")} ready to sign"</h2>
        <p>"A motion has an extract only once it’s carried and nothing about it is in doubt."</p>
      </hgroup>
      if not desk.extracts.is_empty() {
        <div class="row">
          <Chooser chosen={@only} on.change={@chosen = value}/>
          <button class="primary" on.click={Window.print()}>
            <Icon name={icons.printer}/>"Print"
          </button>
        </div>
      }
    </header>
    if not @withheld.is_empty() {
      <ul class="withheld" aria-label="Motions with no extract">
        for verdict in @withheld key verdict.motion.id { <Withheld verdict={verdict}/> }
      </ul>
    }
  </section>
  for extract in desk.extracts
      if @only is none or @only == extract.motion.id
      key extract.motion.id {
    <Paper certificate={certify(extract)} number={extract.number}/>
  }
}

view Chooser(chosen: MotionId?, on.change: MotionId?) {
  live number = chosen.map(id => Int(id))

  <select
    aria-label="Extracts to show and print"
    value={@number}
    on.change={on.change(value.map(it => MotionId(it)))}
  >
    <option value="">"All extracts"</option>
    for extract in desk.extracts key extract.motion.id {
      <option value="{Int(extract.motion.id)}">"Resolution {extract.number}"</option>
    }
  </select>
}

view Withheld(verdict: Verdict) {
  <li class="{verdict.outcome.name}">
    <span class="stamp">{verdict.outcome.label}</span>
    <span class="why">
      <button class="link" on.click={navigation.jump_to_motion(verdict.motion.id)}>
        "Motion {verdict.number}: {verdict.motion.shown_title()}"
      </button>
      <span class="muted">{summary(verdict)}</span>
    </span>
  </li>
}

view Paper(certificate: Certificate, number: Int) {
  <article class="paper light">
    <button
      class="ghost small copy screen-only"
      aria-label="Copy resolution {number}"
      on.click={copy_text(certificate.plain_text())}
    >
      <Icon name={icons.clipboard_copy}/>"Copy text"
    </button>
    <header>
      <h2>{certificate.church}</h2>
      <p class="kind">{heading}</p>
      <p>{certificate.occasion}</p>
    </header>
    <h3>{certificate.title}</h3>
    <p>"It was resolved:"</p>
    <blockquote>{certificate.wording}</blockquote>
    <ol>
      for index, clause in certificate.clauses key index { <li>{clause}</li> }
    </ol>
    <div class="signing">
      // This block may be printed on a sheet by itself, so it says again what's being signed.
      <div class="subject">
        <div><b>{certificate.title}</b></div>
        <div>"{certificate.church}. {certificate.occasion}"</div>
      </div>
      <p>{certificate.attestation}</p>
      for signer in certificate.signers { <Signature signer={signer}/> }
      <footer>
        "Reference "
        <b>{certificate.reference()}</b>
        ". It changes if any word of this extract does."
      </footer>
    </div>
  </article>
}

view Signature(signer: Signer) {
  <div class="signature">
    <div>
      if signer.name is some(name) {
        <b>{name}</b> ", {signer.role}"
      } else {
        "{signer.role} (sign, and print your name)"
      }
    </div>
    <div>"Date"</div>
  </div>
}

action copy_text(text: Text) {
  skip if running

  if await Clipboard.write(text) {
    toasts.show("The extract’s text is copied.", kind: :success)
  } else {
    toasts.show("This browser wouldn’t copy it.", kind: :error)
  }
}
