// A motion's workings, with a tick or a cross for each.
import icons { Icon }
import ../rules/constitution { Constitution }
import ../rules/findings { findings }
import ../rules/verdict { Verdict }

pub view FindingList(rules: Constitution, verdict: Verdict) {
  <ul class="findings">
    for finding in findings(rules, verdict) {
      <li class="{finding.answer.name}">
        <Icon
          name={match finding.answer {
            :yes => icons.check
            :no => icons.x
            :open => icons.ellipsis
          }}
        />
        <span><b>"{finding.topic}. "</b>{finding.text}</span>
      </li>
    }
  </ul>
}
