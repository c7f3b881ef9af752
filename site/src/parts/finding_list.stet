// A motion's workings, with a tick or a cross for each.
import icons { Icon }
import ../rules/findings { findings }
import ../rules/meeting { Meeting }
import ../rules/verdict { Verdict }

pub view FindingList(meeting: Meeting, verdict: Verdict) {
  <ul class="findings">
    for finding in findings(meeting, verdict) {
      <li class="{finding.answer.name}">
        <Icon
          name={match finding.answer {
            :yes => icons.check
            :no => icons.x
            :open => icons.ellipsis
          }}
        />
        <span><b>"{finding.topic}. "</b>{finding.text}</span>
      </li>
    }
  </ul>
}
