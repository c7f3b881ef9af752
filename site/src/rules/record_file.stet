// A meeting as a file, to keep as a backup or to send to someone else.
import json { Json }
import ./meeting { Meeting, Motion, Numbered, TrusteeId }

const kind = "trustees-resolution-record"

// A Meeting's entries all have defaults, so without `kind` any JSON at all would open as one.
data RecordFile { kind: Text, meeting: Meeting }
RecordFile is Json { is_saved = true }

pub fn write(meeting: Meeting) -> Text { json.pretty(json.encode(RecordFile { kind, meeting })) }

pub fn read(text: Str) -> Numbered? {
  // A misspelt key that was skipped would leave its entry blank. No version has dropped a key.
  file = json.decode_strict<RecordFile>(text) catch _ { return none }
  if file.kind == kind and hangs_together(file.meeting) { Numbered.of(file.meeting) } else { none }
}

pub fn name_for(meeting: Meeting) -> Text {
  "trustees-meeting-{meeting.date.map(it => "{it}") else "undated"}.json"
}

// The form keeps these rules by itself, but a file may have been edited by hand.
fn hangs_together(meeting: Meeting) -> Bool {
  ids = meeting.trustees.map(it => it.id)
  are_usable(ids.map(id => Int(id)))
    and are_usable(meeting.motions.map(it => Int(it.id)))
    and (meeting.chair.map(id => ids.has(id)) else true)
    and meeting.motions.all(motion => mentioned_in(motion).all(id => ids.has(id)))
}

fn are_usable(ids: [Int]) -> Bool { ids.all(id => 1 <= id <= 1_000_000_000) }

fn mentioned_in(motion: Motion) -> List<TrusteeId> {
  [motion.proposer, motion.seconder].filter_map(it => it)
    + motion.votes.keys()
    + motion.interests.keys()
}
