// A reader judges an entry by how it looks, so what can't be seen mustn't change a verdict. The
// claims can't say so, since they share the code's idea of a blank and of the same name.
import ./any_meeting { weeks_later }
import ./certificate { certify }
import ./example { hall_meeting, helen, margaret }
import ./extract { issue }
import ./meeting { Meeting }
import ./meeting_doubts { meeting_doubts }
import ./verdict { judge }

fn characters(property: Str) -> List<Char> {
  ranges = unicode.property_ranges(property) else panic("Unicode has no such property")
  var found = List<Char>()
  for at in 0..ranges.size by 2 {
    for code in ranges[at]..=ranges[at + 1] { found.push(Char(u32(code))) }
  }

  found
}

fn is_sale_carried(meeting: Meeting) -> Bool { judge(meeting, 1, weeks_later).outcome == :carried }

fn are_two_people(first: Str, second: Str) -> Bool {
  var meeting = hall_meeting()
  (meeting.trustees[0].name, meeting.trustees[1].name) = (first, second)
  outcome = judge(meeting, 1, weeks_later).outcome
  if outcome == :carried { return true }

  expect outcome == :in_doubt
  expect meeting_doubts(meeting, weeks_later.day).map(it => it.text)
    == ["{unicode.trim(second)} is listed twice."]
  false
}

// Whether the two spellings can count twice, sign twice, or get round an interest in the sale.
fn harms_done(name: Str, respelled: Str) -> List<Bool> {
  signs_beside = [margaret, helen].map(id => {
    var meeting = Meeting { ..hall_meeting(), secretary: respelled }
    meeting.trustees[Int(id) - 1].name = name
    sale = issue(meeting, 1, weeks_later) else panic("the sale wasn't carried")
    certify(sale).signers[1].name is not none
  })

  [are_two_people(name, respelled), signs_beside[0], signs_beside[1]]
}

// Unicode files these as symbols or letters, but they're typed or pasted for ' and -.
const lookalikes = "`´\u{ff40}΄᾽᾿῾ʹʻʼʽʾʿˈˊ\u{02cb}\u{02ee}ՙߴߵꞋꞌ˗"

test "no space, invisible mark or punctuation makes another person, wherever it's put" {
  set_time_limit(2m)
  kind = each("White_Space", "Default_Ignorable_Code_Point", "Cc", "Cf", "P", "Dash", "lookalikes")
  marks = if kind == "lookalikes" { lookalikes.chars.list() } else { characters(kind) }
  for mark in marks {
    respelled = "{mark}JO{mark}o{mark}{mark}ne{mark}\u{301}il{mark}l{mark}"
    expect (mark, harms_done("Jo O'Néill", respelled)) == (mark, [false, false, false])
  }
}

test "any other letter, digit or accent makes another person" {
  set_time_limit(2m)
  for at, letter in characters(each("Lu", "Ll", "Lo", "N", "Mn")) {
    is_excused = unicode.is_default_ignorable(letter) or lookalikes.contains("{letter}")
    if is_excused or (at > 200 and at % 97 != 0) { continue }
    expect (letter, harms_done("Jo Lee", "Jo Lee{letter}")) == (letter, [true, true, true])
  }
}

test "so does a longer name, another script, or a word or a number that's added" {
  expect are_two_people("Ann Lee", each("Anne Lee", "Ann Lée", "Ann Lee Jr", "安"))
  expect are_two_people("Jo Lee", "Jo Leek") and are_two_people("Jo Lee 1", "Jo Lee 2")
}

test "an entry that has to be filled in needs something that can be seen" {
  set_time_limit(2m)
  entry = each(0..8)
  expect is_sale_carried(with_entry(entry, "\u{200b}安"))
  for unseen in characters("White_Space") + characters("Default_Ignorable_Code_Point") {
    expect not is_sale_carried(with_entry(entry, "{unseen} {unseen}"))
  }
}

test "a control or format character that may be drawn fills an entry in, but makes no other name" {
  mark = each("\u{1}", "\u{600}")
  expect not is_empty_entry(mark) and name_key("Jo{mark} Lee") == name_key("Jo Lee")
}

fn with_entry(entry: Int, text: Str) -> Meeting {
  var meeting = hall_meeting()
  match entry {
    0 => meeting.church = text
    1 => meeting.place = text
    2 => meeting.secretary = text
    3 => meeting.constitution.source = text
    4 => meeting.trustees[0].name = text
    5 => meeting.motions[1].title = text
    6 => meeting.motions[1].wording = text
    else => meeting.motions[1].interests[helen] = text
  }

  meeting
}
