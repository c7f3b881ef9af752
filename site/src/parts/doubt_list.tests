import test_tabs { BrowserTab, css, open_tab }
import ../page_helpers { doubt_texts, open_on }
import ../rules/any_meeting { likely_sketch }
import ../rules/example { arthur, hall_meeting, helen, joan, pm, ruth, samuel, thomas }
import ../rules/meeting { Break, Limit, Meeting, Motion, MotionId, Vote }
import ../rules/plain_model
import ../rules/small_meeting { sale_to_bo, small_meeting }

with test_tabs

// Follows each link from the overview, and returns how many there were.
fn follow_every_link(tab: BrowserTab) -> Int {
  var followed = 0
  for group in 1..=tab.count(css(".doubts ul")) {
    list = ".doubts ul:nth-of-type({group})"
    for item in 1..=tab.count(css("{list} li")) {
      for place in 1..=tab.count(css("{list} li:nth-child({item}) a")) {
        link = css("{list} li:nth-child({item}) a:nth-of-type({place})")
        target = tab.attribute(link, "href") else panic("a link leads nowhere")
        tab.click(link)
        expect tab.is_focused(css(target))
        if place == 1 { expect tab.count(css("{target}.doubted")) == 1 }
        followed += 1
      }
    }
  }

  followed
}

test "the example's doubt is settled by following its link" {
  tab = open_tab("/")
  expect tab.texts(css(".doubts h2")) == ["1 doubt to settle"]
  expect tab.texts(css(".doubts h3")) == ["Motion 4: Instruct solicitors"]
  tab.click(css(".doubts a", text: "Grace Adeyemi: left at"))
  expect tab.is_focused(css("#trustee-5-left"))
  tab.type(css("#trustee-5-left"), "20:30")
  tab.press("enter")
  expect tab.texts(css(".doubts h2")) == ["No doubts"] and tab.count(css(".pending")) == 0
}

test "every doubt in a blank record leads to its field" {
  tab = open_on(Meeting { motions: [Motion { id: MotionId(1) }] })
  expect tab.texts(css(".pending")) == ["8", "1", "3"]
  expect follow_every_link(tab) == 12
}

test "every doubt about a trustee leads to its fields" {
  var meeting = Meeting { ..hall_meeting(), chair: joan, motions: [] }
  meeting.trustees[0].name = "David Pryce"
  meeting.trustees[0].term_start = none
  meeting.trustees[1].attendance = none
  meeting.trustees[2].breaks.push(Break { went_out: pm(8, 0) })
  meeting.trustees[3].left = pm(7, 10)
  meeting.trustees[4].term_end = meeting.trustees[1].term_start
  meeting.trustees[5].arrived = pm(8, 45)
  meeting.trustees[6].left = pm(11, 0)
  expect follow_every_link(open_on(meeting)) == 15
}

test "every doubt about a motion leads to its fields" {
  var meeting = hall_meeting()
  meeting.motions[0].totals.against = 1
  meeting.motions[0].proposer = thomas
  meeting.motions[1].votes[arthur] = :against
  meeting.motions[1].votes[helen] = :against
  meeting.motions[1].seconder = joan
  meeting.motions[2].interests[ruth] = ""
  meeting.motions[2].set_vote(helen, none)
  meeting.motions[4].set_interest(samuel, false)
  meeting.motions[4].votes[samuel] = :in_favour
  expect follow_every_link(open_on(meeting)) == 19
}

const leave_it =
  "If that is what happened, leave it as it is. This motion gets no extract, and can be put again."

test "a real breach has advice on screen but not in print, and its motion can be put again" {
  var meeting = small_meeting()
  meeting.constitution.requires_withdrawal = true
  meeting.trustees[1].breaks = [Break { went_out: pm(8, 25), came_back: pm(8, 35) }]
  meeting.motions = [sale_to_bo(1, pm(8, 0)), sale_to_bo(2, pm(8, 30))]
  stayed = "Bo had a personal interest and stayed in the room, which the rules forbid."

  tab = open_on(meeting)
  expect tab.texts(css(".outcomes .stamp")) == ["In doubt", "Carried"]
  expect doubt_texts(tab) == ["{stayed} {leave_it}"]
  tab.click("Go to Bo: interest")
  expect tab.texts(css(".notes p")) == ["{stayed} {leave_it}"]
  tab.click("Extracts")
  expect tab.texts(css(".paper h3")) == ["Resolution 2: Sell the hall"]

  tab.click("Full record")
  tab.set_printing(true)
  expect tab.screen().contains(stayed) and not tab.screen().contains(leave_it)
}

test "in generated meetings, every breach has that advice, and no other doubt does" {
  set_time_limit(3m)
  deeds = [
    "has a vote entered, but",
    "which the rules forbid",
    "proposed the motion, but",
    "seconded the motion, but",
  ]
  var seen = List<Text>()
  for seed in 0..60 {
    sketch = likely_sketch(seed)
    queries = sketch.items.flat_map(item => plain_model.queries(sketch, item))
    tab = open_on(sketch.meeting())
    advised = doubt_texts(tab).filter(it => it.ends_with(leave_it))
    expect advised.size
      == queries.count(it => it is :stray_vote(_) | :stayed(_) | :proposer | :seconder)
    expect advised.all(doubt => deeds.any(deed => doubt.contains(deed)))
    seen.append(advised)
    tab.close()
  }

  expect deeds.all(deed => seen.any(doubt => doubt.contains(deed)))
}

test "every kind of entry that can be unread has a doubt that says what to type" {
  var meeting = small_meeting()
  meeting.trustees[2].unread = Set.of(Limit.all)
  meeting.motions[0].totals.unread = Set.of(Vote.all)
  doubts = doubt_texts(open_on(meeting))
  expect doubts.size == Limit.all.size + Vote.all.size
  expect doubts.all(it => it.contains("couldn’t be read. Type "))
}
