import clock { FakeClock }
import test_tabs { BrowserTab, css, open_tab, wait }
import ../page_helpers { open_on }
import ../rules/example { pm }
import ../rules/meeting { Meeting, Motion }
import ../rules/small_meeting { sale, small_meeting }

with test_tabs

test "a meeting that's dated tomorrow has its extracts once its votes have been taken" {
  set_time_limit(2m)
  tab = open_tab("/")
  tab.click("Meeting & rules")
  tab.type("Date", "{time.date(Clock.now() + 24h)}")
  tab.click("Overview")
  expect tab.texts(css(".score")) == ["0 of 5 motions carried"]
  wait(25h)  // It's now 10 am on the day.
  expect tab.texts(css(".score")) == ["0 of 5 motions carried"]
  wait(10h)
  expect tab.texts(css(".score")) == ["2 of 5 motions carried"]
}

fn clock_at(moment: Str) -> FakeClock {
  FakeClock { ms: (time.parse(moment) else panic("that isn't a moment")).ms() }
}

fn open_two_votes(zone: Str = "UTC") -> BrowserTab {
  motions: List<Motion> = [sale(1, pm(8, 0)), sale(2, pm(8, 30))]
  open_on(Meeting { ..small_meeting(), motions }, part: "Extracts", zone: zone)
}

test "a vote is in doubt until its minute comes by the device's clock, with no reload" {
  (zone, offset) = each(("UTC", "Z"), ("America/Los_Angeles", "-08:00"), ("Asia/Kolkata", "+05:30"))
  with Clock = clock_at("2026-11-17T20:29:40{offset}") {
    tab = open_two_votes(zone: zone)
    expect tab.texts(css(".paper h3")) == ["Resolution 1: Sell the hall"]
    expect tab.texts(css(".doubts :is(h3, p)")) == [
      "Motion 2: Sell the hall",
      "The vote is at 8:30 pm on 17 November 2026, which hasn’t come yet.",
    ]
    tab.click("Go to Time of the vote")
    expect tab.is_focused(css("#motion-2-voted_at"))

    tab.click("Extracts")
    wait(21s)
    expect tab.count(css(".paper")) == 2 and tab.is_visible("No doubts")
  }
}

test "a vote in the current minute is no doubt, and nor is a closing time that's still to come" {
  with Clock = clock_at("2026-11-17T20:30:00Z") {
    expect open_two_votes().count(css(".paper")) == 2
  }
}
