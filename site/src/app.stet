import time
import widgets/tooltips
import ./parts/timeline_chart { TimelineChart }
import ./rules/example { hall_meeting }
import ./rules/verdict { judge_all }

view Page() {
  var meeting = hall_meeting()
  var today = time.date(Clock.now())

  <main class="flow">
    <h1>{@meeting.church}</h1>
    <section class="panel">
      <h2>"Who was in the room"</h2>
      <TimelineChart meeting={@meeting} verdicts={judge_all(@meeting, @today)}/>
    </section>
    <tooltips.Tooltips/>
  </main>
}
