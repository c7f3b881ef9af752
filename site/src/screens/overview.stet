// The whole meeting at a glance.
import ../desk
import ../parts/timeline_chart { TimelineChart }

pub view Overview() {
  <section class="panel">
    <h2>"Who was in the room"</h2>
    <TimelineChart meeting={desk.meeting} verdicts={desk.verdicts}/>
  </section>
}
