// The guests at their table, from the back to the front.
import ./departure { Souvenirs, Walker }
import ./figures { FloatingNote, MovingBanner, MovingBody, MovingHead }
import ./layout
import ./manners { PlaceNapkin, RaisedGlasses, Sunburst }
import ./poses
import ./tableware { Table }
import ../controls/handles { Handles }
import ../rules/cast { Guest }
import ../session

pub view Scene() {
  live seated = Guest.all.filter(guest => session.dinner.whereabouts(guest) == :seated)

  <svg
    class="scene inked"
    viewBox="0 0 {layout.width} {layout.height}"
    role="group"
    aria-label="The dinner table"
    on.pointermove={handles.pull(event)}
  >
    for guest in Guest.all {
      if session.dinner.whereabouts(guest) is :walking(steps) {
        <Walker guest={guest} steps={steps}/>
      }
    }
    for guest in @seated { <Sunburst head={guest}/> }
    for guest in @seated { <MovingBody guest={guest}/> }
    <Table course={session.dinner.course}/>
    for guest in @seated { <MovingBanner guest={guest}/> }
    if handles.target is some(body) {
      <circle class="target" cx={poses.perch(body).x} cy={poses.perch(body).y} r="76"/>
    }
    for guest in @seated.sorted_by(head => handles.carried_at(head) is not none) {
      <MovingHead guest={guest}/>
    }
    for guest in @seated {
      <PlaceNapkin place={guest}/>
      <RaisedGlasses head={guest}/>
    }
    for echo in session.motion.echoes {
      if @seated.has(echo.head) { <FloatingNote echo={echo}/> }
    }
    if session.dinner.is_over() { <Souvenirs memory={session.dinner.memory}/> }
    if session.can_host {
      for guest in Guest.all { <Handles body={guest}/> }
    }
  </svg>
}
