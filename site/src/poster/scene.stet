// The guests at their table, from the back to the front.
import ./figures { FloatingNote, MovingBanner, MovingBody, MovingHead }
import ./layout
import ./poses
import ./tableware { Table }
import ../controls/handles { Handles }
import ../rules/cast { Guest }
import ../session

pub view Scene() {
  <svg
    class="scene inked"
    viewBox="0 0 {layout.width} {layout.height}"
    role="group"
    aria-label="The dinner table"
    on.pointermove={handles.pull(event)}
  >
    if session.dinner.picked is some(picked) {
      <path
        class="spotlight"
        d="M-12-200h24L120 480h-240z"
        style.translate="{layout.neck(picked).x}px 0"
      />
    }
    for guest in Guest.all { <MovingBody guest={guest}/> }
    <Table course={session.dinner.course}/>
    for guest in Guest.all { <MovingBanner guest={guest}/> }
    if handles.target is some(body) {
      <circle class="target" cx={poses.perch(body).x} cy={poses.perch(body).y} r="76"/>
    }
    for guest in Guest.all.sorted_by(head => handles.carried_at(head) is not none) {
      <MovingHead guest={guest}/>
    }
    for echo in session.motion.echoes { <FloatingNote echo={echo}/> }
    if session.can_host {
      for guest in Guest.all { <Handles body={guest}/> }
    }
  </svg>
}
