// The guests at their table, from the back to the front.
import ./figures { FloatingNote, MovingBanner, MovingBody, MovingHead }
import ./layout
import ./tableware { Table }
import ../rules/cast { Guest }
import ../session

pub view Scene() {
  <svg
    class="scene inked"
    viewBox="0 0 {layout.width} {layout.height}"
    role="group"
    aria-label="The dinner table"
  >
    if session.dinner.picked is some(picked) {
      <path
        class="spotlight"
        d="M-12-200h24L120 480h-240z"
        style.translate="{layout.neck(picked).x}px 0"
      />
    }
    for guest in Guest.all { <MovingBody guest={guest}/> }
    <Table course={session.dinner.course}/>
    for guest in Guest.all { <MovingBanner guest={guest}/> }
    for guest in Guest.all { <MovingHead guest={guest}/> }
    for echo in session.motion.echoes { <FloatingNote echo={echo}/> }
  </svg>
}
