// The guests at their table.
import ./bodies { Body }
import ./heads { Expression, Head }
import ./layout
import ./tableware { Table }
import ../rules/cast { Guest }

pub view Scene() {
  <svg
    class="scene inked"
    viewBox="0 0 {layout.width} {layout.height}"
    role="group"
    aria-label="The dinner table"
  >
    for guest in Guest.all {
      <g transform="translate({layout.neck(guest).pair()})">
        <Body guest={guest} effort={0.0} strokes={0.0} stride={0.0}/>
        <g transform="translate(0 -40)">
          <Head guest={guest} expression={Expression {}} keepsakes={[]}/>
        </g>
      </g>
    }
    <Table course={:soup}/>
  </svg>
}
