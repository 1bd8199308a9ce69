// The menu card, which shows how far the dinner has got.
import ../rules/courses { Course }

pub view Menu(current: Course) {
  <ol class="courses" aria-label="Menu">
    for course in Course.all {
      <li class.eaten={Int(course) < Int(current)} aria-current={course == current}>
        <b>{course.title}</b>" "<i>{course.style}</i>
      </li>
    }
  </ol>
}
