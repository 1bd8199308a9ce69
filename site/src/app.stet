import ./poster/backdrop { Backdrop }
import ./poster/lettering { Title }

view Page() {
  <main class="poster light">
    <div class="picture">
      <Backdrop course={:soup}/>
      <Title/>
    </div>
  </main>
}
