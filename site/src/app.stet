import ./poster/backdrop { Backdrop }
import ./poster/lettering { Title }
import ./poster/scene { Scene }

view Page() {
  <main class="poster light">
    <div class="picture">
      <Backdrop course={:soup}/>
      <Title/>
      <Scene/>
    </div>
  </main>
}
