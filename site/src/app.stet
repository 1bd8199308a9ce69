import widgets/dialog
import widgets/toasts
import ./audio/speakers { Speakers }
import ./audio/web_audio { WebAudio }
import ./controls/countdown { Countdown }
import ./controls/handles
import ./controls/hush_buttons { BandButton }
import ./controls/keys { Keys }
import ./controls/menu { Menu }
import ./controls/pace_buttons { PaceButtons }
import ./controls/places { Places }
import ./controls/prompt { Prompt }
import ./controls/service { Service }
import ./controls/take_back { TakeBack }
import ./controls/taps
import ./controls/tickets { Tickets }
import ./keeper
import ./poster/backdrop { Backdrop }
import ./poster/lettering { Title }
import ./poster/scene { Scene }
import ./session

with Speakers = WebAudio {}

view Page() {
  <main
    class="poster light"
    on.keydown={key_down(event)}
    on.keyup={key_up(event)}
    on.mount={taps.listen()}
  >
    <div class="picture">
      <Backdrop course={session.dinner.course} spotlit={session.dinner.picked}/>
      <Title/>
      <Scene/>
    </div>
    <Places/>
    <div class="console">
      <BandButton/>
      <Prompt/>
      <TakeBack/>
      <Keys/>
      <Countdown/>
      <Menu current={session.dinner.course}/>
      <Service/>
      <PaceButtons/>
    </div>
    <Tickets/>
    <dialog.ConfirmDialog/>
    <toasts.ToastList/>
  </main>
}

fn key_down(event: KeyEvent) {
  if event.ctrl or event.meta or event.alt { return }

  keys.key_down(event)
  places.key_down(event)
  hush_buttons.key_down(event)
  take_back.key_down(event)
  pace_buttons.key_down(event)
  handles.notice_key(event)
}

fn key_up(event: KeyEvent) {
  keys.key_up(event)
  handles.notice_key(event)  // A Tab from the browser's own bar is heard only as it comes up.
}
