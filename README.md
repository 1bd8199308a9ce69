# Who Has My Tune

A dinner table instrument. Five circus performers sit down to their farewell dinner. Their heads
remember your notes, their bodies remember your rhythms, and every course trades them around. The
page draws its own poster and synthesizes all its own sound.

It's written in Stet, whose pages are experimental, and it has been tried only in Chromium.

    stet run --watch    # serves it at http://127.0.0.1:8080
    stet prove --thorough && stet test --thorough --scripts
    stet build && SITE=site/tmp/site slow/busy_table.py    # in real time, on an idle machine

## How to play

- **Teach.** Pick a guest by clicking them, or with 1 to 5. Play a phrase on the keys, with A to L,
  the mouse or your fingers. When you stop, a ribbon over the keys runs out. Then they sing it back,
  and the next untaught guest listens.
- **Take it back,** or press Backspace, to undo the latest lesson that replaced a tune or a rhythm.
- **Trade.** Drag a head to another neck, or give it the focus and press the left or right arrow.
  To take it further, lift it first with the up arrow, and drop it with the down arrow.
  The ring and the hint for those keys show only once you use Tab or an arrow key.
- **Ring** the bell for the next course, which has its own tempo and harmony, and moves every head
  one place along. After dessert it sends them home, and then down the road.
- **Hush** a place with its button, or Q W E R T, and it's silent whichever head lands there. Y
  hushes the band, but not the spoon, the corks or the bell. Press again to wake them.
- **Toast** the head that's on a neck, or leaving it, with its button or Z X C V B. It sings alone
  wherever it goes, even on a hushed place, until you toast it again or toast another.
- **Hushes and toasts** show at once, and land on the next beat, where they stop any held note.
  Silent guests keep their place, and your own keys always sound. The end of a lesson wakes its
  place and ends a toast to any other head. The last bell disables them, and they end as the heads
  land at home.
- **Set the pace** with its buttons, or go one slower or faster with minus and equals, until the
  last guest has gone. Slow is three quarters of each course's tempo, and Brisk is five quarters. A
  choice shows at once, and the latest takes effect on the next bar line. One that's within a tenth
  of a second of it may wait a bar. It changes only how fast the bars go by, and doesn't strike up
  the band or end a pause. The device remembers it for each new evening, and at first it's Steady.
- **Play the glasses** to join in without teaching anyone.
- **Save this evening** at any time. Under **Saved evenings** you can replay one, download it, or
  add a friend's. The browser asks before you leave with playing that isn't saved.
- **Come back** after a crash or a closed tab, and your table is there, paused, with no more than
  five seconds lost. It's a fresh one if you had cleared yours, or saved it after its end. The device
  keeps only one: with several tabs, it's the evening with the latest move.

**Hear last night's dinner** shows all of it in two and a half minutes.

The letters name positions on a QWERTY keyboard. On another layout, press the key that's in the same
place, whatever is printed on it. On a touch screen you can use several fingers at once.

## How busy a table can be

The busiest table has five guests in sixteenths, in the cheese at Brisk. With the glasses played
four times a second, that's 75 notes a second. Its sound took about 45% of one core on the four-core
computer where it was measured, so **the limit is a device about half as fast as that.** Sweeping
all nine glasses four times a second took 85%.

Past the limit the sound breaks up, but it doesn't go on getting worse. Each note still begins when
it should. Once the device is a fifth of a second behind with a note that should have ended, the
rest of that note is skipped. Pause clears any lag, and hushes or a slower pace lighten the load.

## The rules that it keeps

### Proved

These are proved about the code in site/src/rules, for any sequence of moves. It counts time in
*steps*, which are sixteenth notes, and ends at the *score*, the list of sounds for each step. A
head's *keepsakes* are the notes that it has kept from other guests, and its *verse* is its tune
followed by an answer that works them in.

- **Every remembered note is one you played.** Each note that a head holds or sings came from a
  press of that key while its first singer was listening, and still names that singer. A listening
  head takes down every key, in order, until the phrase is full.
- **Heads keep their tunes, and bodies their rhythms.** Only keys that are played to that head or
  that body change them, or taking those keys back. No trade, course or other guest's lesson does.
  The keys go to the guest that you pick, and never pass by themselves to a head that has a tune.
- **However a lesson ends, a note that's still down is learned as if you had let go then,** and the
  rest of the phrase is left as it was. Silence ends a lesson only once its last note has ended. In
  evenings of the first three editions, such a note is a bar long. That each key reaches the lesson
  with the right time is only tested.
- **Taking a lesson back restores exactly what it replaced.** It's the latest lesson that replaced a
  tune or a rhythm, finished or not, wherever the head is by then. The body begins again within a
  bar, at its old point in the bar. A head or body that had nothing keeps what it learned, and no
  other tune, rhythm, keepsake, trade or course changes. Any lesson ends, along with a note that's
  still down, and the keys go to the glasses. It works once, with no redo, and not after the last
  bell.
- **A head keeps one note from each guest whose neck it borrows,** as soon as that guest has a tune.
  It never loses or exchanges that keepsake, and gets none from a neck that it hasn't been on.
- **The body says when, and the head says what.** Once a guest has come in, they sing on every hit
  of their body's rhythm and at no other time, unless they're being taught, have gone, or have a
  head with no notes. Each hit takes the next note of that head's verse, which opens with its whole
  tune and has all its keepsakes. The score has each of those notes in its first singer's voice,
  unless it's silenced, and no other voices.
- **Hushing and toasting only silence notes.** Every tune, rhythm, keepsake and landing is as it
  would have been without them, and so is every note that a guest sings, aloud or not. While a head
  is toasted, it's the only one heard. Otherwise every place is heard that isn't hushed. The band is
  left out only while it's hushed, and the spoon, the corks and your keys never are.
- **A hush or a toast lands on the next beat.** Each press changes only its own hush or the toast,
  and pressing it straight away again cancels it. A head with no notes can't be toasted, and after
  the last bell no press counts. Nothing else changes them before the heads are home, but the end of
  a lesson, which at once wakes its place and ends a toast to any other head. A held note is told to
  stop if it's silenced before its steps have run out, and not otherwise.
- **Pace changes no note.** For the same moves at the same points in the bar, every tune, rhythm,
  keepsake, landing and hush is the same at any pace. So is the whole score, for the guests, the
  band and your keys, so no note is dropped, doubled or moved.
- **A pace takes effect on the next bar line,** in any course, and the latest choice wins. No other
  move changes it. Only the pace that an evening begins at is in force at once.
- **The step that's being heard keeps its speed** while the next is worked out, whichever pace or
  course arrives with that one. The first three editions have this only for a pace. That keys and
  held notes are timed by those speeds is only tested.
- **Swaps land on the beat.** The seating and the course change at no other time. A trade lands
  within a beat and a half. The bell sends every head one place along, or home after dessert, to
  land on a bar line. Heads in the air land where and when they were sent, whatever is done
  meanwhile, and none is ever lost or doubled. A trade or a ring that's made while heads are already
  in the air waits its turn, which is only tested.
- **After dessert every head is home,** and nobody can be taught, hushed or toasted. Each head sings
  its whole verse before anyone leaves, except in an evening saved by the page's first edition. One
  guest at most is on the road at a time, their notes are softer with each step, and they begin none
  once they've gone. The last has gone ten bars after the first stood up.
- **A held note fades with its guest.** Once the heads are home, a held note is as loud at each step
  as a new one would be, and silent once its guest has gone. Evenings saved by the first two
  editions don't have this fade.
- **A saved evening replays exactly.** Its file reads back as the same evening. A replay begins at
  the beginning and skips nothing, and at each point the whole table is as it was in the original.
  That covers hushes, toasts, paces, lessons that were taken back, and evenings that were carried on
  after a crash or in a later edition. Bringing a table back after a crash is only tested.

The proofs don't cover the keyboard, the clock, the speakers, the drawing or the browser's storage.
So how long a step or a note really lasts is only tested. The page works out each step 90 ms before
it's heard, so a hush, a toast or a pace that comes later than that waits for the following beat or
bar line.

The proofs also take the length of a beat, the order of the courses and each note's pitch as the
code gives them, and say nothing about a call that panics. Indexes and sums that aren't proved safe
are checked at run time, as are a file's edition, keys and times when it's read.

### Only tested

- **Timing a phrase.** How a lesson rounds a key's time to a step is proved. That it's given the
  right time, when it ends, and on which step a guest comes in after a lesson or a landing are
  tested. So is the ribbon, which runs out as the phrase ends.
- **A change of course.** Page tests time a key just before dessert, and a note that's held into the
  fish. test/hush.py hears that note end by its step.
- **Taps.** Four fingers go down, slide off and lift in a drawn order, and each tap has to act just
  once. Other tests try the tickets and their dialogs with a key held, and scrolling. The touch is
  Chromium's emulation, and no real phone has been tried.
- **The keys** sound and stop at once. A held key is let go when the window loses the focus, when
  the table is paused, and when the evening ends.
- **A replay** tells the speakers to begin and end the same sounds, to within a millisecond, or
  1.4 at Slow. That's compared for a whole evening, for generated playing, for one that changes its
  pace, and for one that interrupts another.
- **Evenings of each edition sound as they always have.** Fingerprints pin the step, pitch, length,
  loudness, voice and body of every note, and the keys' sounds, in last night's dinner and twenty
  unruly ones. They leave out timbre, so the voices can be retuned. Page tests replay the third
  edition's stretched note and its timing at a new course, and carry on one of its tables.
- **A note is drawn in its first singer's color,** and keeps its pitch. Page tests also read back
  the banners and place cards, and try dragging, and saving on a device that's full.
- **The browser asks before you leave** just when some playing would be lost.
- **The button and Backspace** take a lesson back, and do nothing in a replay. The button is in
  sight and covers nothing, on a laptop and three sizes of phone.
- **Hushing and toasting** are compared with a plain model for generated playing, which also checks
  that the band's notes don't change. Page tests try each button and key, a replay, a table that was
  kept before there were hushes, and the napkins, glasses, mouths and cards. test/hush.py hears a
  held note and the band's chord stop on the beat, and leave only the echo.
- **The pace.** Page tests time the spoon, the band and the guests through a change, and try each
  course, the keys, a pause, a phrase that spans a change, the ribbon, two tabs and a full device.
  test/pace.py hears a held note end on its step and fade at the new pace, and kills Chromium to see
  that the device remembers.
- **A head's ring and hint** stay hidden after a drag and a key, and show after Tab or an arrow key.
- **On a phone** the Hush, Toast and Pace buttons are at least 32 px each way, and cover nothing. At
  35 sizes held sideways, from 640 by 360, everything is in sight and the keys are at least 44 px
  wide. At 568 by 320 only the menu is below the screen. test/sideways.py checks that no text is
  under 11 px at 844 by 390.
- **The table comes back** as it was, with its keys let go, its hushes and toast, its pace, its
  heads in the air, and any waiting trade or ring. Most of that is tried with generated playing, two
  tabs at once, a full device and damaged files.
  test/long_evening.py kills Chromium after 20,000 moves. It checks that the page then writes out
  only the new ones, and does less than twice the work that it did at first.
- **The keyboard can make every trade,** and a pause or a replay doesn't change how trades and rings
  come out.
- **The real sound.** test/sound.py renders the page's audio in Chromium and measures the samples.
  One note from each voice is in tune and prompt. A sung note falls on its step and lasts as long as
  it should, even if timers are late or the audio device loses time. A voice fades evenly down the
  road, a pause is silent, and last night's dinner never clips. test/held_note.py hears a whole note
  fade, and go with its guest. Nothing checks that the voices are pleasant, and nobody has yet
  listened to them.
- **A busy table.** test/slow_device.py checks that no note is lost on a device that keeps up, that
  a slower one is never given more work, and that a pause leaves none. Only slow/busy_table.py
  checks that the sound keeps up in real time, and the gate doesn't run it.
- **The first sound.** test/first_sound.py checks that a key, a click or a touch turns the sound on
  in Chromium, and that nothing piles up until then.

## Choices where the brief is silent

- The keys are pentatonic, and a course's harmony moves under the tunes without transposing them.
- A phrase holds 16 notes or four bars, and is rounded to sixteenth notes. Further keys sound, but
  aren't remembered. It ends after two to six beats of silence, where it began in the bar, or when
  you pick someone. A new phrase replaces the old, and leaves the keepsakes.
- So a rest of two beats can end a phrase. Waiting longer would delay every singing back.
- A phrase's start goes to the nearest eighth note, so one that begins on an odd sixteenth comes
  back a sixteenth off against the band.
- A phrase goes round in whole bars, up to the one in which its last note begins. That note is cut
  where its round ends, however long you held it.
- A phrase stays open through a pause, and through a closed browser, so your next keys add to it.
- A key that's still down when its lesson ends goes on sounding until you let go.
- A lesson that's begun while heads are in the air goes to the head that's leaving the neck.
- Two presses on one Toast button before the beat cancel out, even if the first took the toast from
  another head, which then keeps it. With a beat between them, they leave nobody toasted.
- The end of a lesson doesn't wait for a beat to wake its place. That's the place where it was
  given, so a head that has since landed on another hushed place is silent there.
- A note that's held through a landing stops if either its old place or its new one is hushed.
  Hushing the band also damps the strings and the jug that are still ringing.
- A napkin covers the mouth at a hushed place, and drops to a bib while that head is toasted, being
  taught or in the air. What's waiting for its beat is dashed, and its button wears an hourglass.
  A pace that's waiting for its bar line is only dashed.
- Like any move but a choice of pace, a hush or a toast strikes up the band, or carries on from a
  pause.
- A replay goes at the paces that it was played at, so older evenings and last night's dinner are
  Steady. The Pace control shows them, and is disabled then and once the last guest has gone.
- A key is timed by the beat that's being heard, even just before a new course or a new pace.
- A table that was kept by an earlier edition comes back with all that it had learned. From your
  next move it goes by today's rules, and it replays each part as it was played.
- A table that comes back has its own pace, even if another tab has chosen a different one since.
- A note that's held into a faster bar is shortened to end on its step, so that it can't outlast a
  hush or its guest. One that's held into a slower bar keeps its length. Both fade at the new pace.
  That goes for a new course as well as a new pace.
- In evenings of the first three editions, a new course doesn't shorten a held note, and a key in
  the 90 ms before it is timed by its tempo, so that they replay as they did.
- A keepsake keeps its first singer's voice as well as their color, and is worn as an earring. A
  head sings its tune plainly, and then again with its keepsakes standing in for some notes.
- A lender who has no tune yet owes the first note that they learn, so a guest who's never taught
  gives no keepsake. An untaught body keeps plain time.
- If a head with a tune lands on the picked neck between lessons, the keys go over to the glasses,
  so that you don't wipe it by accident.
- After dessert the guests stay for six bars, or until the longest verse has been sung. This
  homecoming has no cap. It's eight or nine bars for most four-bar phrases, and the slowest verse
  takes 65. An evening of the page's first edition keeps its six bars, so that it replays exactly.
- Held notes fade in last night's dinner too, since it shows today's rules. A key that you hold
  yourself doesn't fade, and nor does a chord of the band's.
- A key that's still down when the last guest has gone, or when a replay ends, is let go for you.
- A replay has every key, pick, trade, ring, hush, toast and pace. It leaves out pauses, stalls of
  the browser, and the path along which you dragged a head. Your own evening waits meanwhile.
- When a table comes back, a head that you had dropped is on the usual path between its two necks.
  If its trade was still waiting, it hovers over the neck that it's bound for.
- Clearing a table isn't a move, so it leaves an evening that another tab has played more recently.
- The kept evening replaces anything that's played in the moment before it has been read. If it
  can't be read, the next evening takes its place.
- A full device goes on holding what it last kept, and the page tries again without saying so.
- A pause cuts off the notes that are sounding, and those due within a fifth of a second.
- A button acts as its finger lifts. A finger that has slid off presses nothing, even if it comes
  back.
- A phone that's held sideways has its own layout from 560 px wide. A narrower one has the upright
  layout, and has to be scrolled.
- There's no "tap to begin". A browser allows no sound until the first touch has ended, so only that
  touch's last key is heard.

## The code

| In site/src | |
|-|-|
| rules/ | The dinner as plain values, with no clock. Start with dinner.stet and memory.stet. |
| session.stet | Runs a dinner, or a replay, against the clock. |
| keeper.stet | Keeps the evening on the device, and brings it back. |
| audio/ | The voices and the band, behind a port that tests can listen to. |
| poster/ | The drawings, and their motion. |
| controls/ | The keys, the place cards, the bell, hushing, the pace, taps, dragging and saving. |

The page uses Stet's look, dialog, toasts, icons and uploads. It leaves out extra/sortable, which
reorders a list's rows, since heads trade places inside a drawing. It leaves out widgets/shortcuts,
which doesn't hear a key come up, and extra/data_table, since the saved evenings are a short list
with no columns. The evening in progress is one file and not a storage.slot, which would write out
every move again each time. The Pace control is three plain buttons that match the Hush buttons, in
place of the look's `segmented` group.
