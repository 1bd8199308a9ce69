# Who Has My Tune

This is a musical instrument in a web page. Five circus performers sit down to their farewell
dinner. Their heads remember your notes, their bodies remember your rhythms, and every course trades
them around. The page draws its own poster and synthesizes all its own sound.

It's written in Stet, whose pages are experimental.

## A first evening

Run this, and open http://127.0.0.1:8080 with the sound on.

    stet run --watch

1. Play **D S A S** at a walking pace, and stop. Each key sounds at once in Osgood's low voice, and
   the first strikes up the band. After a short rest he sings your phrase back, over and over.
2. Now Pim is listening. Play **H J K J** twice as fast, and he joins in with his high whistle.
3. Drag Osgood's head onto Pim's neck. Osgood's slow shoulders heave out Pim's tune, and Pim's body
   hurries through Osgood's. Every second time round, each tune ends on a note of the other's.
4. Ring the bell five times, and let the heads land after each. Every course has a new tempo and
   harmony. The last ring sends the heads home, where each sings its own tune with the note that it
   kept. Then the guests walk off one at a time, and the glasses ring a last chord.
5. Choose **Save this evening**, **Saved evenings** and **Replay** to hear it all again.

Or choose **Hear last night's dinner** at a fresh table, which takes two and a half minutes.

## The rules

A rule under *Proved* holds for any sequence of moves, in the code in site/src/rules. That code
counts time in *steps*, which are sixteenth notes, and ends at the *score*, the list of sounds for
each step. Take no other rule as proved.

The proofs don't cover the keyboard, the clock, the speakers, the drawing or the browser's storage.
They take the length of a beat, the order of the courses and each note's pitch as the code gives
them, and say nothing about a call that panics. Indexes and sums that aren't proved safe are checked
at run time, as are a file's edition, keys and times when it's read.

### Teaching

Pick a guest by clicking them, or with 1 to 5, and play with A to L, the mouse or your fingers. That
begins a *lesson*. **Play the glasses** joins in without teaching anyone.

Proved:
- Every note that a head holds or sings came from a press of that key while its first singer was
  listening, and still names that singer. A listening head takes down every key, in order and
  rounded to a step, until the phrase has 16 notes or four bars.
- A tune or a rhythm is changed only by keys that are played to that head or that body, or by taking
  them back. A new phrase replaces the old.
- The keys go to the guest that you pick, and never pass by themselves to a head that has a tune.
- However a lesson ends, a note that's still down is learned as if you had let go then, and the rest
  of the phrase is left as it was. Silence ends a lesson only once its last note has ended.

Only tested:
- A key sounds and stops at once, even if its phrase is full or its lesson has ended. It's let go
  for you when the window loses the focus, at a pause, and as an evening or a replay ends.
- A key is timed by the beat that's being heard, even just before a new course or pace.
- A lesson ends when you pick someone, or after two to six beats of silence, as a ribbon over the
  keys runs out. It stays open through a pause or a closed browser, so your next keys add to it.
- The guest comes in where the phrase began in the bar, to the nearest eighth note, and the next
  untaught guest listens.
- A lesson that's begun while heads are in the air goes to the head that's leaving the neck. If a
  head with a tune lands on the picked neck between lessons, the keys go over to the glasses.

### Taking a lesson back

Choose **Take it back**, or press Backspace. Neither does anything in a replay, which is only tested.

Proved:
- It restores exactly what was replaced by the latest lesson that replaced a tune or a rhythm,
  finished or not, wherever the head is by then. The body begins again within a bar, at its old
  point in the bar. A head or body that had nothing keeps what it learned.
- Any lesson ends, the keys go to the glasses, and no other tune, rhythm, trade or course changes.
- It works once, with no redo, and not after the last bell.

### Singing and keepsakes

A head's *keepsakes* are the notes that it has kept from other guests. Its *verse* is its tune, and
then its tune again with the keepsakes standing in for some notes.

Proved:
- A head keeps one note from each guest whose neck it borrows, as soon as that guest has a tune. It
  never loses or exchanges that keepsake, and gets none from a neck that it hasn't been on.
- Once a guest has come in, they sing on every hit of their body's rhythm and at no other time,
  unless they're being taught, have gone, or have a head with no notes. An untaught body keeps plain
  time. A rhythm goes round in whole bars, up to the one in which its last note begins.
- Each hit takes the next note of the head's verse, which opens with its whole tune and has all its
  keepsakes. The score has that note in its first singer's voice, unless it's silenced, and has no
  other voices.

Only tested:
- A note is drawn in its first singer's color, and a keepsake is worn as an earring.
- A lender who has no tune yet owes the first note that they learn.
- The keys are pentatonic, and a course's harmony moves under the tunes without transposing them.

### Trades and courses

Drag a head to another neck, or give it the focus and press the left or right arrow. To take it
further, lift it with the up arrow and drop it with the down arrow. The bell brings the next course.

Proved:
- The seating and the course change only on a beat. A trade lands within a beat and a half. The bell
  sends every head one place along, or home after dessert, to land on a bar line.
- Heads in the air land where and when they were sent, and none is ever lost or doubled.

Only tested:
- A trade or a ring waits its turn while heads are in the air, even through a pause or a replay.
- After a trade a body starts from the top, and in a new course it keeps its place in the bar.
- The keyboard can make every trade. A head's ring and hint show only after Tab or an arrow key.

### Hushes and toasts

**Hush** a place with its button or Q W E R T, and the band with Y. **Toast** the head that's on a
neck, or leaving it, with its button or Z X C V B. Press again to undo either.

Proved:
- While a head is toasted, it's the only one heard, wherever it goes. Otherwise every place is heard
  that isn't hushed, whichever head is there. The band is left out only while it's hushed, and the
  spoon, the corks and your keys never are.
- They only silence notes. Every tune, rhythm, keepsake and landing is as it would have been without
  them, and so is every note that a guest sings, aloud or not.
- A press lands on the next beat, and changes only its own hush or the toast. Two presses on one
  button before the beat cancel out, so a head that lost its toast to the first gets it back. A head
  with no notes can't be toasted.
- Nothing else changes them before the heads are home, but the end of a lesson. That at once wakes
  the place where it was given, and ends a toast to any other head.
- A held note is told to stop just if it's silenced before its steps have run out. If its head has
  landed elsewhere since it began, and nobody is toasted, a hush at either place silences it.

Only tested:
- Toasting the toasted head again on a later beat leaves nobody toasted.
- A stopped note leaves only its echo. Hushing the band damps its strings and its jug too, but not
  the bell.
- A press shows at once, and is dashed and wears an hourglass until its beat. A napkin covers the
  mouth at a hushed place, and drops to a bib while that head is toasted, being taught or in the air.

### Pace and pauses

Choose Slow, Steady or Brisk, or go one slower or faster with minus and equals. Slow is three
quarters of each course's tempo, and Brisk is five quarters.

Proved:
- Pace changes no note. For the same moves at the same points in the bar, every tune, rhythm,
  keepsake, landing and hush is the same at any pace, and so is the whole score.
- The latest choice takes effect on the next bar line, and no other move changes the pace. Only the
  pace that an evening begins at is in force at once.
- The step that's being heard keeps its speed, whichever pace or course arrives with the next.

Only tested:
- Steps and notes really last as long as those speeds say. A note that's held into a faster pace or
  course is shortened to end on its step, and one that's held into a slower one keeps its length.
  Both fade at the new speed.
- Each step is worked out 90 ms before it's heard, so a hush, a toast or a pace that comes later
  than that waits for the following beat or bar line.
- A choice shows at once, and is dashed until its bar line. You can choose until the last guest has
  gone. The device remembers your choice for each new evening, and at first it's Steady.
- A pause cuts off the notes that are sounding, and those due within a fifth of a second. Any move
  but a choice of pace carries on from a pause, or strikes up the band.

### Going home

Proved:
- After the last bell nobody can be taught, hushed, woken or toasted. Every head lands at home, where
  all hushes and toasts end.
- The guests stay for at least six bars, and until each head has sung its whole verse.
- One guest at most is on the road at a time, and the last has gone ten bars after the first stood
  up. Their notes are softer with each step, and they begin none once they've gone. A held note is
  as loud at each step as a new one would be, and silent once its guest has gone.

A key that you hold yourself doesn't fade, and nor does a chord of the band's. After the end, the
keys ring the glasses.

### Saving and coming back

**Save this evening** works at any time. Under **Saved evenings** you can replay one, download it,
or add a friend's.

Proved:
- A saved file reads back as the same evening. Its replay begins at the beginning and skips nothing,
  and at each point the whole table is as it was in the original. That includes evenings that were
  carried on after a crash or in a later edition.

Only tested:
- A replay begins and ends the same sounds to within a millisecond, or 1.4 at Slow. It leaves out
  pauses, stalls of the browser, and the path along which you dragged a head. It goes at its own
  paces, which the disabled Pace control shows, and your own evening waits meanwhile.
- The same file is added only once. The browser asks before you leave just when some playing isn't
  saved.
- After a crash or a closed tab, your table comes back paused, with no more than five seconds lost.
  Its keys are let go, and it has its own pace, its hushes and toast, its heads in the air and any
  waiting trade or ring. A head that you had dropped is on the usual path between its two necks, or
  hovers over the next if its trade was waiting.
- The table is a fresh one if you had cleared yours or saved it after its end. So it is if yours
  can't be read, and the next evening then takes its place. One that does come back replaces
  anything that's played in the moment before it has been read.
- The device keeps only the evening with the latest move in any tab. Clearing a table isn't a move,
  so it leaves an evening that another tab has played more recently.
- Keeping a long evening writes out only its new moves.

### Older evenings

An evening replays by the *edition* of the rules that it was played under. Today's is the fourth,
which last night's dinner follows too. That dinner is Steady, as are evenings from before there was
a choice of pace. These are the exceptions to the rules above.

- In the first, the guests begin to leave after six bars, even if a verse is unfinished.
- In the first two, a held note doesn't fade.
- In the first three, a note that's still down as its lesson ends is learned as a bar long. A new
  course doesn't shorten a held note, and a key in the 90 ms before it is timed by its tempo.

It's proved that a kept table takes up later rules with all that it had learned. That it does so
with your next move is only tested, and so is that each edition sounds as it always has. Those tests
leave out timbre, so the voices can be retuned.

### Sound, touch and screens

These are only tested:
- Each voice is in tune and prompt, and last night's dinner never clips. Notes fall on their steps
  even if timers are late or the audio device loses time.
- Any key, click or touch turns the sound on. A browser allows none until the first touch has ended,
  so only that touch's last key is heard.
- A device that keeps up loses no note. A slower one still begins each note, but skips the rest of
  one that should have ended once it's a fifth of a second behind with it. So it never gets more
  work for being behind, and Pause clears its lag.
- Several fingers work at once. A button acts once, as its finger lifts, and not for a finger that
  has slid off, even if it comes back.
- On a phone the Hush, Toast and Pace buttons are at least 32 px each way, and cover nothing. Take
  it back is in sight and covers nothing, on a phone or a laptop.
- A phone that's held sideways has its own layout from 560 px wide. From 640 by 360 everything is in
  sight, and at 568 by 320 all but the menu. The keys are at least 44 px wide, and at 844 by 390 no
  text is under 11 px.

## Limits that you may meet

- The page has been tried only in Chromium, with emulated touch. Nobody has yet listened to it.
- The busiest table has five guests in sixteenths, in the cheese at Brisk. With four glasses a
  second, its sound took about 45% of one core on the four-core computer where it was measured, and
  85% when all nine were swept that often. So it breaks up on a device about half as fast, where
  hushes or a slower pace help.
- The letters name positions on a QWERTY keyboard, so they're wrong for a French or German one.
  Minus and equals go by what's printed on the key, or else by its position.
- A rest of two beats can split a phrase, whose second half then goes to the next guest. A phrase
  that begins on an odd sixteenth comes back a sixteenth off, and its last note is cut where its
  round ends, however long you held it.
- Backspace in a guest's first lesson keeps that slip, and may undo an earlier lesson instead.
- The homecoming has no cap. It's eight or nine bars for most four-bar phrases, and 65 at worst.
- A full device holds what it last kept, and the page tries again without saying so. A move or New
  evening in a second tab can also cost the evening that was kept for the first.
- A short upright phone, or a sideways one under 560 px, has to be scrolled for Pace, Pause and
  Save. On an upright tablet the Hush, Toast and Pace buttons are only 19 px high.
- In Saved evenings on a phone, Delete can drop to a line of its own, and the Undo notice can cover
  the first evening's buttons. On a laptop a scroll bar can come and go with the courses.

## The code

The first line checks it. The second checks that the busiest table's sound keeps up in real time,
which needs an idle machine, so run it by hand after changing the audio.

    stet prove --thorough && stet test --thorough --scripts
    stet build && SITE=site/tmp/site slow/busy_table.py

| Where | What |
|-|-|
| site/src/rules/ | The dinner as plain values, with no clock. Start with dinner.stet and memory.stet. |
| site/src/session.stet | Runs a dinner, or a replay, against the clock. |
| site/src/keeper.stet | Keeps the evening on the device, and brings it back. |
| site/src/audio/ | The voices and the band, behind a port that tests can listen to. |
| site/src/poster/ | The drawings, and their motion. |
| site/src/controls/ | The keys, the place cards, the bell, hushing, the pace, taps, dragging and saving. |
| site/layouts.css | Every layout, and the sizes at which it applies. |
| test/ | Scripts that play the built page in Chromium. NAME.js has the scenes for NAME.py, and harness/ has what they share. |

The page uses Stet's look, dialog, toasts, icons and uploads. It leaves out extra/sortable, which
reorders a list's rows, since heads trade places inside a drawing. It leaves out widgets/shortcuts,
which doesn't hear a key come up, and extra/data_table, since the saved evenings are a short list
with no columns. The evening in progress is one file and not a storage.slot, which would write out
every move again each time. The Pace control is three plain buttons that match the Hush buttons, in
place of the look's `segmented` group.
