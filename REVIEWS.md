# Reviews

## 2027-01-08, at 2915d15

I read the rules, the session, the keeper, the controls and the audio, and played the built page in
Chromium and in page tests. I measured its sound, but didn't listen, and used no real phone.

These held: a whole evening of 711 random keys, drags, hushes, paces, pauses and take-backs, whose
replay ended at the same table; killing the browser; a kept evening of 24 hours; a key let go behind
a dialog; deleting two evenings and undoing both; files that were repeated, cut short, empty or
dated 9999; and every course at 844 by 390 and 390 by 800.

### Bugs

**1. Picking the next guest before the last key is up teaches a note that's far too long.**
- Input: on a fresh table, hold D for 326 ms. At 300 ms, with D still down, press 2.
- Right: Osgood sings an eighth note, since the body learns the rhythm that was played. He does
  (277 ms) if 2 is pressed just after D comes up.
- Seen: he sings D for the whole bar (2,560 ms), in every bar. With D S A S in eighths, the last S
  is ten steps long and not two, on his card and in the sound. "Play the glasses" does the same.

**2. A small phone that's held sideways shows no keys and no buttons.**
- Input: open the page at 667 by 375, the size of an iPhone SE or 8. It's the same at 640 by 360
  and 568 by 320.
- Right: the guests, their buttons, the keys and the bell are in sight together. The hush ticket
  asked that of a phone held sideways, though the size that it named was 844 by 390.
- Seen: the picture fills the screen. The heads begin about 200 px down, the keys are at 547 to
  666 px and the bell is at 723 to 788 px, so no scrolling shows the heads with the whole keyboard.

**3. A note that's held into a faster course runs past its step, and outlasts a hush.**
- Input: in the soup at Steady, teach Pim J, held for a bar from the fourth beat. Ring, so that the
  fish arrives while he holds it. In the fish's third beat, hush all five places.
- Right: it stops on the fourth beat. README.md says that a hush stops any held note, and that one
  held into a faster bar "is shortened to end on its step, so that it can't outlast a hush".
- Seen: it stays at full strength for about 200 ms after that beat, or 250 ms at Slow. Without the
  ring it stops on the beat. With no hush, such a note overlaps its body's next one, by 215 ms when
  it begins on the last eighth of the bar.

### For the owner to decide

I saw each of these. They look deliberate, but could hurt a player.

- **A phrase's last note is cut off where its round ends.** Play H J K J in quarter notes and hold
  the last J for a bar, and it comes back as a quarter note. README.md doesn't say so.
- **A phrase that begins on an odd sixteenth comes back a sixteenth off,** against the band and
  the others. README.md says that phrases are rounded to sixteenths, but their start goes to eighths.
- **A full device stops keeping the evening, and doesn't say so.** I taught Pim after it filled,
  waited 30 seconds and closed the tab. The table came back without his tune.
- **A second tab can cost the kept evening.** Pressing 1 in an empty tab replaces it. So does opening
  the page again and choosing New evening there, while the first tab is paused with its tunes in
  sight. If the first tab is then lost, so are they.
- **On a short upright phone, Pace, Pause and Save are below the screen,** at 390 by 664 and 360 by
  640. On an upright tablet, at 768 by 1024, the Hush, Toast and Pace buttons are only 19 px high.

These three work as earlier tickets asked.

- Backspace during Pim's first lesson keeps his slip, and instead undoes an earlier lesson of
  Osgood's, with no redo.
- A rest of two beats can split a phrase, and its second half then goes to the next guest.
- The homecoming has no cap. With a long tune on a sparse body, nobody left for over three minutes.

## 2027-01-08, at ab301f0

This looked where the last review didn't: several fingers at once, the sound in real time on a busy
table, and other keyboard layouts. I drove the built page in Chromium, on a four-core Xeon, with
emulated touch. I didn't listen, used no real phone, and didn't try the three bugs above again.

These held: dragging a head with a key under another finger, at three sizes; the keys after the
focused button is disabled, and behind dialogs; saving on a full device, which warns, and again once
there's room; deleting eight evenings and undoing all eight; killing the browser in a lesson, and
then taking an earlier one back; a frozen tab; adding files of editions 1 to 3, one of 100,000
moves, and refusing edition 4; and last night's dinner, whose sound kept up from start to end.

### Bugs

**1. On a touch screen, the buttons do nothing while another finger is down.**
- Input: at 844 by 390, hold a key with one finger, and tap Hush with another.
- Right: the place is hushed. README.md invites playing with "your fingers", and says that a hush
  shows at once. The same tap works with no key down, and heads can be tapped or dragged with one.
- Seen: the tap is lost, with no sign. So is one on Toast, Hush the band, Slow, Pause, a place card
  or the bell. Two Hush buttons that are tapped together hush neither place. The bell and Hush do the
  same at 390 by 800 and 1024 by 768.
- It can spoil a tune. Tap D S A S, touch Pim's card 40 ms before the last finger lifts, and tap
  H J K J. Osgood has all eight notes, and Pim has none. With no overlap, they have four each.

**2. A busy table can overload the sound, which then goes on getting worse.**
- Input: at Brisk, teach all five guests 16 notes in sixteenths, and ring on to the cheese.
- Right: the table keeps time, since those phrases and that pace are allowed. If the device can't
  keep up for a moment, it should recover, and Pause should clear it.
- Seen: in three runs of eight, the audio clock fell further and further behind, and in a fourth it
  had begun to. In the worst, it made 0.5 seconds of sound a second as the cheese began, and 0.2
  after ten seconds. Once I had played the glasses for half a minute too, it made 0.05. It still
  hadn't caught up 18 seconds after Pause. The other four runs kept up, and in the three that I
  measured the sound took 85% to 100% of a core.
- It depends on the machine, so a slower one should meet it sooner. Last night's dinner takes about
  35% of a core here, and five guests in eighths take 60% in the cheese at Steady. At that table,
  sweeping the mouse across the glasses four times a second, for ten seconds, brought the sound down
  to 0.3. It caught up about ten seconds after I stopped. Twice a second was fine.

### For the owner to decide

- **The letters on the page are wrong for a French or German keyboard.** Keys go by their position,
  which the code means to do, but neither the page nor README.md says so. On AZERTY the page asks for
  "A to L", and A hushes Osgood. On QWERTZ, Y toasts Osgood and Z hushes the band, the reverse of
  their buttons. On a Swedish keyboard, plus goes slower.
- **A phrase stays open through a pause, and through a closed browser.** I played Vesper one note,
  paused, killed the browser and came back. My next two keys were added to that old note. The prompt
  says only "The table is paused."
- **Three small looks.** At 390 by 800, each saved evening's Delete button drops to a line of its
  own, between that evening and the next. The Undo notice covers the first evening's Download and
  Delete buttons at 844 by 390. On a laptop, with this machine's fonts, the page is 3 or 4 px too
  tall in the cheese and dessert, so a scroll bar comes and goes.
