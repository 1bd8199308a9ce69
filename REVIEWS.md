# Reviews

## 2027-01-08, at 2915d15

I read the rules, the session, the keeper, the controls and the audio, and played the built page in
Chromium and in page tests. I measured its sound, but didn't listen, and used no real phone.

These held: a whole evening of 711 random keys, drags, hushes, paces, pauses and take-backs, whose
replay ended at the same table; killing the browser; a kept evening of 24 hours; a key let go behind
a dialog; deleting two evenings and undoing both; files that were repeated, cut short, empty or
dated 9999; and every course at 844 by 390 and 390 by 800.

### Bugs

**1. Picking the next guest before the last key is up teaches a note that's far too long.**
- Input: on a fresh table, hold D for 326 ms. At 300 ms, with D still down, press 2.
- Right: Osgood sings an eighth note, since the body learns the rhythm that was played. He does
  (277 ms) if 2 is pressed just after D comes up.
- Seen: he sings D for the whole bar (2,560 ms), in every bar. With D S A S in eighths, the last S
  is ten steps long and not two, on his card and in the sound. "Play the glasses" does the same.

**2. A small phone that's held sideways shows no keys and no buttons.**
- Input: open the page at 667 by 375, the size of an iPhone SE or 8. It's the same at 640 by 360
  and 568 by 320.
- Right: the guests, their buttons, the keys and the bell are in sight together. The hush ticket
  asked that of a phone held sideways, though the size that it named was 844 by 390.
- Seen: the picture fills the screen. The heads begin about 200 px down, the keys are at 547 to
  666 px and the bell is at 723 to 788 px, so no scrolling shows the heads with the whole keyboard.

**3. A note that's held into a faster course runs past its step, and outlasts a hush.**
- Input: in the soup at Steady, teach Pim J, held for a bar from the fourth beat. Ring, so that the
  fish arrives while he holds it. In the fish's third beat, hush all five places.
- Right: it stops on the fourth beat. README.md says that a hush stops any held note, and that one
  held into a faster bar "is shortened to end on its step, so that it can't outlast a hush".
- Seen: it stays at full strength for about 200 ms after that beat, or 250 ms at Slow. Without the
  ring it stops on the beat. With no hush, such a note overlaps its body's next one, by 215 ms when
  it begins on the last eighth of the bar.

### For the owner to decide

I saw each of these. They look deliberate, but could hurt a player.

- **A phrase's last note is cut off where its round ends.** Play H J K J in quarter notes and hold
  the last J for a bar, and it comes back as a quarter note. README.md doesn't say so.
- **A phrase that begins on an odd sixteenth comes back a sixteenth off,** against the band and
  the others. README.md says that phrases are rounded to sixteenths, but their start goes to eighths.
- **A full device stops keeping the evening, and doesn't say so.** I taught Pim after it filled,
  waited 30 seconds and closed the tab. The table came back without his tune.
- **A second tab can cost the kept evening.** Pressing 1 in an empty tab replaces it. So does opening
  the page again and choosing New evening there, while the first tab is paused with its tunes in
  sight. If the first tab is then lost, so are they.
- **On a short upright phone, Pace, Pause and Save are below the screen,** at 390 by 664 and 360 by
  640. On an upright tablet, at 768 by 1024, the Hush, Toast and Pace buttons are only 19 px high.

These three work as earlier tickets asked.

- Backspace during Pim's first lesson keeps his slip, and instead undoes an earlier lesson of
  Osgood's, with no redo.
- A rest of two beats can split a phrase, and its second half then goes to the next guest.
- The homecoming has no cap. With a long tune on a sparse body, nobody left for over three minutes.
