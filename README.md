# Who Has My Tune

A dinner table instrument. Five circus performers sit down to their farewell dinner. Their heads
remember your notes, their bodies remember your rhythms, and every course trades them around. The
page draws its own poster and synthesizes all its own sound.

It's written in Stet, whose pages are experimental, and it has been tried only in Chromium.

    stet run --watch    # serves it at http://127.0.0.1:8080
    stet prove --thorough && stet test --thorough --scripts

## How to play

- **Teach.** Pick a guest by clicking them, or with 1 to 5. Play a phrase on the keys, with A to L,
  the mouse or your fingers. When you stop, they sing it back, and the next untaught guest listens.
- **Trade.** Drag a head to another neck, or give it the focus and press the left or right arrow.
- **Ring** the bell for the next course, which has its own tempo and harmony, and moves every head
  one place along. After dessert it sends them home, and then down the road.
- **Play the glasses** to join in without teaching anyone.
- **Save this evening** at any time. Under **Saved evenings** you can replay one, download it, or
  add a friend's. A reload loses an evening that isn't saved.

**Hear last night's dinner** shows all of it in two and a half minutes.

## The rules that it keeps

These are proved about the code in site/src/rules, for any sequence of moves. A proof says nothing
about a call that panics.

- **Every remembered note is one you played.** Each note that a head holds or sings came from a
  press of that key while its first singer was listening, and still names that singer.
- **A head keeps one note from each guest whose neck it borrows,** as soon as that guest has a tune.
  It never loses or exchanges that keepsake, and gets none from a neck that it hasn't been on.
- **Swaps land on the beat.** The seating and the course change at no other time. While no heads are
  in the air and dinner isn't over, the bell is always answered, and a trade is set to land within a
  beat and a half. No head is ever lost or doubled.
- **After dessert every head is home.** One guest at most is on the road at a time, their notes get
  softer with each step, and they sing nothing once they've gone.
- **A saved evening replays exactly.** Its file reads back as the same evening, and at each point of
  a replay the whole table is as it was at that point of the original.

These are only tested.

- Keys sound at once. The keys and the clock feed the rules the right moves at the right times, and
  a replay sends the speakers the same sounds, to within a millisecond.
- A body takes down the rhythm that you played, and a head sings its tune and keepsakes to it.
- A note is drawn in its first singer's color, and keeps its pitch. Page tests also read back the
  banners and place cards, and try dragging and saving.
- test/sound.py renders one note from each real voice, and finds it in tune, prompt and unclipped.
  Nothing checks that the voices are pleasant, and nobody has yet listened to them.

## Choices where the brief is silent

- The keys are pentatonic, and a course's harmony moves under the tunes without transposing them.
- A phrase holds 16 notes or four bars, and is rounded to sixteenth notes. Further keys sound, but
  aren't remembered. It ends after two to six beats of silence, where it began in the bar, or when
  you pick someone. A new phrase replaces the old, and leaves the keepsakes.
- A keepsake keeps its first singer's voice as well as their color, and is worn as an earring. A
  head sings its tune plainly, and then again with its keepsakes standing in for some notes.
- A lender who has no tune yet owes the first note that they learn. An untaught body keeps plain
  time.
- If a head with a tune lands on the picked neck between lessons, the keys go over to the glasses,
  so that you don't wipe it by accident.
- A replay has every key, pick, trade and ring. It leaves out pauses, and the path along which you
  dragged a head. Your own evening waits meanwhile.

## The code

| In site/src | |
|-|-|
| rules/ | The dinner as plain values, with no clock. Start with dinner.stet and memory.stet. |
| session.stet | Runs a dinner, or a replay, against the clock. |
| audio/ | The voices and the band, behind a port that tests can listen to. |
| poster/ | The drawings, and their motion. |
| controls/ | The keys, the place cards, the bell, dragging and saving. |

The page uses Stet's look, dialog, toasts, icons and uploads. It leaves out extra/sortable, which
reorders a list's rows, since heads trade places inside a drawing. It leaves out widgets/shortcuts,
which doesn't hear a key come up, and extra/data_table, since the saved evenings are a short list
with no columns.
