# Reviews

## 2027-01-08, at 2b638da

Three bugs, all in the controls. I found none in the beads, the battery, the verdicts, what's saved
or the gliding.

### Bugs, worst first

1. **In an upright window, pressing a replay's Close twice changes your drawing.**
   - Input: at 390 by 844, drop a steady 20 on Canteen. After its verdict, draw a steady 5, press
     Replay, and then double-click or double-tap Close.
   - Right: the replay closes, and the drawing is still a steady 5, for 1,800. Nobody drew, and
     README.md says that a replay leaves your drawing alone.
   - Seen: bar 33 becomes 6, and the cost 1,810. Nothing says so, and Undropped doesn't offer the
     steady 5. At 820 by 1180, bar 13 becomes 15. It also happens at 390 by 800, 768 by 1024 and 960
     by 1080, by mouse and by finger. It didn't at 1280 by 720 or 844 by 375.
2. **The rod leaves the bath while an arrow key is still held.**
   - Input: Tab to the bath and hold Left. Press Up as well, and let go of Up alone. Or hold Left,
     and press S for the sound.
   - Right: the rod stays in the oil until Left is let go. README.md and the page say to hold an
     arrow key, and the rod's test says "for as long as one is held down".
   - Seen: the rod goes as soon as the other key comes up, and stays out while Left is held. The
     test's keyboard sent no more repeats of Left, and a real one usually doesn't either.
3. **On a phone, pressing Replay twice skips the replay.**
   - Input: at 390 by 800, drop a steady 20 on Canteen, scroll down to its row, and double-tap or
     double-click Replay. A double click does the same at 360 by 568.
   - Right: it plays from the start at full speed, as it does at 1280 by 720. README.md says that
     Replay on any row starts afresh.
   - Seen: it's at once paused at its last moment, 132, and says "Shattered".

### For the owner to decide

- **Gold blinks by whole columns at quarter speed.** README.md says that gold goes by where the
  beads are drawn. With a steady 7 on Canteen, 35 beads that are gold at both moments 156 and 157
  lose it in between. After moment 177, 28 are gold that are gold at neither end. Some bead blinks
  in 19 of that replay's 1,080 in-between pictures, and in 35 of a steady 8's on Imperial. It keeps
  the brief's rule on contacts, but may look like a snap that the try never had.
- **One bad saved charge costs every cup its stars.** README.md says that saved text that can't be
  read gives none. With `{"least_spent":{"celadon":1440,"willow":"x"}}`, Celadon shows no stars, and
  the next catch replaces all the records. The old text is kept under `records.unread`. Only editing
  the storage by hand leads there.

### What I tried

- In Chromium, with a software GPU: double presses of Replay, Close and Undropped, two keys at once,
  letting go of the rod outside the bath, the shortcuts from a cup's tab and after Close, and
  sorting the table by each column.
- 61 tries, and then a replay of the oldest row that was left, with the GPU lost during its pause.
- A catch with the storage full. The page says that it couldn't save, and the next save keeps both.
- Off the page, about 340 drawings over the six cups, reading the verdicts' words.
- Every in-between picture of six replays at quarter speed. No bead or platform went beyond its two
  places.
- 18 tries with the rod thrown about, and then held through the next mixing. Each next try was
  unstirred and repeated its trace exactly. A falling platform overlapped the rod by at most 0.23 of
  a bead, which is the gap that README.md names, and hurts nobody.

I didn't hear the sound, or see a real GPU's frame rate.

## 2027-01-08, a second look, at 8b1c678

Two more bugs, both in the layout. I didn't go back over the three above, and the code hasn't
changed since they were found.

### Bugs, worst first

1. **Taking over from the tour can move the chart under your stroke, so you draw the wrong
   strengths.**
   - Input: open the page at 1280 by 720, and wait six seconds for the tour's first "Caught". While
     that shows, scroll the panel to its end. Press on the first bar at strength 5, and drag level
     to the right.
   - Right: a steady 5. The page says "Draw to take over", and the pointer never went up or down.
   - Seen: the chart jumps about 80 pixels down at the press. The first bar is 5, those after it are
     20, and the cost says "Runs flat at 3.5 s". It's the same at 1366 by 650, 1536 by 730 and 1024
     by 700. At 1440 by 790 they're 13 or 14. It didn't happen at 1920 by 950.
   - Also seen, at 1280 by 720 with scrollbars that take up room: without any scrolling, that stroke
     draws a 5 and then 6s. With the panel scrolled, pressing "Drop the cup" twice in one place
     changes bar 8 of the try from 8 to 6.
2. **In a small window that's wider than it's tall, the scene all but vanishes.**
   - Input: open the page at 412 by 380, 393 by 360 or 360 by 330, which are about a phone's half of
     a split screen.
   - Right: the bath and the cup can be seen, as they can at 360 by 568, since they're the point of
     the page. README.md names no least size, though the tests leave out windows this small.
   - Seen: the scene is 44, 25 and 0 pixels wide, and no scrolling brings it out. At 412 by 380, the
     key to the colors covers the bath and a corner of the drawing, the battery lies over the title,
     and "Draw to take over" runs off the window. The scene comes back in a larger window.

### For the owner to decide

- **Undropped can offer a drawing that has been dropped.** Drop a steady 7, raise one bar, put it
  back, and press W. Undropped appears, and brings back the steady 7, which has a row. Nothing is
  lost.
- **With scrollbars that take up room, the table of tries scrolls sideways.** With four rows at 1280
  by 720, it gains a third scrollbar and shows under two rows. At 1024 by 650, each row's button for
  bringing back its drawing is out of sight until you scroll to it.

### What I tried

Most of this was on the built site, in Chromium and in real time.

- Twelve tries over the six cups, each redrawn at random as it played. At every moment of each
  replay, the battery and the magnet matched a sum made from the row's bars. Each row's drawing,
  dropped again, repeated its trace exactly.
- Sixty six-second catches. The page then held 130 MB of JavaScript memory, and was about as quick
  as after one. After 64 short tries, scrolling and Tab each reached all 60 rows.
- The sound, by reading its volume and its notes. It hums with the magnet, rings once for a
  shattered cup, and is silent in a replay and when it's switched off.
- A tab hidden for ten minutes in mid-try, 10, 50 and 144 frames a second, windows from 300 by 1 to
  3840 by 2160, printing, Caps Lock, drawing with the whole page selected, and 450 random steps.
- Off the page, about 1,200 drawings, looking for advice that the try contradicts, such as "Spend
  less before the oil" when nothing was spent there. I found none.

I didn't hear the sound, or use a real GPU, a real phone or any browser but Chromium.
