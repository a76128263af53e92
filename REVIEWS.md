# Reviews

## 2027-01-08, at 2b638da

Three bugs, all in the controls. I found none in the beads, the battery, the verdicts, what's saved
or the gliding.

### Bugs, worst first

1. **In an upright window, pressing a replay's Close twice changes your drawing.**
   - Input: at 390 by 844, drop a steady 20 on Canteen. After its verdict, draw a steady 5, press
     Replay, and then double-click or double-tap Close.
   - Right: the replay closes, and the drawing is still a steady 5, for 1,800. Nobody drew, and
     README.md says that a replay leaves your drawing alone.
   - Seen: bar 33 becomes 6, and the cost 1,810. Nothing says so, and Undropped doesn't offer the
     steady 5. At 820 by 1180, bar 13 becomes 15. It also happens at 390 by 800, 768 by 1024 and 960
     by 1080, by mouse and by finger. It didn't at 1280 by 720 or 844 by 375.
2. **The rod leaves the bath while an arrow key is still held.**
   - Input: Tab to the bath and hold Left. Press Up as well, and let go of Up alone. Or hold Left,
     and press S for the sound.
   - Right: the rod stays in the oil until Left is let go. README.md and the page say to hold an
     arrow key, and the rod's test says "for as long as one is held down".
   - Seen: the rod goes as soon as the other key comes up, and stays out while Left is held. The
     test's keyboard sent no more repeats of Left, and a real one usually doesn't either.
3. **On a phone, pressing Replay twice skips the replay.**
   - Input: at 390 by 800, drop a steady 20 on Canteen, scroll down to its row, and double-tap or
     double-click Replay. A double click does the same at 360 by 568.
   - Right: it plays from the start at full speed, as it does at 1280 by 720. README.md says that
     Replay on any row starts afresh.
   - Seen: it's at once paused at its last moment, 132, and says "Shattered".

### For the owner to decide

- **Gold blinks by whole columns at quarter speed.** README.md says that gold goes by where the
  beads are drawn. With a steady 7 on Canteen, 35 beads that are gold at both moments 156 and 157
  lose it in between. After moment 177, 28 are gold that are gold at neither end. Some bead blinks
  in 19 of that replay's 1,080 in-between pictures, and in 35 of a steady 8's on Imperial. It keeps
  the brief's rule on contacts, but may look like a snap that the try never had.
- **One bad saved charge costs every cup its stars.** README.md says that saved text that can't be
  read gives none. With `{"least_spent":{"celadon":1440,"willow":"x"}}`, Celadon shows no stars, and
  the next catch replaces all the records. The old text is kept under `records.unread`. Only editing
  the storage by hand leads there.

### What I tried

- In Chromium, with a software GPU: double presses of Replay, Close and Undropped, two keys at once,
  letting go of the rod outside the bath, the shortcuts from a cup's tab and after Close, and
  sorting the table by each column.
- 61 tries, and then a replay of the oldest row that was left, with the GPU lost during its pause.
- A catch with the storage full. The page says that it couldn't save, and the next save keeps both.
- Off the page, about 340 drawings over the six cups, reading the verdicts' words.
- Every in-between picture of six replays at quarter speed. No bead or platform went beyond its two
  places.
- 18 tries with the rod thrown about, and then held through the next mixing. Each next try was
  unstirred and repeated its trace exactly. A falling platform overlapped the rod by at most 0.23 of
  a bead, which is the gap that README.md names, and hurts nobody.

I didn't hear the sound, or see a real GPU's frame rate.
