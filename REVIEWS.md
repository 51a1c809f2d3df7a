# Reviews

## 2027-01-09, of c3ebe09

I read the rules, the state and the screens, and played the built page in Chromium by mouse, keyboard and touch, in windows from 320 to 1920 px wide. I tried:
- **Links:** a whole game passed to a friend, 24 odd, cut or huge links, Back and Forward, a link over a game in play, and a clipboard that refuses.
- **Saves:** two tabs finishing 23 games together, forgetting, storage that's full, blocked or cut short, a tab that runs the page from before links, and a killed browser.
- **Play:** double presses, dragging, and the verdicts of 18,000 made-up games.

A link always gave the sender's towers, and no finished game was kept twice, or lost while there was room. I found two bugs, both small.

### Bugs

**1. The closing screen says that its link was copied, when the clipboard has another game's.**
- Input: finish the game from `/#towers=7x17`, and then the one from `/#towers=8x18`. Press "Challenge a friend" on the closing screen. Open the notebook, choose Game 1, press "Challenge a friend" there, and close the notebook.
- Right answer: game 2's closing screen no longer says that the copied link gives its towers, since the page itself has replaced that link. README.md says that "copied" mustn't linger over another game.
- What it did: it still said "The link was copied. It gives a friend these ten towers.", over towers that begin with Harbor Blade. The clipboard had `#towers=7x17`, and a friend who opened that got The Needle.

**2. A double click on a dialog's button changes the cable behind it.**
- Input: in a window of 1280 × 800, start `/#towers=7x17`, press "I’ve got it" and pay out 3.0 m. Press "Start over", and double-click "Keep playing".
- Right answer: the cable is still 3.0 m, since the player chose to keep things as they were, and never took the weight.
- What it did: the cable became 7.2 m, ready to be locked, with any gap that I tried from 0 to 300 ms. A double tap does it too: 13.4 m at 320 × 568, and 7.1 m at 844 × 390.
- A double click on an invitation's "Yes, give it up", at 1280 × 800, likewise skips the first tower's watch and pays out 7.6 m.

### For the owner to decide

1. **A link lets a tower be tuned by trial, and lets the notebook give its answer.** This is README.md's open question, but it also cuts across two of your rules.
   - Start `/#towers=7x17` and lock 1.9 m, which is "1.7 m too short". Start over, open the link again, and lock 3.6 m for 100 points.
   - Finish that game and start its link again, as a second pupil at the same computer would. On tower 1, the notebook's Game 1 shows the best cable of all ten towers. The notebook's ticket said that it "tells me nothing about a tower that I haven't left".
2. **"You caught on" has no upper limit on its figure.** On `/#towers=2091x54`, the cables 3.4, 1.1, 2.7, 1.6, 1.4, 2.9, 7.1, 3.8, 7.6 and 11.4 m get "You caught on at tower 6", above "you gave it 8.5×" and "it needs 4.0×". That follows your rule. Of made-up players who caught on and then kept from 0.8 to 1.25 of the best, one in seven showed over 4.7×, where others are told that they overshot.
3. **The winch's stops can hide the right curve.** On `/#towers=7x17`, four times each best cable, as far as the winch goes, gets "You think in straight lines" and 1.6×.
4. **Past games that can't be read vanish without a word.** With their saved text cut short, the notebook says "No past games yet". The text is set aside, but the player isn't told.
5. **A tab that's still open from before links takes the button from every past game.** Once that tab had finished a game, an earlier game that had a seed had lost it too.
6. **With storage full from the start, a reload loses a friend's game and its link,** which has left the address. The page does say that it couldn't save. At 390 px, that notice covers "I’ve got it" until it's dismissed.

You've already settled the limits in README.md. They still hold as it says: a browser that was killed just after a result reopened that tower, and 1.5 m for a 2.5 s tower got 100 points and "0.1 m too short".

## 2027-01-09, a second look, of 4d808c6

The code is the same as above, so I looked where that review didn't, and didn't try its findings again. In Chromium, with touch emulated, I tried:
- **Time:** the watch and the storm against a real clock, a processor slowed 20 times, a hidden tab, and a page that Back restores after another tab has played on.
- **Figures:** the cuts and points of 200 towers against a model of my own, which all agreed to within one. I also sorted the table by each column, and opened a notebook of 20 games, which took 0.15 s.
- **Screens:** late taps and reloads in short windows, high-contrast colors, and a window of 320 × 200, as at 400% zoom.
- **Chance:** 2,600 random presses, keys, reloads and resizes, some in mid-drag.

No game was lost, no locked cable changed, and no weight swung before its lock. I found two more bugs, both small, and both in short windows only.

### Bugs

**1. A late or double tap on "I’ve got it" changes the cable.**
- Input: on a touch screen of 640 × 360, start `/#towers=7x17`, press "I’ve got it" and pay out 3.0 m. Press "Watch again", and scroll down to "I’ve got it". Tap its middle 0.2 s after the watch runs out, or tap it twice, 0.15 s apart.
- Right answer: the cable is still 3.0 m, as it is at 390 × 664. The player only meant to end the watch, and README.md's 0.7 s pause is there to make a late press harmless.
- What it did: the tap landed on the slider, and the cable became 7.4 m, ready to be locked. After a first watch, a late tap likewise pays out 7.4 m and enables "Lock the cable".
- It's the same at 568 × 320 and 360 × 512. At 320 × 568 and 375 × 553, a late tap low on the button does it.

**2. After a reload, the watch or the storm plays out of view.**
- Input: at 640 × 360, start `/#towers=7x17`, press "I’ve got it", pay out 3.0 m, scroll down to "Lock the cable" and reload. Or lock it, skip to the result and reload.
- Right answer: the tower is in view. README.md says that in a short window the watch and the storm "each open on what they're about, even if that leaves their button out of view".
- What it did: the watch ran with the tower's top 87 px above the window, and only its foot showing. The storm ran with 244 of the scene's 300 px above the window, and at 568 × 320 with all of them. At 320 × 568, the towers' tops were cut off in the storm. Scrolling up brings them back.

### For the owner to decide

1. **A double Enter can lock a cable.** Pay out 3.0 m, press "Watch again", and press Enter twice, 0.12 s apart. The first ends the watch, and the second locks the cable for good. On "Skip to the result", a double Enter goes past the result to the next tower. A double click takes only one step.
2. **The best pendulum drifts out of step on its result screen.** On tower 8 of `/#towers=6x16`, lock the best cable, 1.6 m. The page says "In perfect step", and gives 2.5 s for both tower and cable. The weight is a quarter of a swing off after about 40 s, and swings against the tower after 85 s. That follows from cables coming in steps of 10 cm.
3. **One dot on the chart can hide another.** With the ten best cables on `/#towers=6x16`, dot 8 covers the number of dot 6, at 1280 px wide as well as at 390.
4. **High-contrast colors spoil the chart's key.** "A real pendulum" and "Your cables" get the same plain stroke, while their lines stay green and yellow. The header's ten small towers vanish, and in the light theme the axes' labels are faint.
5. **"Start over" on the closing screen warns of a loss that doesn't happen.** It says "You’ll lose the towers that you’ve played", but the game stays in the notebook.
