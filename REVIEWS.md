# Reviews

## 2027-01-09, of c3ebe09

I read the rules, the state and the screens, and played the built page in Chromium by mouse, keyboard and touch, in windows from 320 to 1920 px wide. I tried:
- **Links:** a whole game passed to a friend, 24 odd, cut or huge links, Back and Forward, a link over a game in play, and a clipboard that refuses.
- **Saves:** two tabs finishing 23 games together, forgetting, storage that's full, blocked or cut short, a tab that runs the page from before links, and a killed browser.
- **Play:** double presses, dragging, and the verdicts of 18,000 made-up games.

A link always gave the sender's towers, and no finished game was kept twice, or lost while there was room. I found two bugs, both small.

### Bugs

**1. The closing screen says that its link was copied, when the clipboard has another game's.**
- Input: finish the game from `/#towers=7x17`, and then the one from `/#towers=8x18`. Press "Challenge a friend" on the closing screen. Open the notebook, choose Game 1, press "Challenge a friend" there, and close the notebook.
- Right answer: game 2's closing screen no longer says that the copied link gives its towers, since the page itself has replaced that link. README.md says that "copied" mustn't linger over another game.
- What it did: it still said "The link was copied. It gives a friend these ten towers.", over towers that begin with Harbor Blade. The clipboard had `#towers=7x17`, and a friend who opened that got The Needle.

**2. A double click on a dialog's button changes the cable behind it.**
- Input: in a window of 1280 × 800, start `/#towers=7x17`, press "I’ve got it" and pay out 3.0 m. Press "Start over", and double-click "Keep playing".
- Right answer: the cable is still 3.0 m, since the player chose to keep things as they were, and never took the weight.
- What it did: the cable became 7.2 m, ready to be locked, with any gap that I tried from 0 to 300 ms. A double tap does it too: 13.4 m at 320 × 568, and 7.1 m at 844 × 390.
- A double click on an invitation's "Yes, give it up", at 1280 × 800, likewise skips the first tower's watch and pays out 7.6 m.

### For the owner to decide

1. **A link lets a tower be tuned by trial, and lets the notebook give its answer.** This is README.md's open question, but it also cuts across two of your rules.
   - Start `/#towers=7x17` and lock 1.9 m, which is "1.7 m too short". Start over, open the link again, and lock 3.6 m for 100 points.
   - Finish that game and start its link again, as a second pupil at the same computer would. On tower 1, the notebook's Game 1 shows the best cable of all ten towers. The notebook's ticket said that it "tells me nothing about a tower that I haven't left".
2. **"You caught on" has no upper limit on its figure.** On `/#towers=2091x54`, the cables 3.4, 1.1, 2.7, 1.6, 1.4, 2.9, 7.1, 3.8, 7.6 and 11.4 m get "You caught on at tower 6", above "you gave it 8.5×" and "it needs 4.0×". That follows your rule. Of made-up players who caught on and then kept from 0.8 to 1.25 of the best, one in seven showed over 4.7×, where others are told that they overshot.
3. **The winch's stops can hide the right curve.** On `/#towers=7x17`, four times each best cable, as far as the winch goes, gets "You think in straight lines" and 1.6×.
4. **Past games that can't be read vanish without a word.** With their saved text cut short, the notebook says "No past games yet". The text is set aside, but the player isn't told.
5. **A tab that's still open from before links takes the button from every past game.** Once that tab had finished a game, an earlier game that had a seed had lost it too.
6. **With storage full from the start, a reload loses a friend's game and its link,** which has left the address. The page does say that it couldn't save. At 390 px, that notice covers "I’ve got it" until it's dismissed.

You've already settled the limits in README.md. They still hold as it says: a browser that was killed just after a result reopened that tower, and 1.5 m for a 2.5 s tower got 100 points and "0.1 m too short".
