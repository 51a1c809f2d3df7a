# Match the Tower's Sway

Watch a skyscraper sway, and choose by eye the length of pendulum that would swing in time with it.

For each of ten invented towers, you watch it rock and then pay out cable: drag the weight, or use the slider or its arrow keys. Once you lock the cable, the storm plays with and without your pendulum, while coffee sloshes on the top floor. You get up to 100 points, for the sway that you cut as a share of what the best cable cuts. At the end, a chart shows whether you've felt how slowly timing grows with length. The game is saved in your browser as you go, and a notebook has your earlier towers and games. A link sends a friend the same ten towers.

It's written in Stet, whose pages are experimental, and it has only been tried in Chromium. These commands need Node 22.15 or later, and the tests need Chromium.

    stet run --watch    # serves the page, and prints its address
    stet test           # runs the tests, and with --scripts the script in test/ too
    stet prove          # proves the claims
    stet release        # writes the site to site/dist

## Challenging a friend

"Challenge a friend" is on the closing screen, and on a past game that's open in the notebook. It copies a link and says so, until that tab copies another game's. If the browser won't copy, it shows the link, already selected. A game that was saved by a page from before there were links has no such button.

The link is the page's address and about 20 characters more, such as `#towers=123456789x93`. It stands for the ten towers and their gusts, and for nothing of how they were played.
- Whoever opens it is told that a friend sent these towers. Nothing changes until they start, and from there it's an ordinary game. The link then leaves the address, so a reload goes on with that game.
- If another game is in play, the page says so, and offers to go back to it. Starting on the friend's towers asks before it gives that game up.
- If the game in play has the link's own towers, the page only offers to go on with it.
- Otherwise, if this browser has ever locked a cable on those towers, the page says that they've already been played here, and won't start them. It offers the way back to the game in play, or else ten new towers. That goes for the sender too, and it outlasts a reload, "Start over", forgetting past games and dropping out of the notebook.
- If a link was cut short, or has a wrong digit, a notice above the usual screen says that it doesn't work. That stays until it's dismissed or a new game starts. Anything else after a `#` is ignored.

## The notebook

Every screen has a Notebook button. The notebook closes by its button or Escape, and a watch or a storm waits while it's open. If the weight was being dragged, opening it lets go of the weight where it is.

**This game** lists and plots the towers that you've left behind, with no curve, trend, formula or verdict. The tower in play stays out until you leave it, even once it's locked. A finished game is no longer in play, so it's only under Past games.

**Past games** has the latest 20 games, newest first, with each one's number, points and verdict. The highest total in the list is marked, the earliest on a tie. Choose one to see its chart, verdict and table.
- A game goes in when you press "See your chart", and one that's given up sooner isn't kept. A finished game that was saved before there was a notebook goes in when the page opens.
- A past game doesn't show its answers while the same towers are in play, as they can be if an earlier page started them again.
- They're numbered from 1, and the numbers go on when the oldest drops out. They outlast a reload and "Start over", and all tabs share them.
- "Forget past games" asks first, and numbering then begins again at 1. It forgets the games that you were asked about, so one that another tab finishes while the question is open stays, as game 1.
- If the browser has no room for a finished game, the page says so, leaves it off the list and plays on. It tries again at a reload and whenever the notebook is opened, and for the last time when you leave that game's closing screen. Forgetting past games forgets that one too. If the browser refused to save the game itself as well, it only tries when you leave. A reload then goes back to before its end, and it's kept when it's finished again.

## Catching on

A cable is close if it's from three quarters to four thirds of the best cable, both included. You caught on at the earliest of towers 3 to 7 for which all of these hold:
- Its cable is close, and at most one later cable isn't.
- More than half of the cables before it aren't close.
- The "you gave it" figure, from its cable and the later ones alone, shows at least 3.0×.

The verdict then names that tower, and the figure and the chart's trend come from those cables alone. If one of the later cables isn't close, the verdict's sentence names its tower as the exception. The earlier dots are hollow squares. Points don't depend on it.

## Double and late presses

- When a press changes the screen, or opens or closes a dialog, its second half does nothing for a third of a second. That's a click or tap within 40 pixels of the first, or Enter or Space after Enter or Space with no other key between.
- For 0.7 s after a watch runs out, a press where "I’ve got it" was does nothing. When a watch or a storm runs out, the buttons at the foot of the panel take no presses for that long either.
- Other quick presses all count, such as those on "Shorter", "Longer" and the arrow keys.

## Limits

- **One try is per browser.** A second player at one computer needs a private window or another profile. Clearing the site's data forgets which towers have been played.
- **Played towers are remembered while there's room.** There's no limit on how many, and 1,000 games take about 32,000 characters. If the browser has no room for one, play goes on, and nothing is said. The tab tries again at each move, and refuses that link meanwhile. After a reload, it's only refused if it was saved, or its game is in the notebook or is still the saved game.
- **Of an earlier page's games, it only knows those that it finds,** in the notebook or in play. A tab that still runs an earlier page refuses no link.
- **A lock may not outlast a browser that's killed.** Killing it just after a result reopens that tower, with its answer already seen. It can lose the last minute of the notebook and of the played towers too.
- **Play goes on if the browser refuses to save a lock.** The page says so, and a reload reopens that tower until the lock has been saved, which it is with the next move that can be. If another tab saves a different move first, the saved game wins. This tab then joins it, by its next move at the latest, and loses the moves that it couldn't save.
- **"Best" means the cable that swings in time.** In some storms a cable beside it cuts a little more of the sway, by under 0.4 of a percentage point, and the page still calls that one too short or too long.
- **The answers are only kept off the page.** Each tower's period is in the saved game, where the browser's developer tools can read it. A link's towers can be worked out from its number too.

## The rules that it keeps

"Proved" means for every input, and "only tested" means for the cases that were tried. Two gaps apply to all of these rules:
- **What's on the screen is only tested,** since no proof says what a page draws. Proofs about the whole page rest on Stet's experimental model of pages.
- **Saving and loading are only tested,** and so are reloads, second tabs and full storage. The limits above say when a browser can lose a save.

**The best cable is worked out for each tower, and always fits inside its shaft.**
- Proved: it's the schoolbook length, g·T²/4π², to the nearest 10 cm, and a slower tower always gets a longer one. The winch can go both shorter and longer. The best cable and every locked cable leave a meter above the floor for the weight.
- Only tested: that it calms the storm as well as any cable, or very nearly. In every storm that the game can draw:
  - the best cable cuts 66.5% to 73% of the sway, and spills no coffee;
  - no other cable cuts 0.4 of a percentage point more. The worst case known is 0.388, for 1.5 m in place of 1.6 m in a tower that takes 2.5 s;
  - no weight swings into a wall.
- The tests cover every storm by adding up what each gust does alone, for all 50 periods. It's proved that storms differ only in their gusts' strengths. That the gusts' effects add up is only tested.

**Both replays get the identical list of gusts.**
- Proved: at every moment of a storm, both replays record the same push, from the tower's one list of gusts.
- Only tested: the shape of a gust, and that the towers move as that push says they should, one bare and one on the locked cable. The tests compare them with the equations solved on paper, and with a separate model.

**The pendulum never swings before the answer is locked, so it can't be tuned by trial.**
- Proved: the weight's angle is zero unless it's given a locked answer, and a game only gives out answers that it has locked.
- Checked by the compiler: only a locked answer can run a storm, and a cable can only be locked in the saved game. The formulas for the best cable and for a cable's timing are only used after a lock, to show, score or judge answers.
- Only tested: that no screen gives the answer away by other means. Two games that differ only in their unanswered towers' periods and gusts have to show the same page, apart from the lean of a tower that's being watched. A tower's number of floors is a loose hint, on purpose.

**Within the limits above, a browser gets one try at each tower, and the notebook never shows the answers to the game in play.**
- Proved: no move starts towers that are on the list of tried ones that it's given, and any others start whenever no game is in play. A game with a lock is on the list once the list has been shown it. No other game gets on, and nothing takes one off.
- Only tested: that the page shows the list every game, saves it and gives it to each move, and that the notebook holds back a past game whose towers are in play.
- Towers are known by their ten periods, in order. A list that can't be read is set aside under `tower-sway-tried.unread`, and begins again from the notebook and the saved game.

**A game in play is never lost without asking, and a locked cable is never changed.**
- Proved: until a game is over or given up, no move changes its towers, or changes or takes back a locked cable. A new game only starts if none is in play.
- Proved: the page only gives a game up after the player has said yes. A move that locks a cable or gives up says which game it's for, and does nothing if the saved game is another.
- Proved: a tab's unsaved moves stand if the saved game is one that they passed through, and otherwise give way to it. That the page asks this before each move, and then saves again, is only tested.
- Checked by the compiler: only two functions write to storage. One saves a move, and the other, which saves past games and played towers, is proved to leave the game in play alone.
- Only tested: that a move is for the game that the player saw, and that a reload or an out-of-date tab doesn't reopen an answer. So is that a game takes all its room at the start, so that its locks are still saved if storage fills up later.

**If the browser has room, each finished game is in the notebook exactly once, as it was played, until it drops out as the oldest or the player agrees to forget it.**
- Proved, of the list of past games: a game that it's shown in play, and then finished, is added unchanged. Showing it that game again, or an unfinished one, adds nothing. Adding a game drops only the oldest, and only if there were 20. Games are numbered in order.
- Proved: "Forget past games" only acts after the player has said yes. It removes just the games that it's given, and showing the list the saved game again doesn't bring one back.
- Only tested: that the page shows the list the saved game, on opening and around each move, and changes the list in no other way. So is that the list tells one finished game from another, and that forgetting is given the games that the player was asked about.
- Only tested: that past games leave room for a game's locks. Twenty of them take about 72,000 characters.
- If two tabs make different changes to the past games within a few milliseconds, one can be lost. Past games that can't be read are set aside under `tower-sway-history.unread`, and the list starts afresh without saying so.

**Using the notebook never changes the game in play, and "This game" tells nothing about a tower that hasn't been left.**
- Checked by the compiler: nothing in the notebook makes a move.
- Proved: a game's list of the towers left behind has just those towers, with their cables.
- Only tested: that the notebook shows nothing else of the game in play, that a watch and a storm wait for it, and that a cable stays paid out.

**Everyone who plays from one link gets the sender's towers and storms, and a link carries nothing of how the sender played.**
- Proved: a new game records its seed, the number that its towers are drawn from, and no move changes that. Its link depends on the seed alone.
- Proved: a link is at most 200 characters beyond the page's address, and reads back as that game's very towers and gusts. If that part is cut short, and any of it is left, it reads as broken.
- Proved: a friend's game has the towers of the link that the page read. Like any new game, it can't replace a game in play without a yes.
- Only tested: reading the link from the address bar, copying it, that each button has the right game, and that one wrong digit breaks a link. So is that the same cables earn the same points in another browser, and only Chromium has been tried.
- A link only lasts as long as towers are drawn in the same way. A test fails if one known seed's towers change.

**Starting over brings new towers.**
- Proved: unless a game is started from a link, its towers come from a seed that's drawn at random from at least a billion.
- Only tested: that different seeds give different towers. There are only 50 periods, so a new game will usually have a couple that the last game had.

**A player who catches on is told at which tower.**
- Proved: "close" has the bounds above. The search finds the earliest of towers 3 to 7 that passes the code's test, and finds none if every cable was close or the last two weren't.
- Proved: if a verdict has such a tower, every cable from there on is close, apart from its one exception, which isn't.
- Only tested: that the code's test is the rule above, and that the verdict has the tower that the search found. The tests use a separate model, which shares the code for the figure.

**Points, speeds and controls.**
- Proved: of a list of totals, the earliest highest is the one picked. The speed that's stated for a storm is two to five times the true one.
- Only tested: the points and their totals, the coffee, the chart and its verdict, and these:
  - A storm plays at its stated speed, and a tower is watched at its true speed.
  - One press takes one step, and a double or late press doesn't change or lock a cable, as described above.
  - In a short window, the watch, the storm, the result and the chart each open on what they're about, even if that leaves their button out of view. That holds after a reload or Back too.
  - Only the finger that took the weight moves it. Moving the weight during a watch ends the watch, once it's let go.

## What's simplified

- The tower has one way of swaying, and the pendulum's swings are treated as small. The weight is 4% of the moving mass, and the tower with no pendulum has that mass bolted down.
- The bending and the sloshing are greatly exaggerated. The gusts come almost in step with the tower, which is the worst case for it.
- A tower is watched at its true speed, but its storm is shown two to five times faster, as the page says.
- The verdict comes from a median fit, so that one wild guess doesn't decide it. It leaves out a cable at either stop of the winch if the other answers point beyond that stop, unless most of the ten are at a stop. So someone with the right curve, but four times too much cable, is still told that they have the wrong curve.

## The code

It's all in site/src.

| Part | Files |
|-|-|
| Rules, with no vars or views | `timing`, `wind`, `tower`, `game`, `moves`, `motion`, `replay`, `pose`, `intuition`, `history`, `tried`, `trail`, `link` |
| State | `session`, `address`, `stopwatch`, `grace`, `presses` |
| Screens | `app`, `welcome`, `invitation`, `tuning`, `storm`, `result`, `report`, `notebook`, with `past_games`, `challenge`, `broken_link`, `heading`, `progress`, `aside`, `logbook` and `in_view` |
| Drawings | `scenery`, `architecture`, `building`, `shaft`, `mug`, `sway_trace`, `chart` |

Most tests are beside the file that they test. one_try.tests looks for a second try at a tower, and one_step.tests presses buttons twice on every screen. refused_saves.tests mixes two tabs with full storage. secrets.tests looks for what the page gives away in its words and in a list of attributes, and test/attributes.sh fails if the markup sets one that isn't on that list. model.tests has the separate model, and every_storm.tests has the search of all the gusts' strengths.

The page uses Stet's look, icons, dialog, toasts, tooltips and data table. It leaves out widgets/shortcuts, since its only keys are those of its own buttons and slider, and widgets/tabs, since the notebook's two parts fit on one page. What it says about a link isn't a toast: on a phone that would cover the next button, and "copied" mustn't linger over another game or a later refusal. It leaves out extra/code_view, since a link that couldn't be copied only needs a field, and not a second copy button. Stet has no part for charts here, so those are plain SVG.

Stet puts back the old scroll position after a reload or Back, and has no setting to stop that. So `in_view` sends the window a wheel event, which does stop it. That's the page's only use of the browser's Navigation port.
