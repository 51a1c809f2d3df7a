# Match the Tower's Sway

Some skyscrapers carry a heavy pendulum, which soaks up their sway if it swings in time with them. In this game you watch a tower sway, and choose that pendulum's length by eye. It's there to give you a feel for how slowly timing grows with length: a tower that takes twice as long needs four times the cable.

## Run it and play

The game is a web page with no server, written in Stet. You need Node 22.15 or later, and Chromium for the tests.

    stet run --watch    # serves the page at http://127.0.0.1:8080
    stet test           # runs the tests, and with --scripts the script in test/ too
    stet prove          # proves the claims
    stet release        # writes the site to site/dist

Try this in a new private window:

1. Open http://127.0.0.1:8080/#towers=7x17 and press "Start". A tower called The Needle rocks for 12 seconds, or until you press "I’ve got it".
2. Pay out 3.6 m of cable. You can drag the weight, or use the slider, its arrow keys, or the − and + buttons.
3. Press "Lock the cable". The storm plays with and without your pendulum, while coffee sloshes on the top floor.
4. The result is "In perfect step", with 100 points.

A game has ten invented towers. Each earns up to 100 points, for the sway that your cable cuts as a share of what the best cable cuts. At the end, a chart and a verdict show how well you've felt the pattern.

## The rules, and what is proved

"Proved" means for every input, and "only tested" means for the cases that were tried. **A rule that isn't called proved here, or checked by the compiler, is only tested.** That includes all that the screen shows, and all saving and loading, with reloads, second tabs and full storage. Proofs about the whole page rest on Stet's model of pages, which is experimental.

### The best cable always fits its shaft

The best cable is the one that swings in time with the tower.

- It's proved to be the schoolbook length, g·T²/4π², to the nearest 10 cm, and to be longer for a slower tower. It's also proved that the winch can go both shorter and longer, and that the best cable and every locked one leave a meter for the weight above the floor.
- How well it works is only tested. In every storm that the game can draw, it cuts 66.5% to 73% of the sway and spills no coffee, and no weight on any cable swings into a wall.
- A cable beside the best can cut a little more, and is still called too short or too long. The tests find that it gains under 0.4 of a percentage point. The most known is 0.388, for 1.5 m in place of 1.6 m in a tower that takes 2.5 s.
- Those tests cover every storm by adding up what each gust does alone, for all 50 periods that a tower can have. It's proved that storms differ only in their gusts' strengths, but only tested that the gusts' effects add up.

### Both replays get the same gusts

- It's proved that at every moment both replays record the same push, from the tower's one list of gusts.
- A gust's shape, and how the bare tower and the one with your pendulum move, are only tested. The tests compare them with equations solved on paper, and with a separate model.

### The pendulum never swings before the lock

- It's proved that the weight hangs straight unless it's given a locked answer, and that a game only gives out answers that it has locked.
- The compiler checks that only a locked answer can run a storm, and that a cable can only be locked in the saved game. It also checks that the best cable and a cable's timing are only worked out after a lock, to show, score or judge answers.
- It's only tested that no screen gives the answer away by other means. Two games whose unanswered towers differ in period and gusts have to look the same, apart from the lean of a tower that's being watched. A tower's number of floors is a loose hint, on purpose.

### A browser gets one try at each tower

Once a game has a locked cable, its towers go on the browser's list of tried ones, where they're known by their ten periods, in order. They stay there after a reload, "Start over", forgetting past games or dropping out of the notebook. A second player at one computer needs a private window or another profile, and clearing the site's data empties the list.

A link to tried towers won't start, even for its sender. The page says that they've already been played, and offers the way back to the game in play, or else ten new towers.

The list has no limit, and 1,000 games take about 32,000 characters. If there's no room for a game, play goes on and nothing is said. That tab still refuses its link, and tries to save the list at each move. After a reload, the link is only refused if the list was saved, or its game is in the notebook or is still the saved game.

- It's proved that no move starts towers on the list that it's given, and that any others start whenever no game is in play. Noting a game on the list is proved to add it just when it has a lock, to add no other, and to take none off.
- It's only tested that the page notes every game, saves the list and gives it to each move.

### A game is never lost without asking, and a lock never changes

The game is saved in your browser after every move, and all tabs share it. It takes all the room that it needs at its start, so its locks are still saved if storage fills up later.

If the browser refuses a save anyway, the page says so and play goes on. The next move that can be saved brings the earlier ones with it, and until then a reload reopens their towers. If another tab saves a different move first, that move wins. This tab joins it, by its next move at the latest, and loses the moves that it couldn't save.

- It's proved that until a game is over or given up, no move changes its towers or its locked cables, and no new game starts. Giving up is proved to need the player's yes.
- It's proved that a lock or a giving up does nothing unless the saved game is the one that it names. That it names the game that the player saw is only tested.
- It's proved that a tab's unsaved moves stand if they passed through the saved game, and give way to it otherwise. That the page applies this before each move, and then saves again, is only tested.
- The compiler checks that the page writes to storage in just two ways. One is a move. The other saves past games and tried towers, and is proved to leave the game in play alone.

### Starting over brings new towers

- It's proved that a game's towers come from a number, its seed, that's drawn at random from at least a billion, unless the game is started from a link.
- It's only tested that different seeds give different towers. A new game will usually share a couple of periods with the last one.

### The notebook keeps your towers and games

Every screen has a Notebook button, and "Close" or Escape closes it. A watch or a storm waits while it's open. The cable stays paid out, and a weight that was being dragged is let go where it is.

**This game** lists and plots the towers that you've left behind, with no curve, trend, formula or verdict. The tower in play stays out until you leave it, even once it's locked.

**Past games** has the latest 20, newest first, with each one's number, points and verdict. The highest total is marked, the earliest on a tie. Choose a game to see its chart, verdict and table.

- A game moves from This game to Past games when you press "See your chart". It's kept exactly once, as it was played, and one that's given up sooner isn't kept.
- Past games outlast a reload and "Start over", and all tabs share them. They're numbered from 1, and the numbers go on when the oldest drops out.
- "Forget past games" asks first, and numbering then begins again. A game that another tab finishes while the question is open stays, as game 1.
- Twenty games take about 72,000 characters, and never take the room that a game's locks need. If a finished game doesn't fit, the page says so, leaves it out and plays on. It tries again at a reload, whenever the notebook is opened, and for the last time when you leave the closing screen. Forgetting past games forgets that one too.
- If the game's own last move couldn't be saved either, the page only tries when you leave. A reload goes back to before the game's end, and it's kept when you finish it again.

These parts of the notebook are proved:

- The compiler checks that nothing in the notebook makes a move, and it's proved that a game's list of towers left behind has just those, with their cables. That the notebook shows no more of the game in play is only tested.
- Updating the past games from the saved game is proved to add a newly finished game unchanged, and never an unfinished one or the same one twice. It's proved to drop only the oldest, only if there were 20, and to number the games in order. That the page does this on opening and around each move, changes them in no other way but forgetting, and tells one finished game from another, is only tested.
- Forgetting is proved to need a yes, and to remove just the games that it's given, which the saved game can't bring back. That those are the games that you were asked about is only tested.

### A link gives a friend the same towers

"Challenge a friend" is on the closing screen, and on a past game in the notebook. It copies a link and says so, until that tab copies another game's. If the browser won't copy, it shows the link, already selected. The link is the page's address and about 20 characters more, such as `#towers=123456789x93`.

Whoever opens it is told that a friend sent these towers, and nothing changes until they start. It's then an ordinary game, and the link leaves the address, so a reload goes on with it. If another game is in play, the page offers to go back to it, and asks before giving it up. If the game in play has the link's own towers, the page only offers to go on.

If a link is cut short or has a wrong digit, a notice above the usual screen says so, until it's dismissed or a new game starts. Anything else after a `#` is ignored.

- It's proved that a link says nothing of how its game was played. It depends on the seed alone, which a new game records and no move changes.
- It's proved that a link adds at most 200 characters to the address, and reads back as that game's very towers and gusts. It reads as broken if only the start of that part is left. A friend's game is proved to have the towers of the link that the page read.
- Reading the address bar, copying the right game's link and catching a wrong digit are only tested. So is that the same cables earn the same points in a friend's browser.
- A link only lasts as long as towers are drawn in the same way, so a test fails if one known seed's towers change.

### The verdict says where you caught on

The verdict comes from a median fit, so that one wild guess doesn't decide it. It leaves out a cable at either stop of the winch if the other answers point beyond that stop, unless most of the ten are at a stop.

A cable is close if it's from three quarters to four thirds of the best, both included. You caught on at the earliest of towers 3 to 7 for which all of these hold:

- Its cable is close, and at most one later cable isn't.
- More than half of the cables before it aren't close.
- The "you gave it" figure, from its cable and the later ones alone, shows at least 3.0×.

The verdict then names that tower, and any later one that wasn't close. The figure and the chart's trend come from that tower on, and the earlier dots are hollow squares. Points don't depend on it.

The bounds of "close" are proved. The search is proved to find the earliest tower that passes the code's test, and none if every cable was close or the last two weren't. It's also proved that every cable from the named tower on is close, apart from the named exception, which isn't. That the code's test is the rule above, and that the verdict has the tower that was found, are only tested, against a separate model that shares the code for the figure.

### Presses, speeds and small windows

- When a press changes the screen, or opens or closes a dialog, its second half does nothing for a third of a second. That's a click or tap within 40 pixels of the first, or Enter or Space after Enter or Space with no other key between. A held Enter takes one step.
- For 0.7 s after a watch or a storm runs out, the buttons at the foot of the panel take no presses, and Enter on the slider doesn't lock. After a watch, a press where "I’ve got it" was does nothing for that long either.
- Other quick presses all count, such as those on the − and + buttons and the arrow keys.
- Only the finger that took the weight moves it. Moving the weight during a watch ends the watch, once it's let go.
- A tower is watched at its true speed, and its storm plays at the speed that the page states.
- In a short window, the watch, the storm, the result and the chart each open on what they're about, even if that leaves their button out of view. That holds after a reload or Back too.

It's proved that a storm's stated speed is two to five times the true one, and that the earliest highest of a list of totals is the one picked. The points and totals themselves, the coffee and the chart are only tested.

### Games from older versions still open

- A finished game that was saved before there was a notebook goes into it when the page opens. One that was saved before there were links has no "Challenge a friend".
- An older version's games only count as tried if they're in the notebook or are the saved game. A tab that still runs such a version refuses no link. If it starts a past game's towers again, the notebook holds back that game's answers while they're in play.

## Limits

- The page has only been tried in Chromium.
- The physics is simplified. A tower has one way of swaying, and the pendulum's swings are treated as small. The weight is 4% of the moving mass, and is bolted down in the bare tower. The bending and sloshing are greatly exaggerated, and the gusts come almost in step with the tower, which is its worst case.
- The answers are only kept off the screen. The developer tools can read each tower's period in the saved game, and a link's towers can be worked out from its number.
- The figure under "You caught on" has no upper limit. And because of the winch's stops, someone with the right curve but four times too much cable is told that they have the wrong curve.
- On a result that's left open, the best pendulum slowly drifts out of step, since cables come in steps of 10 cm.
- One dot on the chart can hide another's number, and the page has no styles for high-contrast colors.
- "Start over" on the closing screen warns of a loss, though the game stays in the notebook.
- A browser that's killed can lose its last minute of saves, and so reopen a tower whose answer was seen. If two tabs change the past games within a few milliseconds, one change can be lost.
- With storage full from the start, a reload loses a friend's game and its link. On a phone, the notice about saving can cover a button.
- Past games or tried towers that can't be read are set aside without a word, under `tower-sway-history.unread` or `tower-sway-tried.unread`. The past games then start afresh, and the tried towers begin again from the notebook and the saved game.
- A tab that's been open since before there were links can take "Challenge a friend" from past games.

## The code

It's all in site/src, and the page begins in app.stet.

| Part | Files |
|-|-|
| Rules, with no vars or views | `timing`, `wind`, `tower`, `game`, `moves`, `motion`, `replay`, `score`, `pose`, `intuition`, `history`, `tried`, `trail`, `link` |
| Saving | `session`, which saves `game_store`, `past_store` and `tried_store` in order, and `shared_room` |
| Other state | `address`, `stopwatch`, `presses` |
| Screens | `app`, `welcome`, `invitation`, `tuning`, `storm`, `result`, `report`, `notebook`, with `past_games`, `challenge`, `broken_link`, `heading`, `progress`, `aside`, `logbook` and `in_view` |
| Drawings | `scenery`, `architecture`, `building`, `shaft`, `mug`, `sway_trace`, `chart` |

Most tests are beside the file that they test, and share helpers.tests. These are the others:

- one_try.tests looks for a second try at a tower.
- refused_saves.tests has everything about full storage, and old_saves.tests keeps the saved text from changing.
- secrets.tests looks for what the page gives away in its words and in a list of attributes. test/attributes.sh fails if the markup sets one that isn't on that list.
- model.tests has the separate model of a storm, and every_storm.tests has the search of all the gusts' strengths.

The page uses Stet's look, icons, dialog, toasts, tooltips and data table. It leaves out widgets/shortcuts, since its only keys are those of its own buttons and slider, and widgets/tabs, since the notebook fits on one page. What it says about a link isn't a toast, which would cover a button on a phone and could linger over another game. It leaves out extra/code_view, since a link that couldn't be copied needs no second copy button. Stet has no part for charts here, so those are plain SVG.

Stet puts back the old scroll position after a reload or Back, and has no setting to stop that. So `in_view` sends the window a wheel event, which does stop it. That's the page's only use of the browser's Navigation port.
