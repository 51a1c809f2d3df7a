# Match the Tower's Sway

Watch a skyscraper sway, and choose by eye the length of pendulum that would swing in time with it.

For each of ten invented towers, you watch it rock and then pay out cable: drag the weight, or use the slider or its arrow keys. Once you lock the cable, the storm plays with and without your pendulum, while coffee sloshes on the top floor. You get up to 100 points, for the sway that you cut as a share of what the best cable cuts. At the end, a chart shows whether you've felt how slowly timing grows with length. The game is saved in your browser as you go.

It's written in Stet, whose pages are experimental, and it has only been tried in Chromium. These commands need Node 22.15 or later, and the tests need Chromium.

    stet run --watch    # serves the page, and prints its address
    stet test           # runs the tests
    stet prove          # proves the claims
    stet release        # writes the site to site/dist

## The rules that it keeps

**The best cable is worked out for each tower, and always fits inside its shaft.**
- Proved: it's the schoolbook length, g·T²/4π², to the nearest 10 cm, and a slower tower always gets a longer one. The weight hangs clear of the floor, and the winch can go both shorter and longer. No locked cable is too long for its shaft either.
- Only tested: that it really calms the storm best. With one storm for each of the 50 periods, no other cable cuts the sway by a quarter of a percentage point more. And the best cable spills no coffee, whatever the gusts' strengths.

**Both replays get the identical list of gusts.**
- Proved: at every tick, both runs record the push that the tower's one list of gusts gives, and the two poses made for a tick have the same wind.
- Only tested: that the towers move as that push says they should. The tests compare them with the equations solved on paper, and with figures from a separate simulation.

**The pendulum never swings before the answer is locked.**
- The drawings get their motion from a `Pose`. Proved: the poses that can be made without an `Answer` have the weight hanging straight, and a game gives an `Answer` only for a cable that it has locked. No move changes or takes back a locked cable.
- Only tested: that the page draws what the pose says, and that a reload or a second tab doesn't reopen an answer. Starting over brings new towers, and it's proved to ask first.

The points, the coffee, the chart and its verdict are only tested.

## What's simplified

- The tower has one way of swaying, and the pendulum's swings are treated as small. The weight is 4% of the moving mass, and the tower with no pendulum has that mass bolted down.
- The bending and the sloshing are greatly exaggerated. The gusts come almost in step with the tower, which is the worst case for it.
- A tower is watched at its true speed, but its storm is shown two to five times faster, as the page says.
- The verdict comes from a median fit, so that one wild guess doesn't decide it.

## The code

It's all in site/src.

| Part | Files |
|-|-|
| Rules, with no vars or views | `timing`, `wind`, `tower`, `game`, `motion`, `replay`, `pose`, `intuition` |
| State | `session`, `stopwatch` |
| Screens | `app`, `welcome`, `tuning`, `storm`, `result`, `report`, with `heading`, `progress`, `aside` and `logbook` |
| Drawings | `scenery`, `architecture`, `building`, `shaft`, `mug`, `sway_trace`, `chart` |

The page uses Stet's look, icons, dialog and data table. It leaves out widgets/shortcuts, since its only keys are those of its own buttons and slider. Stet has no part for charts here, so those are plain SVG.
