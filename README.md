# The Bridge We Grew

A game about growing a living root bridge, after those of the Khasi people in northeast India. You have two fig trees and a river. Over some thirty years and three generations of keepers, you grow a bridge that a child, a basket, the orange harvest, a wedding and at last the whole village can cross. The village is an imagined one, and the numbers are a game's, not an engineer's.

It's a web page, written in Stet and drawn on a 2D canvas. Stet's pages are experimental, and this one has been tried only in Chromium.

    stet run --watch    # serves it at http://127.0.0.1:8080, and needs Node 22.15 or later
    stet prove          # proves the claims
    stet test           # runs the tests, some of them in Chromium

## How to play

Each year has a few days of work. Pick a tool, and click a marked place or drag along several. Then **let the year pass**. The keeper suggests what to do next, and pointing at a root tells you how it's doing.

| Key | Tool | What it does |
|-|-|-|
| 1 | Lead | Lashes a bamboo pole, and leads a young root along it from a tree or from living wood |
| 2 | Twist | Holds a loose tip against the wood that it has met, so that they can fuse |
| 3 | Stone | Lays a stone to thicken a root, or lifts one off |
| 4 | Bamboo | Renews the pole under a root, to hold it through a monsoon |
| 5 | Clear rot | Cuts out rot, at the cost of a little wood |

The left and right arrows choose a place, and Enter works there. N passes the year, Ctrl+Z undoes a job from this year, A opens the album and ? the help. The album can replay the bridge's life as a time-lapse. The game is saved in the browser as you go.

## The rules that it keeps

### Proved

The rules are in site/src/rules, which has no vars or views. These hold for every input, for any call that returns.

- **Roots fuse only after six seasons in contact.** A twist's count starts at zero, and in each season it either goes up by one or is lost. A season counts only if there's living wood against the tip at both its start and its end. A tip fuses only when its count reaches six. No job joins two roots or hurries a count, and a tip takes a spot without fusing only if that spot is empty. A twist that keeps its contact and its bamboo does fuse on time. (fusing.stet, work.stet)
- **Villagers cross only along a connected path that's judged strong enough.** Every `Crossing` has an unbroken trail from bank to bank, over living, joined roots that each bear the party's whole load as well as their own stone. The search never misses such a path. How a root's strength is worked out is only tested. (crossing.stet, trails.stet)
- **A root lives only while living wood joins it to a tree.** Every root in a `Network` has an unbroken trail of joined roots from a tree to its base. A root that has such a trail is never dropped as cut off, though it can still snap or rot. No job kills a root. (network.stet, work.stet)
- The album has each party at most once, in order, and passing a year never loses or changes a photo. A job that's refused changes nothing. (game.stet)
- The page starts a new gorge only after a yes. This one rests on Stet's experimental model of pages. (app.stet)

### Only tested

- Which spots are neighbors, which form triangles, and that a year is four seasons.
- A root's strength: its wood, less a quarter for each year of rot, plus a fifth for each closed triangle that touches it.
- Thickening. An idle root gains 2 kg a season, up to 50. A stone or daily footsteps make that 3, and both make it 4, up to 320. A stone that's more than half of what the root bears stops its growth, and so does rot.
- Monsoons. One snaps a root if its force is more than the root's strength, plus 5 kg for each season left in its bamboo. Roots below the deck take the flood as well. It also undoes a twist that has no bamboo.
- Rot, which starts in autumn, spreads from its second year, and eats through in its fourth.
- That the game can be won. A scripted player finishes each of six gorges in 24 to 36 years.
- The page: its controls, figures, advice and warnings, and that people are drawn only on a crossing's trail. Tests read pixels back for roots, stones, rot, bamboo and markers, but not the digits that are drawn on the canvas.

The sounds are run by a test, but nobody has listened to them. They're off until you turn them on.

## Choices that the brief left open

- A party keeps together, so each root on its path has to bear the whole load. One new party tries the bridge each winter, and each first crossing adds a day of work to the year.
- A root that's cut off dies in that same season.
- There's no way to lose. The trees always sprout again.
- A save holds only the gorge's seed and the jobs that were done, and the bridge is grown again from those. So a save can't hold a bridge that breaks the rules, but a change to the rules or their numbers would change the bridges in old saves.

## The code

site/src/rules has the game, and site/src/picture paints it. In site/src, saved.stet, tending.stet and showing.stet hold the state, and app.stet puts the views together.

The page uses Stet's look, icons, dialog, toasts, tooltips, shortcuts and extra/gestures. It leaves out two parts that might have fitted. extra/zoomable pans on a drag, which here uses a tool. extra/undo keeps its history in memory, where dropping the diary's last job also works after a reload.
