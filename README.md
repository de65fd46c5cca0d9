# The Bridge We Grew

A game about growing a living root bridge, after those of the Khasi people in northeast India. You have two fig trees and a river. Over some thirty years and three generations of keepers, you grow a bridge that a child, a basket, the orange harvest, a wedding and at last the whole village can cross. The village is an imagined one, and the numbers are a game's, not an engineer's.

It's a web page, written in Stet and drawn on a 2D canvas. Stet's pages are experimental, and this one has been tried only in Chromium.

    stet run --watch    # serves it at http://127.0.0.1:8080, and needs Node 22.15 or later
    stet prove          # proves the claims
    stet test           # runs the tests, some of them in Chromium
    stet test --scripts # also runs the script in test/, which needs Python 3

## The owner's answers

- The growing rules and their numbers stay, so saves need no version.
- A crash may lose the last minute.
- A handrail alone doesn't join the banks.
- Prop up passes over a root that would die anyway.
- A cut that other roots live by is refused. A branch is cut back from its tip, at a day a root.
- A release from before Cut needn't read a newer save.
- The help's Close can stay where it is, though it may lie over "Let the year pass".

## Known limits

- On a phone held sideways, a new photo opens scrolled to its foot, with the villagers out of sight, and the year's report may lie over what's left. Scroll up, or look in the album.
- In a window that's smaller than the sizes under "Panels, fingers and small screens", a panel may cover places or run off the edge. At 568 by 320, both ends of the bar are off the screen, and a long note hides the lowest row.
- On a phone, three notices at once, or two long ones, may reach the handrail until they go or are closed.
- The smallest sizes are for the browser's usual size of type. Larger type needs a larger window.
- After the last crossing, the kg tags stay green even when the bridge bears less than 600 kg.
- Clicks still work for the moment that the browser's graphics are gone.
- On an upright phone, the last of eleven days' dots touch the Undo button.

## How to play

Each year has a few days of work. Pick a tool, and click a marked place or, with any tool but Cut, drag along several. Then **let the year pass**. The keeper suggests what to do next, and pointing at a root tells you how it's doing.

| Key | Tool | What it does |
|-|-|-|
| 1 | Lead | Lashes a bamboo pole, and leads a young root along it from a tree or from living wood |
| 2 | Twist | Holds a loose tip against the wood that it has met, so that they can fuse |
| 3 | Stone | Lays a stone to thicken a root, or lifts one off |
| 4 | Bamboo | Renews the pole under a root, to hold it through a monsoon |
| 5 | Clear rot | Cuts out rot, at the cost of a little wood |
| 6 | Cut | Takes away one root, with its stone, bamboo and rot |

The left and right arrows choose a place, and Enter works there. With Shift they stop at every place, so that you can read any root's note. P props up a root, N passes the year, Ctrl+Z undoes a job from this year, A opens the album and ? the help. The album can replay the bridge's life as a time-lapse. The game is saved in the browser as you go.

A year can't be undone, so for half a second after a film ends, a press that was meant to skip it passes no year. All tabs share one game. If a tab has fallen behind the others, the next thing that you do there isn't done, and it shows the saved game instead.

## Panels, fingers and small screens

- A click or tap on a panel does no job, at any size. Nor does a drag, where it passes under one. A note stays while the mouse is on it.
- From when a second finger comes down until the last one lifts, no job is done, wherever the fingers are. What a drag did before then stays done. A pinch doesn't zoom.
- Every panel is whole on the screen, and none covers the middle of a place, in an upright window of **at least 360 by 553**, or any other of **at least 667 by 375**.
- It's the panels that give way, and the span keeps its size. A note always says all that it has to say, in type of 12.8 px or more. On a phone held sideways, the keeper speaks from the top of the screen. In a short window, the year's report lies over the upper panels until it goes.

## When the browser resets its graphics

The gorge, a film that's playing and any photo that's open are all painted again, as soon as the browser can draw.

## Cutting a root away

- A cut takes a day, and takes the chosen root alone, young or old. Its place can be led again that same year.
- A click, a tap or Enter cuts, and a drag cuts nothing.
- With Cut in hand, the pointer chooses the place whose line is nearest, whether it's empty, can be cut or can't. The highlight and the note show that place from the moment that Cut is taken up, and a second click finds it empty. The other tools lean toward a place where they can be used.
- It's refused if another root would be left with no living wood to a tree. A root with a second way round doesn't count.
- A tip that lay against the cut root stays as it is, but has nothing to fuse with. It can't be twisted and has no dial, and its note says why. In the spring it takes the empty spot, unless another tip does, just as if the cut root had died.
- The keeper never asks for a cut, and the year's report doesn't count one. No cut changes a photo. The time-lapse shows the root in each year before the year of its cut.

## Seeing a storm coming

- **Marks.** A red triangle is on a root that will snap, rot through or lose its twist this year, but not on one that will die by being cut off. An amber diamond is on any other that would be red next year, were the year to pass now and no new spores to land. Nothing that's shown gives away where spores will land.
- **A root's note** names its danger, and gives each of the two monsoons' pull on it, flood included, with what it will hold by then. The second is left out if it won't live that long.
- **The almanac** counts the red roots under this monsoon, and the amber under the next. **The goal** warns if the banks are joined now and won't be at the year's end.
- **Prop up,** or P, does one Bamboo job and leaves your tool in hand. It takes the most pressing root that fresh bamboo would clear of its mark, and red turning amber counts. It passes over a red root that would still die this year, and an amber one that would still die by the end of the next. Red comes before amber, then the deck before the rest, then the root whose middle is nearest a bank, the western and the higher. It's disabled with no such root, no day left or a film playing.
- **The keeper** asks for the first of these that applies. When that's bamboo, she says for which year, and the root is lit in blue.
  1. Bamboo, if Prop up's root is red.
  2. Clearing rot, lifting a heavy stone, and twisting.
  3. Bamboo, if Prop up's root is amber, and more roots are amber than this year began with days.
  4. Building, which includes the handrail that she suggests while the deck needs time.
  5. Bamboo, if Prop up's root is amber.

  She says "Not even new bamboo will hold" only when days are left and none of those applies. She says "It's done" only once the village has crossed, and while the bridge still bears its 600 kg. Below that she advises as if the village were still waiting, though the goal and the album stay as they are.
- **Room.** Marks and tool markers are at least 12 px wide. No mark hides a dial, and no kg tag a marker. A mark is on its root's middle, and each dial and tag hangs from its root by a string, in the nearest clear place.

While a film plays, the almanac's counts stay as they were. So does the goal's warning, until the way does break, and a time-lapse leaves it out.

## The rules that it keeps

### Proved

These are proved of the game's rules, for every bridge and any weather. That the page shows their answers faithfully, and that a click reaches the root that was meant, is only tested. The claims are in site/src/rules, except that advice.stet and app.stet are in site/src.

**Growing**

- **Roots fuse only after six seasons in contact.** A twist's count starts at zero, and in each season it either goes up by one or is lost. A season counts only if there's living wood against the tip at both its start and its end. A twist that keeps its contact fuses at six, unless a monsoon leaves it with no bamboo. A tip takes a spot without fusing only if that spot is empty, and only one tip does. (season.stet)
- **A root lives only while living wood joins it to a tree.** It lives through a season just when it doesn't snap or rot through, and has a way to a tree on which no root does. (network.stet, season.stet)
- **Strength.** A root bears its wood, less a quarter for each year of rot. Once it's joined, each closed triangle that touches it adds a fifth to that. (network.stet)
- **Thickening.** An idle root gains 2 kg a season, up to 50. A stone or daily footsteps make that 3, and both make it 4, up to 320. Rot stops its growth, and so does a stone if the root bears less than 20 kg. The footsteps follow a path that bears a child, whenever there is one. (aging.stet, year.stet)
- **Monsoons.** The monsoon that comes is the one that was foretold for this year. It snaps a root if it pulls harder than the root's strength, plus 5 kg for each season left in its bamboo. (aging.stet, game.stet)
- **Rot** starts in autumn where there are spores, spreads from its second year, and eats through in its fourth. It spares a root that's still reaching across its gap. (aging.stet)
- **A year** is four seasons by these rules, and nothing else happens to the bridge in it. Its list of what snapped, rotted, withered, came loose or fused is right and complete. (year.stet, game.stet)

**Crossing**

- **Villagers cross only along a connected path that's strong enough.** It runs from bank to bank, over living, joined roots that each bear the party's whole load as well as their own stone. The party that's waiting gets its photo just when the bridge has such a path at the year's end. (crossing.stet, game.stet)
- **The load that the bridge bears** is the most that any path across it can take, or 0 if none can take anything. It's enough for a party just when that party could cross the bridge as it stands. (crossing.stet)
- **The album** has each party at most once, in order. No job or year loses or changes a photo. (game.stet)

**Working**

- **Jobs.** A job is done just when the bridge has a place for it and there are days enough. It does its one thing to its own root, costs its days, and changes nothing else. One that's refused changes nothing. A tip can be twisted only against living wood. (work.stet, game.stet)
- **Cuts.** With a day left, a root can be cut just when every other root has living wood to a tree by another way. A cut costs one day, empties that place and changes no other root. No other job takes a root away, or leaves a tip lying against nothing. (network.stet, work.stet, game.stet)
- A game changes only by one job or one year at a time. That will hold for any method that's added to Game, but not for a plain function in its file. (game.stet)

**Looking ahead**

The forecast supposes that no new spores land. That this year's dangers come true even if some do is only tested.

- **Red.** Every root that's forecast to snap or rot through this year is red. Any other red root is forecast to lose its twist. A monsoon's pull is more than a root's hold just when it's forecast to snap that root. (forecast.stet)
- **Amber turns red.** When a year passes with no spores anywhere in the gorge, every root that was amber is then red, and every root that's then red was amber or red. (forecast.stet)
- **The forecast doesn't know the spores.** Two games with the same bridge and the same two monsoons have the same forecast. (forecast.stet)
- **Prop up** takes only a marked root, and its job is never refused. With its bamboo, that root is forecast to live through this year, and through the next if it was amber. That the mark clears, that Prop up finds every root that bamboo would save, and the order in which it takes them are only tested. (propping.stet)
- **The keeper,** given Prop up's root, asks for bamboo in just the three cases above. She calls a root beyond saving only with days left and no job to ask for. She calls the bridge done only if the village has crossed, and there's still a path that bears 600 kg. Finding her other jobs is only tested. (advice.stet)

**Saving**

- A save is replayed for just as many years as it holds. The bridge and the album come from that replay after every job, undo and reload, and the rest of it is only tested. (diary.stet)
- Working out a year's weather and seasons, a job's change to the bridge, a crossing or the load that the bridge bears always ends, and never crashes, up to year 2^56. The other rules here say nothing of a call that hangs or crashes.
- The page starts a new gorge only after a yes. It writes to the browser's storage only to add or undo a job, end a year, start over or switch the sound. What it writes is only tested, and so is its refusal to save over a game that the tab isn't showing. These proofs rest on Stet's experimental model of pages. (app.stet)

### Only tested

The proofs take these as they find them:

- Which spots are neighbors, which are trees and landings, and which form triangles.
- Each party's load, each job's days, and each monsoon's force, with the flood on the roots below the deck.
- Which monsoon each year has, and where it leaves spores.

And they don't reach these:

- Which end a new root sprouts from, which of several safe paths is walked, and the reason that's given for a refusal.
- That a replay does the saved jobs, and comes to the very game that was played. A finished game from the first release is kept in site/src/rules/golden, and has to grow the same bridge.
- That Cut chooses the nearest place, that undo puts a cut root back, that a drag cuts nothing, and that any bridge can be cut right back to the trees.
- That the game can be won. A scripted player finishes each of six gorges in 24 to 36 years.
- That a job which the keeper asks for can be done, that bamboo lifts the danger that she names, and that she asks for building again when a finished bridge weakens.
- That this year's dangers, and a break in the way across, come true wherever the spores land. Also that amber turns red in a year whose spores start no rot.
- The widths of marks and of Lead's markers, by their pixels, and that labels keep clear of marks and markers. Both are tried at 1280 by 800 and at 390 by 800.
- That the bar of tools fits, with each label inside its own button, at 390 by 800, at 667 by 375 and at four other sizes.
- That no job is done through a panel or in a pinch, and that the panels are whole and clear of the places. The layout is tried with all 51 notes of two games at seven sizes, and with the longest note that was found at some 80 more, with a mouse and with a touch screen. The year's report is tried at those seven, with one more notice beside it.
- That the picture comes back after a graphics reset. test/graphics_reset.py crashes Chromium's GPU process under the built site, and compares every canvas's pixels.
- The page: what its controls save, its figures, advice, warnings and reports, and that people are drawn only on a crossing's trail. Tests read pixels back for roots, stones, rot, bamboo and markers.
- The figures on the kg tags and the twist dials. Tests read each one's text and place as it's handed to the lettering, and see by pixels that ink reaches the canvas. They don't recognize the digits' shapes.

A save's jobs and gaps are checked at run time, as it's read. If it can't be read, the page says so and opens a new game. The first work there takes its place, and the old text is kept in the browser under "diary.unread". A saved job that the rules refuse is passed over. A release from before Cut can't read a save that has a cut in it.

The sounds are run by a test, but nobody has listened to them. They're off until you turn them on.

## Choices that the brief left open

- A party keeps together, so each root on its path has to bear the whole load. One new party tries the bridge each winter, and each first crossing adds a day of work to the year.
- A root that's cut off dies in that same season.
- There's no way to lose. The trees always sprout again.
- A save holds only the gorge's seed and the jobs that were done, and the bridge is grown again from those. So a save can't hold a bridge that breaks the rules, but a change to the rules or their numbers would change the bridges in old saves. The claims write out most of those numbers, so such a change has to be made there too.

## The code

site/src/rules has the game, and site/src/picture paints it. In site/src, saved.stet, tending.stet, fingers.stet and showing.stet hold the state, and app.stet puts the views together.

The page uses Stet's look, icons, dialog, toasts, tooltips, shortcuts and extra/gestures. It leaves out two parts that might have fitted. extra/zoomable pans on a drag, which here uses a tool. extra/undo keeps its history in memory, where dropping the diary's last job also works after a reload.
