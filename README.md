# The Bridge We Grew

This is a game about growing a living root bridge, after those of the Khasi people in northeast India. You have two fig trees and a river. Over some thirty years and three generations of keepers, you grow a bridge that a child, a basket, the orange harvest, a wedding and at last the whole village can cross. There's no way to lose, since the trees always sprout again. The village is an imagined one, and the numbers are a game's, not an engineer's.

It's a web page, written in Stet and drawn on a 2D canvas. Stet's pages are experimental, and this one has been tried only in Chromium.

## Your first crossing

You need Stet, and Node 22.15 or later. Run this in the project's folder:

    stet run --watch

Then open http://127.0.0.1:8080. The game opens in year 1, with the Lead tool in hand. If your browser has a saved game, use a private window to follow along.

1. In year 1, click the golden + beside each tree, which leads a root out from each bank. Click **Let the year pass**, and watch the seasons go by.
2. In year 2, click the two new golden + markers, and let the year pass.
3. In year 3, do the same again.
4. In year 4, click the last golden +, in the middle, and let the year pass. The deck's two halves now touch.
5. In year 5, click **Twist**, and then the ring on the middle root. Let the year pass.
6. In year 6, do no work, and let the year pass. The twist fuses, a child walks over, and her photo opens, with the title "The first child".

Click **Keep growing**. A heavy monsoon is on its way, and the keeper, who speaks from above the tools, will tell you what to do about it.

## The rules

### Years and jobs

A root grows in one of 51 places. They make up the deck, a handrail above it, a row below it, and the braces between those.

A year has six days of work, and one more for each party that has crossed. Days that you don't use aren't kept. You spend them on jobs, and then let the year pass. That plays a film of its four seasons, in which no job can be done.

| Key | Tool | Days | What it does |
|-|-|-|-|
| 1 | Lead | 2 | It lashes a bamboo pole, and leads a young root along it from a tree or from living wood. |
| 2 | Twist | 1 | It holds a loose tip against the living wood that it has met, so that they can fuse. |
| 3 | Stone | 1 | It lays a 10 kg stone on a joined root, or lifts one off. |
| 4 | Bamboo | 1 | It renews the pole under a root. A pole lasts for 12 seasons. |
| 5 | Clear rot | 1 | It cuts out rot, with a twentieth of the wood for each year of it. |
| 6 | Cut | 1 | It takes away one root, young or old, with its stone, bamboo and rot. |

A job that's refused says why, and costs nothing. You can undo any of this year's jobs, but not a year. So for half a second after a film ends, a press that was meant to skip it passes no year.

### Growing

- **Joining.** A young root takes three seasons to cross its place. If the spot that it comes to is empty, it takes it and is joined, and only one tip can do that. Otherwise it lies loose against the wood that's there.
- **Fusing.** A twisted tip fuses, and is joined, after six seasons in contact. A season counts only if there's living wood against the tip at both its start and its end. A monsoon works a twist loose if it has no bamboo, and its count is lost.
- **Living.** A root lives only while living wood joins it to a tree. One that's cut off dies in that same season.
- **Strength.** A root bears its wood, less a quarter for each year of rot. Once it's joined, each closed triangle that touches it adds a fifth to that.
- **Thickening.** An idle root gains 2 kg a season, up to 50. A stone or daily footsteps make that 3, and both make it 4, up to 320. Rot stops its growth, and so does a stone if the root bears less than 20 kg. The footsteps follow a path that bears a child, whenever there is one.
- **Monsoons.** The almanac foretells this year's monsoon and the next. A monsoon pulls at every root, and its flood adds to the pull on those below the deck. It snaps a root if it pulls harder than the root's strength, plus 5 kg for each season left in its bamboo.
- **Rot.** Rot starts in autumn where spores have landed, spreads from its second year, and eats through in its fourth. It spares a root that's still reaching across its place.

### Cutting

- A cut is refused if another root would be left with no living wood to a tree. A root with a second way round doesn't count. So a branch is cut back from its tip, at a day a root.
- The place can be led again in that same year.
- A tip that lay against the cut root stays as it is, but has nothing to fuse with. It can't be twisted and has no dial, and its note says why. In the spring it takes the empty spot, unless another tip does, just as if the cut root had died.
- The year's report doesn't count a cut.

### Crossing

- One new party tries the bridge each winter. The child weighs 25 kg, the basket 70, the harvest 160, the wedding 360 and the village 600.
- A party crosses only along a connected path of living, joined roots, from the deck's landing on one bank to that on the other. A handrail alone doesn't join the banks.
- A party keeps together, so each root on its path has to bear the whole load, as well as its own stone. The goal shows the most that any path can take, and a tag on each root of that path shows what that root could carry.
- Each party's first crossing gets a photo in the album, which nothing changes afterward.
- The album can replay the bridge's life as a time-lapse. That shows a cut root in each year before the year of its cut.

### Seeing a storm coming

- **Marks.** A red triangle is on a root that will snap, rot through or lose its twist this year, but not on one that will die by being cut off. An amber diamond is on any other that would be red next year, were the year to pass now and no new spores to land. Nothing that's shown gives away where spores will land.
- **Notes.** A root's note says how it's doing, and names its danger. It gives each of the two monsoons' pull on it, flood included, with what it will hold by then. The second is left out if it won't live that long.
- **The almanac** counts the red roots under this monsoon, and the amber under the next. While a film plays, its counts stay as they were.
- **The goal** warns if the banks are joined now and won't be at the year's end. In a year's film the warning stays until the way does break, and a time-lapse leaves it out.
- **Prop up** does one Bamboo job, and leaves your tool in hand. It takes the most pressing root that fresh bamboo would clear of its mark, and red turning amber counts. It passes over a red root that would still die this year, and an amber one that would still die by the end of the next. Red comes before amber, then the deck before the rest, then the root whose middle is nearest a bank, the western and the higher. It's disabled with no such root, no day left or a film playing.

### The keeper

The keeper asks for the first of these that applies, and never for a cut. When she asks for bamboo, she says for which year, and the root is lit in blue.

1. She asks for bamboo if Prop up's root is red.
2. She asks you to clear rot, to lift a heavy stone, or to twist.
3. She asks for bamboo if Prop up's root is amber, and more roots are amber than this year began with days.
4. She asks for building, which includes the handrail that she suggests while the deck needs time.
5. She asks for bamboo if Prop up's root is amber.

She says "Not even new bamboo will hold" only when days are left and none of those applies. She says "It's done" only once the village has crossed, and while the bridge would still bear it. On a weaker bridge she advises as if the village were still waiting, though the goal and the album stay as they are.

### The pointer and the keys

- Pointing at a place chooses it, and shows its note. The note stays while the mouse is on it.
- A left click, a tap or Enter uses the tool at the chosen place. A drag uses it at each place on the way that needs it, but never lifts a stone or cuts a root.
- Most tools lean toward a place where they can be used. Cut chooses the place whose line is nearest, whether it's empty, can be cut or can't. The highlight and the note show that place from the moment that Cut is taken up, and a second click finds it empty.
- A click or tap on a panel does no job, at any size. Nor does a drag, where it passes under one.
- From when a second finger comes down until the last one lifts, no job is done, wherever the fingers are. What a drag did before then stays done. A pinch doesn't zoom.
- The left and right arrows choose a place where the tool can be used. With Shift they stop at every place, so that you can read any root's note.
- P is Prop up, N passes the year or skips its film, Ctrl+Z undoes a job, A opens the album and ? opens the help.

### The screen and the sound

- Every panel is whole on the screen, and none covers the middle of a place, in an upright window of **at least 360 by 553**, or any other of **at least 667 by 375**.
- It's the panels that give way, and the span keeps its size. A note always says all that it has to say, in type of 12.8 px or more. On a phone held sideways, the keeper speaks from the top of the screen. In a short window, the year's report lies over the upper panels until it goes. The help's Close button may lie over "Let the year pass".
- Marks and tool markers are at least 12 px wide. No mark hides a dial, and no kg tag a marker. A mark is on its root's middle, and each dial and tag hangs from its root by a string, in the nearest clear place.
- When the browser resets its graphics, the gorge, a film that's playing and any photo that's open are all painted again, as soon as it can draw.
- The sounds are off until you turn them on.

### Saving

- The game is saved in the browser as you go, though a crash may lose the last minute. The help has a button to start again in a new gorge, which asks first.
- All tabs share one game. If a tab has fallen behind the others, the next thing that you do there isn't done, and it shows the saved game instead.
- A save holds only the gorge's seed and the jobs that were done, and the bridge is grown again from those. A saved job that the rules refuse is passed over, so a save can't hold a bridge that breaks them.
- A change to the growing rules or their numbers would change the bridges in old saves. So they stay as they are, and saves need no version. A release from before Cut can't read a save that has a cut in it, and needn't.
- If a save can't be read, the page says so and opens a new game. The first work there takes its place, and the old text is kept in the browser under "diary.unread".

## Known limits

- On a phone held sideways, a new photo opens scrolled to its foot, with the villagers out of sight, and the year's report may lie over what's left. Scroll up, or look in the album.
- In a window that's smaller than the sizes under "The screen and the sound", a panel may cover places or run off the edge. At 568 by 320, both ends of the bar are off the screen, and a long note hides the lowest row.
- On a phone, three notices at once, or two long ones, may reach the handrail until they go or are closed.
- The smallest sizes are for the browser's usual size of type. Larger type needs a larger window.
- After the last crossing, the kg tags stay green even when the bridge bears less than 600 kg.
- Clicks still work for the moment that the browser's graphics are gone.
- On an upright phone, the last of eleven days' dots touch the Undo button.

## What's proved, and what's only tested

    stet prove          # proves the claims
    stet test           # runs the tests, some of them in Chromium
    stet test --scripts # also runs the scripts in test/, which need Python 3

### Proved

These are proved of the game's rules, for every bridge and any weather. The claims are in site/src/rules, except that advice.stet and app.stet are in site/src. They write out most of the rules' numbers, so a change to one of those has to be made there too.

- **Growing.** Every season keeps the rules above on joining, fusing, living, strength, thickening, snapping and rot. A root lives through a season just when it doesn't snap or rot through, and has a way to a tree on which no root does. (season.stet, aging.stet, network.stet, year.stet)
- **Years.** A year is four such seasons, with the monsoon that was foretold for it, and nothing else happens to the bridge in it. Its list of what snapped, rotted, withered, came loose or fused is right and complete. (year.stet, game.stet)
- **Crossing.** Villagers cross only along a path that's connected and strong enough. The party that's waiting gets its photo just when the bridge has such a path at the year's end. The load that the bridge bears is the most that any path can take, or 0 if none can take anything, and it's enough for a party just when that party could cross. (crossing.stet, game.stet)
- **The album.** It has each party at most once, in order. No job or year loses or changes a photo. (game.stet)
- **Jobs.** A job is done just when the bridge has a place for it and there are days enough. It does its one thing to its own root, costs its days, and changes nothing else. One that's refused changes nothing. A cut is allowed just when the rule above allows it, and no other job takes a root away or leaves a tip lying against nothing. (work.stet, network.stet, game.stet)
- **The game.** It changes only by one job or one year at a time. That will hold for any method that's added to Game, but not for a plain function in its file. (game.stet)
- **Marks.** The forecast supposes that no new spores land, and two games with the same bridge and the same two monsoons have the same one. Every root that it has snapping or rotting through this year is red, and any other red root is forecast to lose its twist. A monsoon's pull is more than a root's hold just when it's forecast to snap that root. When a year passes with no spores anywhere in the gorge, every root that was amber is then red, and every root that's then red was amber or red. (forecast.stet)
- **Prop up.** It takes only a marked root, and its job is never refused. With its bamboo, that root is forecast to live through this year, and through the next if it was amber. (propping.stet)
- **The keeper.** Given Prop up's root, she asks for bamboo in just the three cases above. She calls a root beyond saving only with days left and no job to ask for. She calls the bridge done only if the village has crossed, and there's still a path that bears it. (advice.stet)
- **Replays.** A save is replayed for just as many years as it holds. (diary.stet)
- **No hangs or crashes.** Working out a year's weather and seasons, a job's change to the bridge, a crossing or the load that the bridge bears always ends, and never crashes, up to year 2^56. The other claims say nothing of a call that hangs or crashes.
- **Storage.** The page starts a new gorge only after a yes. It writes to the browser's storage only to add or undo a job, end a year, start over or switch the sound. These proofs rest on Stet's experimental model of pages. (app.stet)

### Only tested

The proofs take these as they find them:

- They don't say which spots are neighbors, which are trees and landings, or which form triangles.
- They don't give each party's load, each job's days but for a cut's, or each monsoon's force and flood.
- They don't say which monsoon each year has, or where it leaves spores.

The tests alone cover the rest:

- **The rules' choices.** Tests show which end a new root sprouts from, which of several safe paths is walked, and the reason that's given for a refusal.
- **Whole games.** A scripted player finishes each of six gorges in 24 to 36 years, and any bridge that's tried can be cut right back to the trees. The example at the top of this page is a test too.
- **The forecast.** This year's dangers, and a break in the way across, come true wherever the spores land. Amber turns red in a year whose spores start no rot.
- **Prop up and the keeper.** Prop up clears the mark, finds every root that bamboo would save, and takes them in order. The keeper finds her other jobs, a job that she asks for can be done, bamboo lifts the danger that she names, and she asks for building again when a finished bridge weakens.
- **Saves.** The page saves the right jobs, undoes them, and won't save over a game that the tab isn't showing. A replay comes to the very game that was played. A finished game from the first release is kept in site/src/rules/golden, and has to grow the same bridge. A save's jobs and places are also checked at run time, as it's read.
- **The pointer and the keys.** All of those rules are only tested. test/mouse_buttons.py tries the right and middle buttons.
- **What the page shows.** Tests read back its figures, advice, warnings and reports, and see that people are drawn only on a crossing's trail. They read pixels for roots, stones, rot, bamboo and markers. They read the text and place of each kg tag and dial as it's handed to the lettering, and see that ink reaches the canvas, but they don't recognize the digits' shapes.
- **The layout.** The panels are tried with all 51 notes of two games at seven sizes, and with the longest note that was found at some 80 more, with a mouse and with a touch screen. The year's report is tried at those seven, with one more notice beside it. The bar's labels are tried at six sizes. The widths of marks and of Lead's markers, and the room around dials and tags, are tried at 1280 by 800 and at 390 by 800.
- **Graphics resets.** test/graphics_reset.py crashes Chromium's GPU process under the built site, and compares every canvas's pixels.
- **The sounds.** A test runs them, but nobody has listened to them.

## The code

- site/src/rules has the game, and site/src/picture paints it. The code calls a place a gap, and its two ends spots.
- In site/src, saved.stet, tending.stet, fingers.stet and showing.stet hold the state, and app.stet puts the views together. stage.stet hears the pointer on the canvas, and painting.stet keeps the canvas painted.
- site/layouts.css names each layout for a small window, and says why it begins where it does. Each panel's rules are in the sheet beside its view, and site/style.css has what they share.
- Most tests are beside the file that they try. cutting.tests, prop_up.tests, marks.tests, figures.tests, panels.tests and layouts.tests each try one subject across the page.
- The tests name places as in rules/places.tests, where `d(4)` is the deck's fourth. Their sample games are in rules/games.tests, and their steps on the page are in visits.tests.
- A spec function, a claim's written-out number, a test's own model and the scripted player may look like copies of the code. They're kept apart from it on purpose, so that one slip can't change both.

The page uses Stet's look, icons, dialog, toasts, tooltips, shortcuts and extra/gestures. It leaves out two parts that might have fitted. extra/zoomable pans on a drag, which here uses a tool. extra/undo keeps its history in memory, where dropping the diary's last job also works after a reload.
