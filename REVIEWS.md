# Reviews

## 2027-01-09, after the Cut ticket

All of this was seen in Chromium, with a phone's size and touches emulated. Places are named as in TICKET.md. "Year 7" is its case 6, before the cut.

### Bugs, worst first

1. **On a small screen, a root's note hides the bridge, and a tap on the note works on a root under it.**
   - *Input:* Year 7 at 375 by 553, about what a small phone's browser leaves for a page. Tap Bamboo and then D6. Tap Cut, and then the note, at (188, 239).
   - *Right:* The roots and their markers stay in view, since "markers show where it can be used". A tap on a panel cuts nothing.
   - *Seen:* The note covers the whole deck, and stays there when the tool is changed. The last tap cuts D4, which can't be seen, and the goal goes to "The banks aren't joined". It's the same at 360 by 560. With a mouse at 800 by 600, pointing at D4 hides D2 to D6. At 667 by 375, a long note hides much of the lowest row.
2. **Cut can take a root that wasn't clicked, and a double click can take two.** Both inputs are at 1280 by 800.
   - *Input:* In year 1, lead D1 and H1. In year 2, lead D2 and the brace from H1's east end to D1's east end. In year 4, press 6 and click D1's wood near its east end, at (351, 397).
   - *Right:* D1 is refused, since D2 lives by it, and "a refused job says why and costs nothing". That's what a click 6 px to the west gets.
   - *Seen:* The brace is cut, and a day is spent.
   - *Input:* Open the first 20 years of site/src/rules/golden/finished_game.json. Press 6, and double-click D4's wood at (602, 415).
   - *Right:* D4 goes, since a cut takes "the chosen root alone". The second click finds its place empty, as it does on D4's middle.
   - *Seen:* The brace above D4's west end goes too, and two days are spent. Undo brings it back, but only until the year passes.
3. **On a phone held sideways, the year's report covers half of the deck.**
   - *Input:* At 667 by 375, let year 6 of case 5 pass, and close the child's photo. Tap Bamboo and then D3, which is red.
   - *Right:* The deck and its marks can be seen, and D3 gets bamboo, as at 390 by 800 and 844 by 390.
   - *Seen:* The report lay over D1 to D4 for about six seconds, and the tap did nothing.
4. **On a phone that's 360 px wide, the goal runs off the screen.**
   - *Input:* Year 7 at 360 by 560 or 360 by 640.
   - *Right:* The waiting party's load and the Sound button are whole.
   - *Seen:* The goal ends 19 px beyond the edge, so the load reads "70 k", and part of the Sound button is cut off.

### For the owner to decide

- **A root that others live by can't be cut.** README.md asks about this. In year 6 of case 5, only 4 of the 14 roots have Cut's marker, and getting rid of H1 takes five cuts. The ticket names no such limit.
- **An old tab can replace a newer game.** A tab with the release from before Cut showed year 6, while a game in year 8 with a cut in it was saved. It warned that the save couldn't be read, and one press of P put its year 6 in that game's place. After a rollback, such a save opens as year 1, with the same warning. The text is kept under "diary.unread", but nothing on the page brings it back.
- **Close, in the help, lies over "Let the year pass".** A quick double click is ignored. But at 390 by 800, a second tap about half a second later passed a year, which can't be undone.

### Tried, with nothing found

- A separate model of the rules was compared with the page at about 1,300 steps of random games in the first gorge, with 371 cuts and 148 props. They agreed on which jobs were done, Prop up's root, the counts at risk, the load borne, the warning of a break, and the notes' figures.
- Two tabs cutting the same root, undoing each other's cut, and working while the other's film plays.
- Holding Enter or Space on "Let the year pass", and using the keys after Prop up or Undo has disabled itself.
- Empty and misshapen saves, the largest seed, and a save of over 1,000 years, which opened in under a second.

## 2027-01-09, a second look

The code is the same as in the review above, so its four bugs still stand. This one used the built site in Chromium, with phones emulated. "Year 7" is as above, and "the finished game" is site/src/rules/golden/finished_game.json.

### Bugs, worst first

1. **After the browser resets its graphics, the gorge is gone, but clicks still work on it.** A browser does that when its GPU process crashes or is killed.
   - *Input:* Start Chromium with `--enable-gpu --use-gl=angle --use-angle=swiftshader --enable-unsafe-swiftshader --ignore-gpu-blocklist --enable-gpu-rasterization`, so that the canvas is drawn by that process. Open year 7 at 1280 by 800, and send the DevTools command `Browser.crashGpuProcess`. Wait 30 seconds, press 6, and click the middle of where D4 was.
   - *Right:* The picture comes back. The browser had restored the canvas, and sent it `contextrestored`.
   - *Seen:* There's no bridge, tree or bank, and nearly half of the window is black. The marks and tags are in the top left corner, mostly under the almanac. The click cut D4, which couldn't be seen. At 390 by 800, letting a year pass brought back the roots alone, without their marks or markers. Resizing the window mends it, but nothing says so.
2. **A pinch on the bridge spends days.** On a phone the span is small, so a player is likely to try to zoom in.
   - *Input:* Year 7 at 390 by 800, with Lead in hand. Put two fingers down at (150, 355) and (240, 355), and spread them by 42 px each. Lift the left one, move the right one 2 px more, and lift it.
   - *Right:* No job is done. A tool is used by a click, a tap, Enter or a drag, and the same pinch does nothing if both fingers lift together.
   - *Seen:* A lower brace is led from D6's west end, and 5 days are left of 7. With Bamboo in hand, the same pinch at a height of 340 gives D6 bamboo. Undo mends it, if it's noticed within the year.
3. **On a phone held sideways, a new photo opens with the villagers out of sight.**
   - *Input:* At 667 by 375 or 844 by 390, let year 6 of case 5 pass.
   - *Right:* The photo shows the child on the bridge, as at 390 by 800 and 1366 by 650. It's the reward for the crossing.
   - *Seen:* The dialog opens scrolled to its foot. At 667 by 375 the top 99 of the picture's 166 px are hidden, and only her feet show. At 844 by 390 the year's report covers nearly all that's left. The village's photo, which ends the game, opens the same way at 667 by 375. The album has the whole picture.
4. **The keeper says that the bridge is done when there's no bridge.**
   - *Input:* Open the finished game, and let nine years pass with no work. It's year 36, and every root has died.
   - *Right:* She asks for the deck to be led, as she does over a bare gorge before the village has crossed. README.md has her ask for building when there's nothing to mend, and says "The trees always sprout again".
   - *Seen:* With 11 days left and "The banks aren't joined", she says "It's done, and it's never done. Keep the rot out, and it will outlive us all." She says the same once D1 is led, and over the bare gorge in year 57.

### More inputs for the bugs in the first review

- **Its bug 1 isn't only the note.** In the finished game at 667 by 375, with Cut in hand, a tap on the almanac at (60, 90) cuts H1.
- **Its bug 4 reaches other sizes.** In the finished game at 375 by 667, the goal ends 10 px beyond the edge, and the Sound button 5 px. At 568 by 320 the bar is wider than the screen even in a new game, and 30 of Lead's 44 px are off it.

### Tried, with nothing found

- Other gorges, through the rules and not the page. A player who did only what the keeper asked finished each of 60 gorges, in 29 to 38 years. In those and in 270 games with random jobs mixed in, no job that she asked for was refused. Nor did Prop up run out of red roots while bamboo could still have kept one from snapping and dying that year.
- Storage that's full or blocked. The page says that it couldn't save, and play goes on. Ctrl+Z leaves an unreadable save alone.
- Resizing, reloading and opening a second tab during a film, and a film with the sound on, which ran without an error but wasn't heard.
- The game's keys behind the album and the help, Caps Lock, the right and middle buttons, a drag let go over the bar, and a button held down while a photo opens.
- A window of 1920 by 500, dark mode and larger type. At none of 17 sizes does "Start again" lie under "Start in a new gorge". On a processor slowed four times, Prop up took under 30 ms with up to 13 roots at risk.
