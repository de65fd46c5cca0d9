# Reviews

## 2027-01-09, after the Cut ticket

All of this was seen in Chromium, with a phone's size and touches emulated. Places are named as in TICKET.md. "Year 7" is its case 6, before the cut.

### Bugs, worst first

1. **On a small screen, a root's note hides the bridge, and a tap on the note works on a root under it.**
   - *Input:* Year 7 at 375 by 553, about what a small phone's browser leaves for a page. Tap Bamboo and then D6. Tap Cut, and then the note, at (188, 239).
   - *Right:* The roots and their markers stay in view, since "markers show where it can be used". A tap on a panel cuts nothing.
   - *Seen:* The note covers the whole deck, and stays there when the tool is changed. The last tap cuts D4, which can't be seen, and the goal goes to "The banks aren't joined". It's the same at 360 by 560. With a mouse at 800 by 600, pointing at D4 hides D2 to D6. At 667 by 375, a long note hides much of the lowest row.
2. **Cut can take a root that wasn't clicked, and a double click can take two.** Both inputs are at 1280 by 800.
   - *Input:* In year 1, lead D1 and H1. In year 2, lead D2 and the brace from H1's east end to D1's east end. In year 4, press 6 and click D1's wood near its east end, at (351, 397).
   - *Right:* D1 is refused, since D2 lives by it, and "a refused job says why and costs nothing". That's what a click 6 px to the west gets.
   - *Seen:* The brace is cut, and a day is spent.
   - *Input:* Open the first 20 years of site/src/rules/golden/finished_game.json. Press 6, and double-click D4's wood at (602, 415).
   - *Right:* D4 goes, since a cut takes "the chosen root alone". The second click finds its place empty, as it does on D4's middle.
   - *Seen:* The brace above D4's west end goes too, and two days are spent. Undo brings it back, but only until the year passes.
3. **On a phone held sideways, the year's report covers half of the deck.**
   - *Input:* At 667 by 375, let year 6 of case 5 pass, and close the child's photo. Tap Bamboo and then D3, which is red.
   - *Right:* The deck and its marks can be seen, and D3 gets bamboo, as at 390 by 800 and 844 by 390.
   - *Seen:* The report lay over D1 to D4 for about six seconds, and the tap did nothing.
4. **On a phone that's 360 px wide, the goal runs off the screen.**
   - *Input:* Year 7 at 360 by 560 or 360 by 640.
   - *Right:* The waiting party's load and the Sound button are whole.
   - *Seen:* The goal ends 19 px beyond the edge, so the load reads "70 k", and part of the Sound button is cut off.

### For the owner to decide

- **A root that others live by can't be cut.** README.md asks about this. In year 6 of case 5, only 4 of the 14 roots have Cut's marker, and getting rid of H1 takes five cuts. The ticket names no such limit.
- **An old tab can replace a newer game.** A tab with the release from before Cut showed year 6, while a game in year 8 with a cut in it was saved. It warned that the save couldn't be read, and one press of P put its year 6 in that game's place. After a rollback, such a save opens as year 1, with the same warning. The text is kept under "diary.unread", but nothing on the page brings it back.
- **Close, in the help, lies over "Let the year pass".** A quick double click is ignored. But at 390 by 800, a second tap about half a second later passed a year, which can't be undone.

### Tried, with nothing found

- A separate model of the rules was compared with the page at about 1,300 steps of random games in the first gorge, with 371 cuts and 148 props. They agreed on which jobs were done, Prop up's root, the counts at risk, the load borne, the warning of a break, and the notes' figures.
- Two tabs cutting the same root, undoing each other's cut, and working while the other's film plays.
- Holding Enter or Space on "Let the year pass", and using the keys after Prop up or Undo has disabled itself.
- Empty and misshapen saves, the largest seed, and a save of over 1,000 years, which opened in under a second.
