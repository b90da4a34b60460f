# Reviews

## 2027-01-09, at 32a57cf

**No bug found.**

### What I tried

All of this was on the built page, in Chromium. The named saves are in site/src/old_saves.

- **115 whole reigns, played with the buttons** (8,829 moves), beside a new model that takes only the luck and the temperaments from the page. They agreed on every price, warning, seal, lesson, succession, case file and accuser, including 59 dead-end warnings and 9 caps. The seeds included 0 and 4294967295.
- **A reign of 168 weeks.** It loads in a quarter of a second, and its last move takes about 50 ms.
- **Doing things twice:** double clicks on "Crown a new king" and "Give up the crown", Enter pressed over and over, and treatments pressed in two tabs at once. Nothing was done twice, and the tabs agreed.
- **Saves** that are cut short, lack a move or have impossible moves, and storage that's full or blocked. Each gave a notice.
- **A tab left open on the build from before the cheaper floss.** It doesn't overwrite a reign that has a new flossing, as the last closing note feared. It plays on, and says that it couldn't save.
- The record's paging and sorting, a dossier, some memoirs, dark mode, and widths from 360 to 1920 pixels.

`stet test --browser` fails one test of 174, at desk/downfall.tests:43. The page looks right, but with the book's drop capital Chromium gives its text as "Ireigned for…".

### For the owner to decide

None of these breaks a written rule, but each could hurt a player.

1. **Should "On to week N" warn of a dead end, as confessing does?** Load the first 73 moves of minutes.json, and X-ray week 18. "On to week 21" has no warning, and the case file says that the evidence wouldn't prove week 18. Carry on, and it floats up to a blame screen where every verdict ends the reign. He knew that it was coming, and confessing would have left him a verdict that he could survive.
2. **Is one verdict ahead far enough for the confession's warning?** Load the first 62 moves of inquiry.json, and X-ray week 16. Confessing has no warning, but its one safe verdict, spitting Lockjaw out, leaves 7 Majesty. Week 15 then floats up, and every verdict is fatal. Without confessing, he could have reached week 18's briefing.
3. **Should a player be able to get an unreadable save back?** Save a reign with a new flossing, open it once on the earlier build, as after a rollback, and give an order. Back on today's build he's in week 1, and his record of 17 is 0. One character cut off a save does the same. There's a notice, and the text is kept under "reign.unread", but the page never offers it again.
4. **Should the moves after a refused one be kept?** Take the 14th move out of inquiry.json, and it opens in week 5 with a notice. The next move erases the other 55, and no copy is kept.
5. **Does damage that can't be seen matter?** The first 2 moves of cover_up.json, with the seed changed to 5, open as another reign. The whole save without "longest" gives the record as 7, and not 17. Neither has a notice, as README.md says.
