# Reviews

## 2027-01-09, at 32a57cf

**No bug found.**

### What I tried

All of this was on the built page, in Chromium. The named saves are in site/src/old_saves.

- **115 whole reigns, played with the buttons** (8,829 moves), beside a new model that takes only the luck and the temperaments from the page. They agreed on every price, warning, seal, lesson, succession, case file and accuser, including 59 dead-end warnings and 9 caps. The seeds included 0 and 4294967295.
- **A reign of 168 weeks.** It loads in a quarter of a second, and its last move takes about 50 ms.
- **Doing things twice:** double clicks on "Crown a new king" and "Give up the crown", Enter pressed over and over, and treatments pressed in two tabs at once. Nothing was done twice, and the tabs agreed.
- **Saves** that are cut short, lack a move or have impossible moves, and storage that's full or blocked. Each gave a notice.
- **A tab left open on the build from before the cheaper floss.** It doesn't overwrite a reign that has a new flossing, as the last closing note feared. It plays on, and says that it couldn't save.
- The record's paging and sorting, a dossier, some memoirs, dark mode, and widths from 360 to 1920 pixels.

`stet test --browser` fails one test of 174, at desk/downfall.tests:43. The page looks right, but with the book's drop capital Chromium gives its text as "Ireigned for…".

### For the owner to decide

None of these breaks a written rule, but each could hurt a player.

1. **Should "On to week N" warn of a dead end, as confessing does?** Load the first 73 moves of minutes.json, and X-ray week 18. "On to week 21" has no warning, and the case file says that the evidence wouldn't prove week 18. Carry on, and it floats up to a blame screen where every verdict ends the reign. He knew that it was coming, and confessing would have left him a verdict that he could survive.
2. **Is one verdict ahead far enough for the confession's warning?** Load the first 62 moves of inquiry.json, and X-ray week 16. Confessing has no warning, but its one safe verdict, spitting Lockjaw out, leaves 7 Majesty. Week 15 then floats up, and every verdict is fatal. Without confessing, he could have reached week 18's briefing.
3. **Should a player be able to get an unreadable save back?** Save a reign with a new flossing, open it once on the earlier build, as after a rollback, and give an order. Back on today's build he's in week 1, and his record of 17 is 0. One character cut off a save does the same. There's a notice, and the text is kept under "reign.unread", but the page never offers it again.
4. **Should the moves after a refused one be kept?** Take the 14th move out of inquiry.json, and it opens in week 5 with a notice. The next move erases the other 55, and no copy is kept.
5. **Does damage that can't be seen matter?** The first 2 moves of cover_up.json, with the seed changed to 5, open as another reign. The whole save without "longest" gives the record as 7, and not 17. Neither has a notice, as README.md says.

## 2027-01-09, second review, at a938b3d

**No bug found.**

### What I tried

I looked where the review above didn't, on the released page in Chromium.

- **The papers and the memoirs of 167 whole reigns** (13,459 moves, up to 33 weeks), beside a new model that takes the names and the luck from the page, and the temperaments' formula from the code. They agreed on 17,981 dossiers, 10,795 rows of the record, 2,593 memoirs, what each tooth is drawn carrying, who's lit as a witness, the case file's opening lines and the weeks on the dentist's buttons.
- **The odds.** The 1,900 orders whose buttons gave odds went wrong about as often as they said.
- **Double clicks and taps that land on something else:** on "Cling on", "Give up the crown", "Close" and "Dismiss", at 360 to 1920 pixels, and on "Crown a new king" with its "Long live the king" opening under the pointer. None made a move or lost the memoirs. A second tap after a wait of 0.45 seconds does count, and gave an order.
- **Tabs that fall behind:** one brought back by Back, a frozen one, and one with the record or a book open while another crowns a king. Each caught up. Moves made while saving failed were all saved once it worked again.
- **A whole reign by keyboard,** high contrast, 320 pixels, a phone on its side, and saves with huge numbers or deep nesting.

### For the owner to decide

None of these breaks a written rule. The first could cost a player the reign.

1. **Should an X-ray warn when it gives up the only way out?** Load save A, below. "On to week 9" may end the reign, and the dentist offers "X-ray week 6" with no warning. Press it. The week's treatment is gone, and both moves that are left, carrying on and confessing, end the reign, at 49 Majesty with two crowns. "Cap Chatter" would have saved him. A signed copy was out, so nothing that the X-ray could show would have helped.
2. **Should the page say who holds the proof of a disaster that he has found?** Load the first 21 moves of cover_up.json, and X-ray week 4. The case file says that the evidence now out would prove it. But the record's "Evidence at large" is blank for week 4, and Enamel's dossier leaves it out of "Has copies about these disasters", though Enamel has the minutes. README.md gives the dossier's rule, and not the record's.
3. **Should a cap say when it can do no good?** Load save B. "Cap Overbite" says that their papers from weeks 4 and 5 stop being evidence, and takes a gold crown. Neither week is a disaster or doubtful, so those papers could never be evidence, and saying so would give no cover-up away.
4. **Which ending should be told when a verdict brings both an inquiry and a proof?** Load the first 62 moves of signed_copy.json. "Spit Twinge out" says "You couldn't stop an inquiry", but the last front page has no inquiry, and tells of the minutes of week 14. It can go the other way too: in one reign the page told of an inquiry, and a minister who had just left with a signed order for a later disaster wrote no accusation. One of the two happened in 7 of the 167 reigns.

To load one of these, store it under "reign" in the page's local storage.

    A: {"seed":2089967836,"moves":[{"order":["timid","tides"]},{"blame":["defense","spit"]},"carry_on",{"order":["timid","surface"]},{"blame":["food","spit"]},"carry_on",{"order":["bold","tides"]},{"blame":["treasury","swallow"]},{"cheap_floss":"defense"},"carry_on",{"order":["sharkish","treasury"]},{"blame":["treasury","gild"]},"carry_on",{"order":["timid","food"]},{"blame":["food","spit"]},"carry_on",{"order":["sharkish","surface"]},"take_credit","carry_on",{"order":["timid","treasury"]},{"give_credit":"defense"},{"cheap_floss":"surface"},"carry_on",{"order":["bold","tides"]},{"blame":["defense","spit"]}]}
    B: {"seed":3774703581,"moves":[{"order":["timid","food"]},{"blame":["tides","swallow"]},"carry_on",{"order":["bold","treasury"]},"take_credit","carry_on",{"order":["sharkish","tides"]},"take_credit","carry_on",{"order":["timid","treasury"]},"take_credit","carry_on",{"order":["timid","food"]},{"give_credit":"food"},{"cheap_floss":"treasury"},"carry_on",{"blame":["tides","gild"]}]}
