# The Shark's Cabinet

A political comedy in HTML and SVG. You are the shark king, your ministers are your teeth, and behind each one stands a row of deputies who watch what you do to it.

Each week, choose who handles the crisis and give an order. Then hand out the credit or the blame. A scapegoat can be spat out, retired with a gold crown or swallowed, and each button says what it costs and who will learn from it. Witnesses learn to demand written orders, keep copies or hide bad news, and you can click any tooth to see what it has seen. The Royal Dentist can help you to get ahead of a cover-up. Once somebody can prove that a disaster was yours, everyone publishes their memoirs. "How to reign", on the page, has the main numbers. The reign is saved in the browser, and its tabs share it.

    stet run --watch    # serves it at http://127.0.0.1:8080
    stet test           # runs the tests
    stet prove          # proves the claims
    stet release        # writes the site to site/dist

It's written in Stet, whose pages are experimental, and it has only been tried in Chromium. Running it and testing it need Node 22.15 or later.

## Warnings, the dentist and confessing

A triumph is **doubtful** if its handler hid bad news when the order was given. It stays so until it's X-rayed, or the week comes in which it would float up.

- **The case file** lists each doubtful triumph and each buried disaster that the king has found, with its week to float up, and whether the evidence now out would prove it.
- **A verdict that would complete such a proof** says so on its button, and names the orders' weeks.
- **"On to week N"** warns when the one that's due has its proof out. It *may* end the reign if that's doubtful, and *will* if it's been found.
- **Otherwise it warns of a dead end,** if the one that's due wouldn't end the reign by floating up, but every verdict that he could then afford would, whoever is blamed. It says so of a doubtful triumph whatever the truth.
- **The Cabinet record** lists the evidence at large in every row that doesn't say "Triumph". That includes those that say "Buried", before the fall or after it.

After any verdict, and before carrying on, the king may have **one treatment a week** from his dentist, a cleaner wrasse. He must have more Majesty than it costs, so none can end his reign.

- **An X-ray of a doubtful triumph costs 3 Majesty,** and tells him alone the truth. A disaster that he finds stays buried, proves nothing yet, and floats up on time.
- **Flossing a sitting minister who has copies costs 1 Majesty,** and destroys them all. An original order still protects its handler, and they go on copying later orders. Their row alone, including them, sees one lesson in hiding bad news.
- **Capping a former minister who has papers at large costs a gold crown.** Their papers stop being evidence for good, they're no accuser, and nobody learns anything.

**A treatment warns when it rules out a saving cap.** That's a cap that he can have now, and that would by itself undo the proof for the order that's due next week, doubtful or found. Every other treatment that he can have names those former ministers, in the order in which they left, and that order's week. It does so before the week's crisis too, and he may still press it.

**A cap or a flossing says when its papers could never be evidence,** which is when they're all about triumphs that aren't doubtful. That's a plain remark, and comes before any warning. A treatment that he can't have says only why.

After any verdict he may also **confess** any disasters that he has found, one after another. Each makes the front page at once, and he hands out the blame at this week's price, without the 6 for a cover-up. His boast stops being evidence, but he falls if the rest proves it. It never floats up again, and the week goes on from where it was.

The confess button **warns of a dead end**. If he'd survive the confession itself, but none of the verdicts that he could then afford, whoever is blamed, it adds "No verdict could then save you." He may still press it.

**Both dead-end warnings look only one verdict ahead.** If confessing or carrying on has no warning, any blame screen that it leads to has a verdict that he can survive. He may still be doomed after that verdict.

These must always hold:

- Until the king falls, nothing on the page tells a buried disaster from a real triumph, unless he has X-rayed that one.
- No reign ends on a button that gave no warning, and no treatment ever ends one.
- The price on a treatment's button is what pressing it costs.
- A confession that has no warning always leaves the king a verdict that he can survive, and one that warns of a dead end never does.
- Carrying on with no warning never leads to a blame screen on which no verdict can save him.
- A verdict that ends the reign gives the same reason as the last front page.
- A reign without the dentist plays exactly as it did before there was one.

## The rules, and how they're checked

The rules below are **proved** for every reign and every move. They share three gaps:

- **The proofs stop at the rules.** That the page draws their answers, that each button shows its price and makes the right move, and that the browser stores the save are only tested.
- **Most of the numbers are only tested:** an order's credit and scandal, what a dismissal soaks up, the number of crowns and the wait between swallowings. So are the luck, the odds and which tooth has which temperament.
- **Nothing proves that the game can't crash or hang.**

The ministers:

- **A vacant post goes to the next deputy in its row,** the rest of the row moves up, and a post changes hands in no other way.
- **Dismissed ministers never return,** even as deputies.
- **Precautions come only from what was witnessed.** A verdict or a flossing is seen by the minister's row. The other ministers also see a swallowing, a handler spat out and blame that fails to stick. A tooth adopts a precaution exactly when it has seen the lesson as often as its temperament needs, and never gives one up.
- **Blame fails to stick to anyone who holds your written order for the act,** and sticks to anyone else. Blaming a holder costs the whole scandal and more, but no crown and no meal.
- **An order is written exactly when its handler demands that.** The handler then holds it, and so does each minister who was keeping copies, unless they're flossed.
- **While the king reigns, nobody who was spat out or retired has his signature on a known disaster.** Only a copy can leave with a minister and become evidence. That a former minister's dossier leaves out the originals of other orders is only tested.
- **Only a handler who hides bad news buries a disaster.** It floats up on time, unless the king confesses it or falls first.

The king:

- **A reign ends exactly when a known disaster can be proved** (see "What counts as proof", below), and no move changes it afterward. An order, credit, a swallowing or a treatment never ends it on the spot, though credit that he took for a buried disaster counts against him when that floats up.
- **Until then, he can make any move that's due and that he can afford.** A triumph earns its credit, or half if he gives a medal, up to 100 Majesty. A disaster costs its scandal, less what a dismissal soaks up, with every medal counted.
- **Treatments and confessions are open when the section above says, and at its prices,** or at 4 for an old save's flossing. An X-ray tells the truth about one order. A flossing or a cap takes all of its patient's copies, and nobody loses one in any other way. A confession puts its disaster in the news, without the 6 for a cover-up, and his boast stops being evidence.

What he's told:

- **No reign ends on a move that had no warning.** Every warning that a move ends the reign comes true, except a "may" about a triumph that was real.
- **A verdict that ends the reign foretells the ending that follows.** That's of the oldest disaster that can be proved, by its papers if they're enough, and otherwise by the inquiry. The words for each, on the button and the last front page, are only tested.
- **The case file lists exactly the doubtful triumphs and the disasters found,** and a verdict names exactly those whose proof it completes.
- **A confession warns of a dead end exactly when he would survive it, but no verdict after it.** One with no warning always leaves him a verdict that he can afford and survive.
- **Carrying on with no warning never leads to a blame screen that he can't survive.** When it warns of a dead end, and the order does float up, he still reigns but no verdict can save him.
- **A treatment names exactly the caps that would undo next week's proof,** unless it's one of them. The order of the names is only tested.
- **Papers are called harmless exactly when they're all about real triumphs that aren't doubtful.**
- **The blame screen names exactly the ministers who could save him,** and only when every choice on the screen would end the reign. That too looks just one verdict ahead.
- **Until he falls, nothing that he's told gives away a buried disaster that he hasn't X-rayed.** His choices, their warnings and the case file's list are the same as if it were a triumph. That the page draws only what he's told is only tested, and a determined player could work the truth out from the save's seed.

Saving:

- **A save is replayed in order, with no move skipped,** to its end or to just before its first refused move. The next move replaces the rest, keeps the record, and leaves a save that plays to its end.
- **A decision changes only the reign that it was made about.** A move, an abdication or a crowning is dropped if another tab has changed the save since the player saw it. Otherwise a move that's allowed is added to the save. The page also ignores a move within 0.4 seconds of the last, so that a double click makes only one.
- **An abdication or a crowning needs a yes to a question,** and only a finished reign can set the record. What the question says, that it's withdrawn, and that the page replaces a reign in no other way are only tested.

The claims are in site/src/rules: most in reign.stet, those on warnings in forecast.stet and threats.stet, and those on saves in save.stet. The one on asking first is in app.stet. They use rulebook.stet, which states the rules a second time and never runs.

The rest is **only tested**: reading a save's text, the notice about a damaged one, the rest of what the buttons and the case file say, the dossiers, the memoirs and all that's drawn.

- Whole reigns, with the dentist and without, are compared move by move with a plain model, including their dead ends, saving caps, harmless papers, endings and flossings at both prices. It takes only the luck and the temperaments from the game, and has its own numbers, calendar, medals and papers.
- Four whole saves are kept in site/src/old_saves, one for each way of falling. Every move must still be allowed and turn out as it did, and the page must show the same end. These and the model are what check that a reign without the dentist plays as it always has. A fifth has flossings at the old price, and is checked in the same way.
- Two of the first four are played with the buttons, and the figures, the headlines and the teeth are read back at every move. So are two reigns with the dentist, where his buttons, the Majesty that they charge and the last move's warning are read too. Other page tests read the briefings, the dossiers and the record, and check the fit at 360 pixels.
- The page is opened at generated positions, and what it says of saving caps, harmless papers and a fatal verdict's reason is compared with what follows when the moves are played.
- Generated saves have a move dropped, doubled, swapped or replaced, or are cut short, and the page's position and notice are read back.
- On generated reigns, each book's revelations and the record's outcomes are compared with what's really buried, and each accusation and the record's evidence with who left with which papers.
- No test covers the animations, the colors, or most of the jokes' wording.

## Saves

A save is a seed, a list of moves and the record, and it's replayed when the page loads. The page never shows a position that the player didn't reach by the saved moves, and if it can't load them all, it says so.

- **A save with a refused move** opens just before that move, and keeps its record. A notice says which week the player is back in.
- **A save that can't be read,** which includes one without its seed or its moves, or with a word that isn't a move, starts the first reign, with a notice that the reign and the record couldn't be read. The next move puts its text under "reign.unread". A tab that already has a reign open keeps it, with no notice, and its next move saves it again.
- **A notice stays** until it's dismissed, a move is made or a new reign starts. Dismissing it doesn't change the save, so it's back after a reload.
- **Some damage can't be seen.** A save with a changed seed or move is taken as sound if every move is still allowed, and one that lacks only its record opens with none.

Treatments and confessions are saved as moves, and are open to reigns that began before the dentist came. A build from before then can't read a save that has one.

**A flossing that was saved when the price was 4 still costs 4,** and still needs more than 4. Every new one costs 1, even in a reign that has some of the old. They're stored as "floss" and "cheap_floss", so a build from before the new price can't read a save that has a new one.

**A rule for every later change: a sound save, once made, always replays as it was played.** So a change to the rules, their numbers, the luck or the order of the crises must leave reigns that were saved before it as they were. old_saves.tests fails if a change rewrites one of its five.

## Where the brief was silent

- **What counts as proof.** Nobody can testify from inside the king, and original orders never leave him, even when their handler is dismissed. Proof is a former minister's copy of a signed order, or any two of the lesser exhibits: a former minister's minutes, or your having taken the credit for a disaster that you haven't confessed. If your Majesty runs out, an inquiry proves the disaster that's in the news, which may be an old cover-up.
- **After the fall, every buried disaster is told.** Its handler's memoir reveals it, oldest first, and the Cabinet record calls it "Buried". It proves nothing, and the king's own book still counts it as a triumph, even if he had found it.
- **An accuser's book names the disaster on the last front page,** its week, and whether its author has minutes or a copy of the signed order. That goes for a former minister with minutes of it even if it was an inquiry that ended the reign.
- **A copy of a written order protects its holder** just as the original does, even from being swallowed.
- **A scandal grows** by 1 each week, by 6 if it floated up and by 6 if the blame fails to stick. A briefing's figures are for taking the credit for a triumph and for owning up to a disaster at once, as it says.
- **A copy of any order is a paper** that the dentist can floss or cap, even if the order was a triumph. Otherwise his buttons would give a cover-up away. The swallowed have no papers at large.
- **A cap takes the papers away,** as a flossing does, so the dossier lists them as lost, and the memoir no longer counts them.
- **A disaster that's been found is still a secret.** The case file lists it by itself, and it isn't counted among those that are half proved, that a minister has copies about or that they'd leave with evidence of. If it floats up, it's a cover-up like any other.
- **A treatment's result takes the verdict's place on the desk.** The dentist has four lines for each treatment, and says one at a time.
- **Rows never run out.** A new tooth grows at the back, and knows nothing of what came before.
- **Ministers go on learning in office.** The nervous need to see a lesson once, the steady twice and the dim three times.
- **Everyone's first reign has the same luck,** and later ones are dealt at random.
- **Abdicating and crowning a new king both ask first.** One discards a reign, with no memoirs and no record, and the other discards its memoirs. If another tab changes the save while the question is open, it's withdrawn.

## The code

In site/src, rules/ has the game, with no vars or views, and words/ has the crises, the names and the memoirs. scene/ draws the shark and his dentist, desk/ has the week's decisions, and papers/ has the dossiers, the record and the handbook. game.stet holds the state, and gives the views the reign as the king has been told it.

The page uses Stet's look, dialog, tooltips, icons and data_table. It leaves out toasts, since the aftermath of a move should stay until it's been read, and the notice about a save, which is the look's alert, mustn't cover the desk's buttons while it waits for a move; shortcuts, since a turn has only a few buttons; and tabs for the memoirs, since the books wrap over several shelves and aren't a single row. The dentist's buttons open on the desk, and not in a dialog or a menu, so that the teeth and the case file stay in view.
