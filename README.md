# The Shark's Cabinet

This is a political comedy that you play in a browser. You are the shark king, your ministers are your teeth, and behind each one stands a row of deputies who watch what you do to it.

Each week you give an order about a crisis, and then a verdict, which hands out the credit or the blame. Scandals cost you Majesty, unless a scapegoat soaks them up by being spat out, retired with a gold crown or swallowed. But those who watch learn to demand written orders, keep copies or hide bad news. Once somebody can prove that a disaster was yours, you fall, and everyone publishes their memoirs.

## Running it

You need Stet, and Node 22.15 or later. Stet's pages are experimental, and this one has only been tried in Chromium.

    stet run --watch    # serves it at http://127.0.0.1:8080
    stet test           # runs the tests
    stet prove          # proves the claims
    stet release        # writes the site to site/dist

## A first week

Everyone's first reign has the same luck, so it can go just like this. Later reigns are dealt at random.

1. The crisis is the Surfer Misunderstanding, and Fluoride is picked to handle it. Press "Blame the dolphins". It's a disaster, and the headline is "Dolphins Have Better Lawyers".
2. Each button now says what it costs and who will learn from it. Owning up would cost 21 of your 60 Majesty, so press "Spit Fluoride out", which costs 3.
3. Plaque moves forward into the post. Rootwell and Bicuspid were watching, and will now demand written orders.
4. Press "On to week 2".

You can click any tooth to see what it has seen. "How to reign", on the page, gives the main numbers and what teaches each lesson.

## What is proved, and what is only tested

The rules below are proved for every reign and every move, apart from those that are listed as only tested. The proofs cover how ministers succeed and learn, what each move does, when a reign ends, what the king is warned of, what's kept from him, and how a save replays. They have three gaps.

- They stop at the rules. What the page says and draws, that each button makes its move, and how a save's text is stored and read are only tested.
- Most numbers are only tested, as are the luck, the odds and which tooth has which temperament. The proved ones are the dentist's prices, the three weeks of a cover-up, the sightings that a lesson takes and the exhibits that a proof takes.
- Nothing proves that the game can't crash or hang.

The tests compare whole reigns, move by move, with a plain model that takes only the luck and the temperaments from the game. They replay five stored saves, play four reigns with the buttons while reading the page back, and open it at generated positions and damaged saves. They also check the memoirs and the record against what really happened, and the fit at 360 pixels. No test covers the animations, the colors or most of the jokes.

## The rules

Those in bold must always hold, whatever else changes.

### Ministers

- **A vacant post goes to the next deputy in its row, and dismissed ministers never return,** even as deputies. The rest of the row moves up, and a post changes hands in no other way.
- **Precautions come only from what was witnessed.** A verdict or a flossing is seen by the minister's row. The other ministers also see a swallowing, a handler spat out and blame that fails to stick.
- A tooth adopts a precaution, in office or before it, once it has seen the lesson often enough, and never gives it up. The nervous need to see it once, the steady twice and the dim three times.
- An order is written exactly when its handler demands that. The handler then holds it, and so does each minister who was keeping copies.
- **Blame fails to stick to anyone who holds your written order for the act,** or a copy of it, and sticks to anyone else. A holder can't even be swallowed, and trying costs no crown and no meal.
- Only a handler who hides bad news buries a disaster. It passes for a triumph until it floats up three weeks later, unless the king confesses it or falls first.

It's only tested that a row never runs out, and that the tooth which grows at the back knows nothing of what came before.

### Majesty and the fall

- Until he falls, the king can make any move that's due and that he can afford. No move changes a reign afterward.
- A triumph earns its credit, or half if he gives a medal, up to 100 Majesty.
- A disaster costs its scandal, less what a dismissal soaks up, with every medal counted. A scandal grows by 1 each week, by 6 if it floated up and by 6 if the blame fails to stick.
- A reign ends exactly when a known disaster can be proved. Proof is a former minister's copy of the signed order, or any two lesser exhibits, each of which is a former minister's minutes or the king's boast of having taken the credit. If his Majesty runs out, an inquiry proves the disaster that's in the news, which may be an old cover-up.
- Nobody can testify from inside the king, and an original order never leaves him. So while he reigns, nobody who was spat out or retired has his signature on a known disaster.
- An order, credit or a swallowing never ends a reign on the spot.

### The dentist, and confessing

A triumph is *doubtful* if its handler hid bad news when the order was given. It stays so until it's X-rayed, or the week comes in which it would float up.

- After any verdict, and before carrying on, the king may have one treatment a week. He needs more Majesty than it costs, and **no treatment ever ends a reign.**
- An X-ray of a doubtful triumph costs 3 Majesty, and tells him alone the truth. A disaster that it finds stays buried, and is a cover-up like any other if it floats up.
- Flossing a sitting minister who has copies costs 1 Majesty, and is a lesson in hiding bad news for their row, including them. An original still protects its handler, and they go on copying later orders.
- Capping a former minister who has papers at large costs a gold crown, and teaches nobody anything. Their papers stop being evidence for good. The swallowed have none at large.
- A flossing or a cap takes all of its patient's copies, and nobody loses one in any other way. A copy of a triumph's order counts too, or the buttons would give a cover-up away.
- After any verdict he may also confess the disasters that he has found, one after another. Each makes the front page at once, and never floats up. His boast stops being evidence, but he falls if the rest proves it. Otherwise he hands out the blame at this week's price, without the 6 for a cover-up, and the week goes on from where it was.

These are only tested:

- **The price on a treatment's button is what pressing it costs.** One that he can't have says only why.
- A treatment's result takes the verdict's place on the desk, with one of the dentist's four lines about it.

### What the king is told

- **Until he falls, nothing tells a buried disaster from a real triumph, unless he has X-rayed it.** His choices and their warnings are the same for both. That the page draws only what he's told is only tested, and a determined player could work the truth out from the save's seed.
- The case file lists each doubtful triumph and each disaster that he has found, with its week to float up, and whether the evidence now out would prove it. A verdict that would complete such a proof names the order's week.
- **No reign ends on a move that gave no warning.** When an order is due to float up with its proof out, "On to week N" says that it *will* end the reign if that's a found disaster, and *may* if it's a doubtful triumph. Every warning of a fall comes true, except a "may" about a triumph that was real.
- **A verdict that ends the reign gives the same reason as the last front page.** Both tell of the oldest disaster that can be proved, by its papers if they're enough, and otherwise by the inquiry.
- **Confessing and carrying on warn of a dead end exactly when they lead to one,** which is a blame screen on which every verdict that he can afford ends the reign. Carrying on supposes that a doubtful triumph will float up, whatever the truth. He may still press either button.
- When every choice on a blame screen would end the reign, it names the ministers whose blame could save it.
- A saving cap is one that he can have now, and that would by itself undo the proof for the order that's due next week. Every other treatment that he can have says that it rules those caps out, even before the week's crisis, and he may still press it. That they're named in the order in which they left is only tested.
- A cap or a flossing says that its papers could never be evidence exactly when they're all about real triumphs that aren't doubtful. That this plain remark comes before any warning is only tested.

The warnings have three limits.

- They look only one verdict ahead, so he may be doomed after a verdict that he survives.
- A treatment's button doesn't warn when its fee makes a dead end.
- A cap that undoes a proof may still leave a dead end.

### The papers and the memoirs

All of these are only tested.

- A briefing's figures are for taking the credit for a triumph, and for owning up to a disaster at once.
- The Cabinet record lists the evidence at large in every row that doesn't say "Triumph". It says "Buried" of a disaster that the king has found, and after the fall of every buried one.
- A found disaster isn't counted among those that are half proved, that a minister has copies about or that they'd leave with evidence of.
- A former minister's dossier leaves out the originals of their orders. Papers that the dentist took are listed as lost, and no memoir counts them.
- A handler's memoir reveals each disaster that they still have buried, oldest first. The king's own book counts those as triumphs, even if he had found them.
- An accuser is a former minister with papers at large about the disaster on the last front page, even if an inquiry proved it. Their book names it, its week, and whether they have minutes or a copy of the signed order.

### Saves

A save is a seed, a list of moves and the record for the longest reign. The browser keeps it, and its tabs share it.

- A save is replayed in order, with no move skipped, to its end or to just before its first refused move. The next move replaces the rest, keeps the record, and leaves a save that plays to its end.
- A move, an abdication or a crowning is dropped if another tab has changed the save since the player saw it. Otherwise a move that's allowed is added to the save.
- An abdication or a crowning needs a yes to a question. Only a finished reign can set the record.
- A flossing that's stored as "floss" costs 4 Majesty. The button's is stored as "cheap_floss", and a reign can have both.

These are only tested:

- **A sound save, once made, always replays as it was played.** So a change to the rules, their numbers, the luck or the order of the crises must leave earlier reigns as they were. old_saves.tests fails if a change rewrites one of the five in site/src/old_saves.
- A save with a refused move gets a notice that says which week the player is back in.
- A save that can't be read, as when it lacks its seed or its moves or has a word that isn't a move, starts the first reign with a notice. The next move puts its text under "reign.unread". A tab that already has a reign open keeps it, with no notice, and saves it again with its next move.
- A notice stays until it's dismissed, a move is made or a new reign starts. Dismissing it doesn't change the save, so it's back after a reload.
- A save with a changed seed or move is taken as sound if every move is still allowed, and one that lacks only its record opens with none.
- The page ignores a move within 0.4 seconds of the last, so that a double click makes only one.
- Abdicating discards a reign with no memoirs, and crowning a new king discards the memoirs. Nothing else on the page replaces a reign, and either question is withdrawn if another tab changes the save.

## The code

In site/src, rules/ has the game, with no vars or views, and words/ has the crises, the names and the memoirs. scene/ draws the shark and his dentist, desk/ has the week's decisions, and papers/ has the dossiers, the record and the handbook. game.stet holds the state, and gives the views the reign as the king has been told it.

Most claims stand on the function or the type that they're about. These files in rules/ are the places to start.

| File | What it has |
|-|-|
| brief.stet | The rules in SPEC.md, as proofs |
| reign.stet | What is always true of a reign. Its part play.stet says exactly what each move does |
| secrecy.stet | The proof that the king is told nothing of a cover-up |
| promises.stet | The proof that his warnings come true |
| rulebook.stet | The rules a second time, for the claims to use. It never runs |

rulebook.stet, the spec functions and the model in model.tests repeat the game on purpose, so keep them apart from it. A view's tests are beside it. They share the steps in player.tests, and the reigns in samples.tests and rules/playing.tests.

The page uses Stet's look, dialog, tooltips, icons and data_table. It leaves out toasts, since the aftermath of a move should stay until it's been read, and a notice about the save mustn't cover the desk. It leaves out shortcuts, since a turn has only a few buttons, and tabs, since the memoirs wrap over several shelves. The dentist's buttons open on the desk, and not in a dialog or a menu, so that the teeth and the case file stay in view.
