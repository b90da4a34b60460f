# The Shark's Cabinet

A political comedy in HTML and SVG. You are the shark king, your ministers are your teeth, and behind each one stands a row of deputies who watch what you do to it.

Each week, choose who handles the crisis and give an order. Then hand out the credit or the blame. A scapegoat can be spat out, retired with a gold crown or swallowed, and each button says what it costs and who will learn from it. Witnesses learn to demand written orders, keep copies or hide bad news, and you can click any tooth to see what it has seen. Once somebody can prove that a disaster was yours, everyone publishes their memoirs. "How to reign", on the page, has the numbers. The reign is saved in the browser.

    stet run --watch    # serves it at http://127.0.0.1:8080
    stet test           # runs the tests
    stet prove          # proves the claims
    stet release        # writes the site to site/dist

It's written in Stet, whose pages are experimental, and it has only been tried in Chromium. Running it and testing it need Node 22.15 or later.

## The rules, and how they're checked

These are **proved** of every move that returns (`Reign.play` and `Reign.downfall`, in site/src/rules/reign.stet).

- **A vacant post goes to the next deputy in its row,** and a post changes hands in no other way.
- **Dismissed ministers never return,** even as deputies.
- **Precautions come only from what was witnessed.** A tooth's precautions change only through an event that teaches that precaution. The tooth was in that row at the time, or was a minister and the event was a loud one. Which deeds are loud, what each teaches, and that witnesses do learn are only tested.
- **Blame fails to stick to anyone who holds your written order for the act.** They're never dismissed over it, and anyone else who's blamed is. Working out who holds an order is only tested.
- **A reign ends only over a disaster that's publicly known,** and no move changes it afterward. Adding up the evidence, and so just when it ends, is only tested.

The rest is **only tested**: the odds, the costs, cover-ups, saving, the memoirs and all that's drawn. Random whole reigns are compared, move by move, with a plain model in which each tooth stands in a queue and carries its own papers. Page tests read back the figures, the lists and the teeth's places. No test covers the animations.

## Where the brief was silent

- **What counts as proof.** Nobody can testify from inside the king, and original orders never leave him. Proof is a former minister's copy of a signed order, or any two of the lesser exhibits: a former minister's minutes, or your having taken the credit. If your Majesty runs out, an inquiry proves the latest disaster.
- **A copy of a written order protects its holder** just as the original does, even from being swallowed.
- **Rows never run out.** A new tooth grows at the back, and knows nothing of what came before.
- **Ministers go on learning in office.** The nervous need to see a lesson once, the steady twice and the dim three times.
- **Everyone's first reign has the same luck,** and later ones are dealt at random. Abdicating discards a reign, with no memoirs and no record.

## The code

In site/src, rules/ has the game, with no vars or views, and words/ has the crises, the names and the memoirs. scene/ draws the shark, desk/ has the week's decisions, and papers/ has the dossiers, the record and the handbook. game.stet holds the state.

A save is a seed and a list of moves, which is replayed when the page loads. So a change to the rules' numbers also changes any reign that was saved before it.

The page uses Stet's look, dialog, tooltips, icons and data_table. It leaves out toasts, since the aftermath of a move should stay until it's been read; shortcuts, since a turn has only a few buttons; and tabs for the memoirs, since the books wrap over several shelves and aren't a single row.
