# Loki Invents the Net

This is a puzzle for one player, which runs in a browser. You are Loki, and the gods hunt you for nine nights. Each night you imagine traps, to learn which of your shapes could slip them, but each trap leaves a clue in the ashes of your fire. Each morning the gods build a trap from what they have found, and you flee in a shape that you hope they haven't allowed for.

Win or lose, their traps become 24 everyday tools for you to collect, and your flight becomes an illustrated story that you can print.

## Running it

You need Stet, and Node 22.15 or later. Run this in the project's folder, and open http://127.0.0.1:8080.

    stet run --watch

### A first night

With that command running, and no game saved in your browser yet, try this.

1. Open http://127.0.0.1:8080/?road=2027. The page shows How to play. Choose **To the fire** to close it.
2. Under "Imagine a trap", choose the **bast rope**, **river stones**, **honeycomb** and **wicker gate**. The page says "The fire will leave the river stones, and the gods will learn that secret."
3. Choose **Imagine it**. Under "Ways out of here", the falcon, the mare and the hare are now "safe", and the fly is "not revealed".
4. Choose **Hare**, and then **Flee as a hare**.

The first morning is called "The hare slips the bast rope". The gods built the very trap that you imagined, with the stones "from your ashes, on the first night" and the rest "known of old". It gives the world the basket. **Run until nightfall** takes you to the second night.

## How to play

One whole game is a **saga**. It follows a **road**, which is a journey through nine places, from the House of Four Doors to Franang's Falls. There are a million roads, each with a number. A new saga picks one by chance, and nothing after that is left to chance.

You spend each night at a **camp**, which is one of those places and the eight parts that lie about there. Four shapes suit each place, and they are its **ways out**. You put a trap together on the **bench**, which is the panel headed "Imagine a trap". It appears in the **smoke** of your fire, where you see which shapes slip it.

1. **Imagine a trap** from a cord, a weight, a bait and a hinge. A shape that slips any one part slips the whole trap. You have time for three different traps a night.
2. **Mind the ashes.** Each trap leaves one part for the gods: the slowest to burn of those that they lack, or of all four if they lack none. The bench says which before you commit. That part becomes their newest, even if they had it already.
3. **Flee** by a way out that has slipped one of tonight's traps. It's rated "safe" if it slips every trap that the gods can build, "doomed" if it slips none, and otherwise "risky". If three traps reveal no way out, you run as yourself, and are caught.
4. **Outguess the gods.** They begin with the bast rope, driftwood log, honeycomb and wicker gate. From those and their finds, they build whatever catches the most shapes that they have seen you take. A shape counts once however often they see it, and they see it only after they have set that morning's trap. In a tie they take their newest cord, then their newest weight, bait and hinge.

At your third capture you are bound, and the saga ends. If you last nine mornings without being bound, you go free.

### Nets

A trap with both the linen twine and the drawstring is a **net**, and any other is a **cage**. A net breaks some of the rules above.

- Only its weight can be slipped, in the smoke and in the morning. Each of its other parts "holds in a net".
- Imagining one leaves all four of its parts in the ash, each as the gods' newest of its kind.
- A capture in one binds you at once, on any morning. That has an ending of its own, even if it's also your third capture.
- At Franang's Falls, your first trap must be a net. Until you have imagined one there, any other trap is refused, at no cost.
- The gods can build one whenever they have both parts, however they found them. It gets no favor in a tie, so even at the Falls they may choose a cage. If they choose a net there, they drag the river with it.

### The screens

"The flight" shows the night or the morning that you are in. "The saga" tells the story so far, with a **chapter** for each night and the morning after it. "The tools" shows what has been invented in all your sagas.

The row of nine nights at the top shows the road. Rest the mouse on a night, Tab to it or tap it, and it names the place and its ways out, or how that morning ended. A tapped night's words stay until you tap elsewhere, press a key, or bring the mouse to a night.

### Starting over

**Start over** begins a saga on a new road at any time. When a saga has ended, "The saga" also offers **Begin a new saga**, which does the same, and **Try this road again**. Following a link to a road is a start-over too.

Only one saga is kept, so starting over erases it, though you keep your tools. The page asks first if you have made a move in that saga, even when the road stays the same. A **move** is imagining a trap, fleeing, or running until nightfall.

### Sharing a road

"The saga" gives the road's number, as "Road 2027", and has a button that copies a link to it. The link is the page's address with `?road=2027` as its only query, and no `#` part. If the browser won't copy the link, it's shown as text. A printed saga has only the number.

- A link opens on the first night of its road. How to play opens too, if you would otherwise have seen the first screen, with its "Light the fire".
- If a link has to ask before it erases anything, the question adds "The link that you opened leads to Road 2027." If you say no, the page is as it would be without the link.
- A road's number is digits alone, from 0 to 999999, with any leading zeros. If `road` is in the address twice, the first one counts.
- `road` leaves the address at once, whatever comes of it. The rest of the address stays, and is ignored.
- If the link names no road, the page opens as usual and says "That link names no road." If another tab changes the save while the link's question is open, a yes brings "The link to Road 6 wasn't followed, because another tab changed the save." Either notice stays until a reload, or the next move or new saga in any tab.

## The save

The browser saves the game after every move, and all of its tabs share that save. It holds your tools, and the saga's road, rules and moves.

**The newest save wins.** A tab catches up with another's save as soon as it hears of it. If it has missed one, it catches up in place of its next move or start-over, and then saves as usual. So a yes erases nothing if the save has changed since the question. If another tab removes the save, a tab with no unsaved play goes back to the first screen.

**If the browser won't save,** play goes on, and every screen says "This game isn't saved." Those words can't be dismissed, cover no control and aren't printed, and the page scrolls up to them when they appear. The next move or start-over that can be saved saves everything, even if the old save was removed to make room.

**If the save can't be read,** the page says so, and asks before it starts afresh. A save can't be read if it's damaged, names rules that the page doesn't know, or has a move that its rules refuse.

- If another tab spoils the save during a saga, the saga stays on screen with "This game isn't saved." The next move or start-over brings up the question in place of being made. If a start-over or a link was already asking about the saga, a yes brings it up too.
- Starting afresh sets the old text aside in the browser under `progress.unread`, where nothing reads it.
- If that text is still well-formed JSON with a "tools" list at its top level, you keep every tool that the list names, once each, and the question says how many. Any other entry is passed over. If "tools" is there twice, the last one counts.
- Nothing else is rescued. The saga is lost, and so are tools that only its moves would have given.

**A saga is played to its end under the rules that it began with.** Every saga that is begun now is a **saga with nets**, which has the rules above, and its save says `"rules": "nets"`. A save that names no rules holds an **old saga**, from before nets had rules of their own. In an old saga every trap is a cage, nothing on its screens speaks of the net's rules, and its save goes on naming no rules. A road has the same camps under both.

## Limits

- The page has been tried only in Chromium, and Stet's pages are experimental.
- It fits a window of every width from 320 pixels with the usual default font of 16 pixels, and from 360 with one of 20, with a scroll bar or without one. A narrower window, a larger font and forced colors aren't supported.
- On an upright phone of 360 to 364 pixels, a shelf of the gods' parts trims about a pixel from the ring around a shape. The shape itself is whole.
- A browser that's killed may lose the last minute of play, since the save is in local storage.
- Play that isn't saved is lost at a reload, or when another tab saves, and so are the tools that it gave.
- A reload clears a half-made trap from the bench, and the shape that was picked, since only moves are saved.
- Damage to a save that leaves every move legal can't be told from play, so the page goes on from it without a question.
- A save that was edited by hand can have a road's number outside 0 to 999999. The number is shown, but with no button, since no link can name it.

## What's proved

A proved rule holds for every game, within the gaps that are listed under "Where the proofs stop". The claims are in site/src/rules, apart from a few about the whole page, such as who may write the save, which are in site/src/app.stet.

The three rules in SPEC.md are proved of the game itself, and again of the chapters that the player is shown (rules/brief.stet).

- **The gods build only from parts that they found in your ashes or already knew.** On each morning they have exactly their first four parts and those left on the nights up to then, and their trap is made from those.
- **They choose a trap that catches the most shapes they have seen you take.** No trap that they could build catches more, and what they have seen is exactly the shapes of the earlier mornings. In a tie they take the newest cord, then weight, bait and hinge. Their choice doesn't depend on the shape that you are about to take.
- **A trap works the same way in their hands as in your imagining.** A net catches just the shapes that don't slip its weight, and any other trap just those that slip none of its parts, in the smoke and in the morning.

The rules of play are proved too.

- A net that you imagine leaves all four of its parts, which become the gods' newest finds. Every other trap leaves one of its own parts: the slowest to burn of those that the gods lack, or of all four if they lack none. It becomes their newest find. The parts burn in the order that rules/ashes.stet lists.
- Each night you can imagine up to three different traps, from any of the parts at that camp and no others. The one exception is at the Falls, where the first must be a net, unless the saga is an old one.
- You can flee in a shape other than your own just when it suits the place and has slipped one of that night's traps. You run as yourself only when three traps revealed none.
- The saga ends at a capture in a net, at the third capture, or else on the ninth morning. Until then you always have a move.
- With nets, nobody goes free without having imagined a net at the Falls, or after being caught in one.
- A shape gets out of a whole trap just when it slips a part that doesn't "hold in a net", and an escape from a net is always put down to its weight. What a half-made net's parts say is only tested.
- The game works out correctly whether the gods can build a net. That it then shows the warning is only tested.
- No move changes the rules, the road, an earlier trap or an earlier morning.
- A shape is rated safe just when it slips every trap that the gods can build, and doomed just when all of them catch it. The rating depends only on which parts they have, so it gives away nothing more about their choice.
- Every trap can be slipped by some shape.
- A road visits each of the nine places once, from the House of Four Doors to the Falls. Each camp has two different parts of each kind, including those that are always found at that place, and at least three of its four ways out slip one of them.
- Each chapter has its own night's place and morning, and the traps and captures up to then.
- A tool comes only from a trap that has its parts, and only once in a saga. A morning gives no tool only if its trap has no new one to give.
- The trap that is put together from the bench has only parts that you chose, and the list of shapes that slip a part is exact.

These rules of saving are proved.

- A save is read only if its rules allow every one of its moves. That each save which the page writes can be read again is only tested.
- Adding a move to a list of allowed moves gives another such list, whose saga is the same with that move made. A refused move leaves the list alone, and adding a move never drops an earlier one. No list, even a forged one, can crash the replay.
- A save replays under the rules that it names, and without nets if it names none.
- Starting over from a save that can be read keeps exactly the tools that you had collected, and begins a saga with nets. That a fresh start from an unreadable save has nets is only tested.
- The tools rescued from a save that can't be read are exactly those whose names were found in its list, once each. Finding the names in the JSON, and saving the tools, are only tested.
- Starting over, by a button or a link, never erases a saga in which you have made a move, finished or not, unless you have said yes.
- The page writes the save only after a yes, or after checking that the save isn't unreadable. That the check is right, and is made again after a question, is only tested.
- A move or a start-over changes nothing if the saved saga is no longer the one that it was meant for, as when another tab has played since. For a fresh start from an unreadable save, that is only tested.

These rules for a link's text are proved (rules/links.stet).

- **A link deals the same nine camps as the saga that it was made for,** whatever that saga's rules and moves. Every road from 0 to 999999 has a link, and reading it gives that road back.
- **A link carries the road and nothing else.** It is the page's address as far as any `?` or `#`, and then `?road=` and the number.
- A value names a road just when it's digits alone, worth at most 999999, and it names the road of that number.

The compiler also checks that the page uses chance only to pick a new road, that only a move or a start-over writes the save, and that looking at the road does neither. Following a link is a start-over, and copying one doesn't touch the save.

### Where the proofs stop

- No claim says what a screen draws, what a sentence or a question says, or which move a button makes. The proofs end at the saga and the chapters that the screens are given. Picking out one night's traps from them, and counting for a sentence, are only tested.
- The claims take these tables as they stand: which shapes slip which parts, which suit each place, which parts are always found there, and each tool's recipe.
- The claims about saves start from a road's number, its rules and a list of moves. They don't cover the JSON, the browser's storage, or how game.stet and save.stet tell which saga is shown and store each change. So it's only tested that, after a move, the browser's save still has your road and your earlier moves, or else the page says that the game isn't saved.
- It's only tested that the button copies this page's link to the road that is shown, and that opening a link begins a saga on the road that it names.
- It isn't proved that dealing a road comes to an end, since a camp is dealt again until its parts can reveal three ways out. The claims are about calls that return.
- That a trap has one part of each kind is checked at run time when a save is read.

## What's only tested

- Whole games, with refused moves among them, are compared with a plain model that has its own tables (rules/model.tests), under both sets of rules. That covers the slips, the ways out, the recipes, and which of a trap's tools comes first.
- Two recorded old sagas replay as they were played, with the words that their screens had then, and 1,000 roads are compared with a record of their camps. If one of these tests fails, the change would alter players' sagas in progress.
- Every road can be dealt, and run with no capture at all, under both sets of rules. slow/every_road.stet finds such a run on all of the million, and the ordinary tests search 20. They also check that every tool can be invented.
- Page tests read back all that the page shows: the shapes and parts that are drawn, the ratings, the gods' parts and reasons, the warnings of the net, the dragging of the river, the saga's text and totals, and the tools. They play whole games to all three endings, and in seven of those, three with nets, each screen is compared with the model.
- Links are followed from one browser's button to another's save. That covers the road leaving the address, How to play, the road in each question, both notices, and the text that's shown when a stand-in for the clipboard refuses.
- Tests cover saving, reloading, two tabs at once, double clicks, and what the printed saga includes.
- What a tab shows is saved or is said not to be, and it catches up with another tab. Random runs of moves, start-overs, failed saves and reloads are compared with a model.
- A damaged save, or one that names unknown rules, is kept until you agree to lose it, whenever the damage comes. Starting afresh then keeps the tools that the question counted.
- No word or small picture is cut off, spills out or overlaps another, on any screen or question, with either default font, with a scroll bar of 15 pixels or without one. slow/every_width.sh tries each width from the least to 2220 pixels, where the page has stopped growing. test/fit.mjs does so for the fullest night, and tries the rest, and a tapped night's words, on both sides of each change of layout. Both measure in the typeface that the testing machine has.
- The keyboard reaches each tooltip, apart from the names of the shapes, which How to play lists. At night, the button with the focus is in sight.
- A tap shows a night's words inside the window. Only one night's words show at a time, they are never out of date, and the bench and the picked shape are left alone.

How the drawings look was checked by eye. So was how a saga of nine chapters breaks across printed pages, which no test covers. A real refusal to copy, and Ctrl+C on the link that is then shown, were tried by hand in Chromium.

## Changing it

    stet test           # runs the tests, some of them in Chromium
    stet test --scripts # also checks that every screen fits, in test/fit.mjs
    stet prove          # proves the claims
    stet release        # writes the site to site/dist

**To change a rule,** give the new rules a name in rules/rulebook.stet, and keep both of today's sets for the saves that use them. Then search every road, which takes about five minutes on four cores.

    stet build slow/every_road.stet -o tmp/every_road && tmp/every_road

**After changing a style or a screen,** run `slow/every_width.sh`, which takes about ten minutes. A new screen goes in test/fit/scenes.mjs. A new breakpoint goes in the list at the top of site/style.css, and in test/fit/widths.mjs.

### The code

| In site/src | What it has |
|-|-|
| rules/ | The game and its saved type, with no vars or views. Start with saga.stet and gods.stet |
| game.stet | The saga as the screens see it, making a move, and starting over |
| save.stet | The browser's storage, and any play that couldn't be saved |
| questions.stet | What the player is asked before a save is erased |
| link.stet, share.stet | Following a link to a road, and copying one |
| app.stet, trail.stet | The frame of the page, and its row of nine nights |
| prologue.stet, night/, morning.stet, book.stet, shed.stet, help.stet | The screens |
| words/ | The saga's sentences |
| art/ | The drawings |

The page uses Stet's look, tabs, dialogs, tooltips and icons. Its tooltips don't open for a finger, so a tapped night's words are in its floating panel. It leaves out extra/sortable, since parts are picked and not put in order, and toasts, since each message belongs beside the control that it's about, or has to stay without covering one. It has no tables.

### The tests

A test of a rule, or of what one screen shows, goes in the .tests file that is named after its module. The rest are filed by subject. playing.tests has the helpers that they share.

| In site/src | What it tests |
|-|-|
| game.tests | Making a move, and starting over |
| save.tests | Reloads, and several tabs |
| unsaved.tests | Play that the browser won't save |
| unreadable.tests | A save that can't be read, and the tools that are rescued from it |
| links.tests | Following a link, with its questions and notices |
| trail.tests | A night's words, by mouse, keyboard or finger |
| keyboard.tests | Where Tab goes |
| fit.tests | Fitting the window |
| nets.tests, old_sagas.tests | The net's rules on the page, and sagas from before them |
| whole_games.tests | Every screen of a whole game, against the model |

rules/model.tests, `plain_choice` in rules/gods.tests, rules/brief.stet and the spec functions look like copies of the rules. Keep them apart from the code that they check, so that one slip can't change both.
