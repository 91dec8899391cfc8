# Loki Invents the Net

A puzzle in nine nights, drawn in HTML and SVG. You are Loki, on the run. Each night you imagine traps, to learn which shapes could slip them, and each trap leaves a part in your ashes. Each morning the gods build from what they have found, and you flee in a shape that you hope they haven't allowed for. Their traps become 24 everyday tools, and your flight becomes an illustrated saga that you can print.

    stet run --watch    # serves it at http://127.0.0.1:8080
    stet test           # runs the tests, some of them in Chromium
    stet test --scripts # also checks that every screen fits, in test/fit.mjs
    stet prove          # proves the claims
    stet release        # writes the site to site/dist

After changing a rule, also search every road, which takes about five minutes on four cores:

    stet build slow/every_road.stet -o tmp/every_road && tmp/every_road

After changing a style or a screen, run `slow/every_width.sh`, which takes about ten minutes.

It's written in Stet, whose pages are experimental, and needs Node 22.15 or later to build. It has been tried only in Chromium. The game and the tools that you collect are saved in the browser.

## How to play

1. **Imagine a trap** from a cord, a weight, a bait and a hinge. A shape that slips any one part slips the trap, unless it's a net. You have time for three traps a night.
2. **Mind the ashes.** Each trap but a net leaves one part: the slowest to burn of those that the gods lack, or of all four if they lack none. The page says which before you commit.
3. **Flee** in a shape that suits the place and has slipped one of tonight's traps. If three traps reveal none, you run as yourself, and are caught.
4. **Outguess the gods.** They build whatever catches the most shapes that they have seen. In a tie they take their newest cord, then their newest weight, bait and hinge. A part that they find again becomes their newest.

The third capture ends the saga, and so does any capture in a net. Last nine mornings without either, and you go free. Nothing is left to chance once a road has been dealt.

**A net** is any trap with both the linen twine and the drawstring, and has rules of its own.

- Only its weight can be slipped, in the smoke and in the morning.
- It keeps its pattern in the ash. Imagining one leaves all four of its parts, each as the gods' newest of its kind.
- The gods can build one whenever they have both parts, however they found them. It gets no favor in a tie, so even at the Falls they may choose a cage. They drag the river only if they choose a net.
- At Franang's Falls, the first trap must be a net. Any other is refused there, at no cost, until you have imagined one.
- A capture in one binds you at once, on any morning, and has an ending of its own. That's so even if it is also the third capture.

To read the road, rest the mouse on one of the nine nights, Tab to it, or tap it. It names the place and its ways out, or how that morning ended. A tapped night's words stay until you tap elsewhere, press a key, or bring the mouse to a night.

Where the brief is silent, the page decides that the gods begin with four parts, that a shape counts once however often they see it, and that they see a shape only after they have set that morning's trap.

## Sharing a road

The saga screen gives the road's number, as "Road 2027", and a button that copies a link to it. The link is the page's address with `?road=2027` as its only query, and no `#` part. If the browser won't copy it, it's shown as text. Only the number is printed.

- A link opens on the first night of its road, in a saga with nets, and you keep your tools. How to play opens if you would otherwise have had to light the fire.
- **A link asks before it erases anything,** as Start over does. That's when you have made a move in the saved saga, even on the same road, or when the save can't be read. Each such question adds "The link that you opened leads to Road 2027." If you say no, the page is as it would be without the link.
- The number leaves the address at once, whatever you answer and even if it names no road. The rest of the address stays, and is ignored. If `road` is there twice, the first one counts.
- A road's number is digits alone, from 0 to 999999, with any leading zeros. For any other value the page opens as usual, and says "That link names no road." until the next move or new saga, in any tab, or a reload.
- If another tab changes the save while a link's question is open, a yes erases nothing. The page says "The link to Road 6 wasn't followed, because another tab changed the save." for as long as it would of a bad link. If a saga's save has become unreadable meanwhile, the link asks about that instead.
- A save that was edited by hand can have a number outside that range. It's shown, but with no button, since no link would deal its camps.

## The save

A saga is played to its end under the rules that it began with, and its save names them, as `"rules": "nets"`. A save that names none is from before nets had rules. It plays and reads as it did then, with the linen twine and the drawstring as one more cage, and it's written back as it was, with no name. Every saga that is begun now has nets, also by Try this road again. A road deals the same camps under both. A save that names rules which the page doesn't know can't be read, and nor can one with any move that its rules refuse.

For as long as what a tab shows isn't saved, every screen says "This game isn't saved." The words can't be dismissed, cover no control and aren't printed, and the page scrolls up to them when they appear. Play goes on, and the next move that can be saved saves all of it, even if the old save was removed to make room. If another tab has saved meanwhile, its save wins. The first tab catches up as soon as it hears of that, or else in place of its next move or start-over, and then saves as usual. The words also show over a saga whose save another tab has made unreadable.

If the save can't be read, the page says so, and asks before starting afresh. That goes for one that another tab spoils during a saga too: the next move or start-over brings up the question in place of being made. A yes does nothing if the save has changed since the question. The old text is set aside in the browser under `progress.unread`, where nothing reads it.

If that text is still well-formed JSON with a "tools" list at its top level, starting afresh keeps every tool that the list names, once each, and the question says how many. Any other entry is passed over. If "tools" is there twice, the last one counts. Nothing else is rescued: the saga is lost, and so are tools that only its moves would have given.

## Limits

- The page fits a window of every width from 320 pixels with the usual default font of 16 pixels, and from 360 with one of 20, with a scroll bar or without one. Nothing narrower or larger is supported, and nor are forced colors.
- A browser that's killed may lose the last minute of play, since the save is in local storage.
- Play that isn't saved is lost at a reload, or when another tab saves, and so are the tools that it gave.
- Damage to a save that leaves every move legal can't be told from play, so the page goes on from it without a question.
- A half-made trap doesn't outlast a reload. Only moves are saved, so the parts on the bench and the shape that is picked have to be chosen again.
- Only one saga is kept. Beginning another erases it, by a link too.
- The next change to a rule has to add a name for its rules, and keep both of these for old saves.

## What's proved

These hold for every game, within the gaps that are listed under "Where the proofs stop". In an old saga, from before nets had rules, no trap counts as a net. The claims are in site/src/rules, apart from a few in game.stet and app.stet.

The three rules in SPEC.md are proved of the saga, and again of the chapters that the morning and the saga screen show (rules/brief.stet).

- **The gods build only from parts that they found in your ashes or already knew.** On each morning they have exactly their first four parts and those left on the nights up to then, and their trap is made from those.
- **They choose a trap that catches the most shapes they have seen you take.** No trap that they could build catches more, and what they have seen is exactly the shapes of the earlier mornings. In a tie they take the newest cord, then weight, bait and hinge. Their choice doesn't depend on the shape that you are about to take.
- **A trap works the same way in their hands as in your imagining.** A net catches just the shapes that don't slip its weight, and any other trap just those that slip none of its parts, in the smoke and in the morning.

So are the rules of play.

- A net that you imagine leaves all four of its parts, which become the gods' newest finds. Every other trap leaves one of its own parts: the slowest to burn of those that the gods lack, or of all four if they lack none. It becomes their newest find. The parts burn in the order that ashes.stet lists.
- Each night you can imagine up to three different traps, from any of the parts at that camp and no others. The one exception is at the Falls, where the first must be a net, unless the saga is an old one.
- You can take a disguise just when it suits the place and has slipped one of that night's traps. You run as yourself only when three traps revealed none.
- The saga ends at a capture in a net, at the third capture, or else on the ninth morning. Until then you always have a move.
- With nets, nobody goes free without having imagined a net at the Falls, or after being caught in one.
- The part that is picked out as the flaw in a net is always its weight.
- The game works out correctly whether the gods can build a net. That it then shows the warning is only tested.
- No move changes the rules, the road, an earlier trap or an earlier morning.
- A shape is rated safe just when it slips every trap that the gods can build, and doomed just when all of them catch it. The rating depends only on which parts they have, so it gives away nothing more about their choice.
- Every trap can be slipped by some shape.
- A road visits each of the nine places once, from the house to the falls. Each camp has two different parts of each kind, including those that are always found at that place, and at least three of its four ways out slip one of them.
- Each chapter has its own night's place and morning, and the traps and captures up to then.
- A tool comes only from a trap that has its parts, and only once in a saga. A morning gives no tool only if its trap has no new one to give.
- The trap that is put together from the bench has only parts that you chose, and the list of shapes that slip a part is exact.

So are the rules of saving.

- A save is read only if its rules allow every one of its moves. That each save which the page writes can be read again is only tested.
- Adding a move to such a list of moves gives another, whose saga is the same with that move made. A refused move leaves the list alone, and adding a move never drops an earlier one. No list, even a forged one, can make the replay panic.
- A save replays under the rules that it names, and without nets if it names none.
- Starting over from a save that can be read keeps exactly the tools that you had collected, and begins a saga with nets. That a fresh start from an unreadable save has nets is only tested.
- The tools rescued from a save that can't be read are exactly those whose names were found in its list, once each. Finding the names in the JSON, and saving the tools, are only tested.
- Starting over, by a button or a link, never erases a saga in which you have made a move, finished or not, unless you have said yes.
- The page writes the save only after a yes, or after checking that the save isn't unreadable. That the check is right, and is made again after a question, is only tested.
- A move or a start-over changes nothing if the saved saga is no longer the one that it was meant for, as when another tab has played since. For a fresh start from an unreadable save, that is only tested.

So are the rules for a link's text (rules/links.stet).

- **A link deals the same nine camps as the saga that it was made for,** whatever that saga's rules and moves. Every road from 0 to 999999 has a link, and reading it gives that road back.
- **A link carries the road and nothing else.** It is the page's address as far as any `?` or `#`, and then `?road=` and the number.
- A value names a road just when it's digits alone, worth at most 999999, and it names the road of that number.

The compiler also checks that the page uses chance only to pick a new road, that only a move or a start-over writes the save, and that looking at the road does neither. Following a link is a start-over, and copying one doesn't touch the save.

### Where the proofs stop

- No claim says what a screen draws, what a sentence or a question says, or which move a button makes. The proofs end at the saga and the chapters that the screens are given. Picking out one night's traps from them, and counting for a sentence, are only tested.
- The claims take these tables as they stand: which shapes slip which parts, which suit each place, which parts are always found there, and each tool's recipe.
- The claims about saves start from a seed, its rules and a list of moves. They don't cover the JSON, the browser's storage, or how game.stet tells which saga is shown and stores each change. So it's only tested that, after a move, the browser's save still has your road and your earlier moves, or else the page says that the game isn't saved.
- It's only tested that the button copies this page's link to the road that is shown, and that opening a link begins a saga on the road that it names.
- It isn't proved that dealing a road comes to an end, since a camp is dealt again until it's fair. The claims are about calls that return.
- That a trap has one part of each kind is checked at run time when a save is read.

## What's only tested

- Whole games, with refused moves among them, are compared with a plain model that has its own tables (rules/model.tests), under both sets of rules. That covers the slips, the ways out, the recipes, and which of a trap's tools comes first.
- Old saves: two recorded games replay as they were played, their screens say what they did before nets, apart from the road's number and its button, and 1,000 seeds deal the roads that they always have. If one of these tests fails, the change would alter players' sagas in progress.
- That every road can be dealt, and run with no capture at all, with nets and without. slow/every_road.stet finds such a run on all of the million, and the ordinary tests search 20. They also check that every tool can be invented.
- All that the page shows: which shapes and parts are drawn, the ratings, the gods' shelves and reasons, the warnings of the net, the saga's text and totals, and the collection of tools. Page tests play whole games to all three endings, and in seven of them, three with nets, each screen is compared with the model.
- Links, from one browser's button to another's save: the road leaving the address, How to play, the road in each question, the notices for a bad link and for one that wasn't followed, and the text that's shown when a stand-in for the clipboard refuses.
- That a save which names unknown rules can't be read.
- Saving, reloading, two tabs at once, double clicks, and what the printed saga includes.
- That what a tab shows is saved or is said not to be, and that it catches up with another tab. Random runs of moves, start-overs, failed saves and reloads are compared with a model.
- That no word or small picture is cut off, spills out or overlaps another, on each screen and question, with both default fonts, with a scroll bar of 15 pixels and without one. That includes a part's name and shapes, on its tile and on the gods' shelf. slow/every_width.sh tries each width from the least to 2220 pixels, where the page has stopped growing. test/fit.mjs does so for the fullest night, and tries the rest, and a tapped night's words, on both sides of each change of layout. It's measured in the typeface that the testing machine has.
- That a damaged save is kept until you agree to lose it, whenever the damage comes, and that starting afresh then keeps the tools that the question counted.
- That the keyboard reaches each tooltip, apart from the names of the shapes, which the rules list, and that at night the button with the focus is in sight.
- That a tap shows a night's words inside the window, that only one night's show at a time, that they are never out of date, and that the bench and the picked shape are left alone.

How the drawings look was checked by eye. So was how a saga of nine chapters breaks across printed pages, which no test covers. A real refusal to copy, and Ctrl+C on the link that is then shown, were tried by hand in Chromium.

## The code

| In site/src | What it has |
|-|-|
| rules/ | The game, with no vars or views. Start with saga.stet and gods.stet |
| words/ | The saga's sentences |
| art/ | The drawings |
| night/, morning.stet, book.stet, shed.stet | The screens |
| share.stet | The road's number, and the button that copies its link |
| game.stet | The saved game, which is a seed, its rules and a list of moves, and any play that couldn't be saved |

The page uses Stet's look, tabs, dialogs, tooltips and icons. Its tooltips don't open for a finger, so a tapped night's words are in its floating panel. It leaves out extra/sortable, since parts are picked and not put in order, and toasts, since each message belongs beside the control that it's about, or has to stay without covering one. It has no tables.
