# Reviews

The ticket of 6b568ee settled both bugs and all six questions below. README.md says what holds now.

## 2027-01-09, at 4183522

One bug, which takes a damaged or hand-edited save. None was found in the rules of play, or in what a link carries.

### What was tried

All of it was on the built site, in Chromium.

- 60 whole games on random roads, 48 begun by a link and 12 from before nets, with reloads on some mornings. They reached all three endings, but never a morning on which Loki runs as himself. The smoke, shelves, ratings, gods' traps, captures and endings all matched a model written for this review.
- 17 odd addresses, among them a doubled `?` or `/`, bad escapes, a full-width digit and 9,000 leading zeros. Copying from five addresses, with no clipboard API, and with copying refused.
- A link over a saga in progress, a finished one and an unreadable save. Enter, Escape, Back, Forward and a reload at its question. Two links at once.
- Storage that is full and then freed, storage that is blocked, damaged saves and a killed browser.
- Whether a double press could land on the yes that erases a saga, at eight window sizes. Narrow phones, and print.

### Bug: damage that leaves a save well-formed loses moves and tools, with no question

**Input.** Open `?road=2027`. Imagine the linen twine, driftwood log, herring and drawstring, flee as a mare, and run until nightfall. It's the second night, and the net is among the tools. In local storage, change one letter of `progress`, from `mare` to `hare`:

    {"journal":{"seed":2027,"rules":"nets","moves":[{"imagine":{"cord":"linen","weight":"log","bait":"herring","hinge":"drawstring"}},{"flee":"hare"},"make_camp"]},"tools":[]}

Reload, and imagine the bast rope, driftwood log, honeycomb and wicker gate.

**Right answer.** The page says that the save is damaged, and leaves it alone until the player says yes, as it does with `wolf` in place of `mare`. README.md says that "a damaged save is kept until you agree to lose it". The ticket on rescuing tools (884fb8e) says "No save is replaced until I've said yes, if it's unreadable or has a move in it."

**What it did.** It opened on the first night, with "0 of 24" tools and no notice. Imagining the trap then wrote over the save, without the flight or the night after it. Nothing was asked, and nothing was set aside under `progress.unread`.

A changed digit in the seed does the same. A saga that had gone free on road 481310, with 32 moves and 8 tools, opened as a blank first night once its seed read 481311, and one trap erased all 32 moves. Tools in the save's own list are kept. A test in journal.tests expects play to go on from the last good move, but README.md gives no such limit.

### For the owner to decide

1. **A yes to a link can leave you on another road, without a word.** With a move in the saved saga, open `?road=5` and `?road=6` in two tabs. Choose Give it up in the first, and then in the second. The second shows a fresh first night, as if its link had worked, but it's Road 5, and the 6 has left the address. README.md allows this, since a start-over does nothing once another tab has saved. Should the page say that the link wasn't followed?
2. **A link's question doesn't mention the link.** It reads "Give up this saga? Its chapters will be lost, but you keep the tools.", and doesn't name the road on offer. After Cancel or a reload, the link has to be opened again from where it came. Should the question name the road?
3. **The page is too wide for a 320 px window.** The row of nights runs 8 px past each edge, so part of the first night can't be brought into view. It fits at 340 px. The owner has asked only for 360 px, and README.md doesn't give the limit.

Two limits that the owner has already accepted were seen as README.md gives them. A browser that was killed three seconds after a move lost that move. Starting afresh from an unreadable save lost the 8 tools that only its moves had given.

## 2027-01-09, a second review, at 5b37ea2

One new bug, which takes a failed save and then a second tab. None was found in the rules of play. The code hasn't changed since the review above, so its bug and its questions are still open.

### What was tried

This looked where that review didn't, on the built site in Chromium. The rare games and the bug were run again on the site that `stet release` wrote.

- 40 rare games, picked from 60,000 that a model written for this review played. They have 20 mornings on which Loki runs as himself, and he goes on to all three endings. Others have a first, second or third capture on the ninth morning, in a cage and in a net, a saga of one night, three nets at the Falls, eight shapes seen, or all 16 parts found. Each game's last morning, and each as himself, was played on the page from a save. The gods' trap, its reasons, the captures and the ending all matched the model.
- A tab that was frozen, or brought back by Back from the browser's cache, after another had played. Storage cleared or spoiled during a saga. Storage that is really full, with two tabs, a start-over and an unreadable save.
- 12 odd saves, among them the largest and smallest seeds, an empty text, 100,000 brackets and 100,000 moves.
- A double click or tap on five buttons that change the screen, at five window sizes, and Enter held down on five.
- The night, the morning, the saga, the tools and How to play at 26 widths from 360 to 2560 px, with the usual font and a larger one. Tooltips on a wide screen, forced colors, and a nine-chapter saga as a PDF.
- slow/every_road.stet, which found a run with no capture on all of the million roads, under both sets of rules.

### Bug: after one failed save and a move in another tab, a tab stops saving, though there is room

**Input.**

1. In tab A, open `?road=1`. Fill the site's local storage with other keys, and imagine the iron chain, driftwood log, honeycomb and wicker gate. The page says "Your changes couldn't be saved on this device."
2. Remove those keys, so that there is room again, and choose Dismiss.
3. Open the page in tab B, imagine the bast rope, driftwood log, honeycomb and wicker gate, and close that tab.
4. In tab A, flee as a fly, and play on to "Loki goes free", as in case 6 of the ticket on the net (785f1e0). The tools says "9 of 24".
5. Choose Read the saga, Begin a new saga and Erase it, and then reload.

**Right answer.** In step 4, tab A either catches up with the saved saga, as a tab that has missed a save otherwise does, or says that what is played there won't be kept. README.md says that a move "changes nothing if the saved saga is no longer the one that it was meant for, as when another tab has played since", and that "the game and the tools that you collect are saved in the browser". Tools that the page says are kept should outlast a reload.

**What it did.** Tab A took 26 more moves and the start-over, saved none of them, and showed no notice. Its question said "you keep the tools", and the new saga had "9 of 24". After the reload it had tab B's one trap, and "0 of 24".

Without step 3, saving resumes at the next move, and all nine tools outlast a reload. Without Dismiss, the same play is lost, but the notice stays up. Tab B's save was never harmed.

### For the owner to decide

1. **A dismissed "couldn't be saved" doesn't come back.** That's so even in one tab whose storage stays full, where the next move was also unsaved, with nothing on the screen to say so. Should a mark stay for as long as the game is unsaved?
2. **With a larger default font, the page is too wide for a phone.** At 360 px, a default of 20 px makes it overflow by 25 px, and one of 24 px by 66 px. At 24 px, most of "The flight" is off the left edge, where it can't be scrolled to, and the gods' shelves cut off part of what they show. With the usual 16 px, nothing overflowed at any width from 360 px up. Should larger text fit too?
3. **With forced colors, as in a high-contrast theme, some marks are lost.** The gods' shelves ring no shape, though their caption says that the seen ones are ringed, and a capture looks like an escape in the row of nights. The "Seen" list and the count of captures still show. Should such themes be supported?
