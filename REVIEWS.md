# Reviews

## 2027-01-09, at 4183522

One bug, which takes a damaged or hand-edited save. None was found in the rules of play, or in what a link carries.

### What was tried

All of it was on the built site, in Chromium.

- 60 whole games on random roads, 48 begun by a link and 12 from before nets, with reloads on some mornings. They reached all three endings, but never a morning on which Loki runs as himself. The smoke, shelves, ratings, gods' traps, captures and endings all matched a model written for this review.
- 17 odd addresses, among them a doubled `?` or `/`, bad escapes, a full-width digit and 9,000 leading zeros. Copying from five addresses, with no clipboard API, and with copying refused.
- A link over a saga in progress, a finished one and an unreadable save. Enter, Escape, Back, Forward and a reload at its question. Two links at once.
- Storage that is full and then freed, storage that is blocked, damaged saves and a killed browser.
- Whether a double press could land on the yes that erases a saga, at eight window sizes. Narrow phones, and print.

### Bug: damage that leaves a save well-formed loses moves and tools, with no question

**Input.** Open `?road=2027`. Imagine the linen twine, driftwood log, herring and drawstring, flee as a mare, and run until nightfall. It's the second night, and the net is among the tools. In local storage, change one letter of `progress`, from `mare` to `hare`:

    {"journal":{"seed":2027,"rules":"nets","moves":[{"imagine":{"cord":"linen","weight":"log","bait":"herring","hinge":"drawstring"}},{"flee":"hare"},"make_camp"]},"tools":[]}

Reload, and imagine the bast rope, driftwood log, honeycomb and wicker gate.

**Right answer.** The page says that the save is damaged, and leaves it alone until the player says yes, as it does with `wolf` in place of `mare`. README.md says that "a damaged save is kept until you agree to lose it". The ticket on rescuing tools (884fb8e) says "No save is replaced until I've said yes, if it's unreadable or has a move in it."

**What it did.** It opened on the first night, with "0 of 24" tools and no notice. Imagining the trap then wrote over the save, without the flight or the night after it. Nothing was asked, and nothing was set aside under `progress.unread`.

A changed digit in the seed does the same. A saga that had gone free on road 481310, with 32 moves and 8 tools, opened as a blank first night once its seed read 481311, and one trap erased all 32 moves. Tools in the save's own list are kept. A test in journal.tests expects play to go on from the last good move, but README.md gives no such limit.

### For the owner to decide

1. **A yes to a link can leave you on another road, without a word.** With a move in the saved saga, open `?road=5` and `?road=6` in two tabs. Choose Give it up in the first, and then in the second. The second shows a fresh first night, as if its link had worked, but it's Road 5, and the 6 has left the address. README.md allows this, since a start-over does nothing once another tab has saved. Should the page say that the link wasn't followed?
2. **A link's question doesn't mention the link.** It reads "Give up this saga? Its chapters will be lost, but you keep the tools.", and doesn't name the road on offer. After Cancel or a reload, the link has to be opened again from where it came. Should the question name the road?
3. **The page is too wide for a 320 px window.** The row of nights runs 8 px past each edge, so part of the first night can't be brought into view. It fits at 340 px. The owner has asked only for 360 px, and README.md doesn't give the limit.

Two limits that the owner has already accepted were seen as README.md gives them. A browser that was killed three seconds after a move lost that move. Starting afresh from an unreadable save lost the 8 tools that only its moves had given.
