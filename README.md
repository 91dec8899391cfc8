# Loki Invents the Net

A puzzle in nine nights, drawn in HTML and SVG. You are Loki, on the run. Each night you imagine traps, to learn which shapes could slip them, and each trap leaves a part in your ashes. Each morning the gods build from what they have found, and you flee in a shape that you hope they haven't allowed for. Their traps become 24 everyday tools, and your flight becomes an illustrated saga that you can print.

    stet run --watch    # serves it at http://127.0.0.1:8080
    stet test           # runs the tests, some of them in Chromium
    stet prove          # proves the claims
    stet release        # writes the site to site/dist

It's written in Stet, whose pages are experimental, and needs Node 22.15 or later to build. It has been tried only in Chromium. The game and the tools that you collect are saved in the browser.

## How to play

1. **Imagine a trap** from a cord, a weight, a bait and a hinge. A shape that slips any one part slips the trap. You have time for three traps a night.
2. **Mind the ashes.** Each trap leaves one part: the slowest to burn of those that the gods lack, or of all four if they lack none. The page says which before you commit.
3. **Flee** in a shape that suits the place and has slipped one of tonight's traps. If three traps reveal none, you run as yourself, and are caught.
4. **Outguess the gods.** They build whatever catches the most shapes that they have seen. In a tie they take their newest cord, then their newest weight, bait and hinge. A part that they find again becomes their newest.

The third capture ends the saga. Last nine mornings without it, and you go free. Nothing is left to chance once a road has been dealt.

Where the brief is silent, the page decides that the gods begin with four parts, that a shape counts once however often they see it, and that they see a shape only after they have set that morning's trap.

## What's proved

These hold for every game, and the claims are in site/src/rules.

- **The gods build only from parts that they found in your ashes or already knew.** On each morning they have exactly their first four parts and those left on the nights up to then, and their trap is made from those.
- **They choose a trap that catches the most shapes they have seen you take.** No trap that they could build catches more, and what they have seen is exactly the shapes of the earlier mornings. Their choice doesn't depend on the shape that you are about to take.
- **A trap works the same way in their hands as in your imagining.** It catches a shape just when the shape slips none of its parts, in the smoke and in the morning.
- **Every trap that you imagine leaves one of its own parts,** and that part is new to the gods unless they could already build the trap.
- You never take a disguise that hasn't slipped one of that night's traps.
- A shape that is rated safe would escape the trap that the gods would choose now, and one that is rated doomed would be caught.
- Every trap can be slipped by some shape.
- A tool comes only from a trap that has its parts, and only once in a saga.

## What's only tested

- How the gods break a tie, which is compared with a plain search.
- How roads are dealt, and that every saga ends at the third capture or the ninth morning.
- That a road can be run with no capture at all. The tests search 20 of the million roads, so there may be others that can't. They also check that every tool can be invented.
- All that the page shows: which shapes and parts are drawn, the gods' shelves and reasons, the saga's text and totals, and the collection of tools. Page tests play whole games to both endings.
- Saving, reloading, two tabs at once, a damaged save, double clicks, and a phone's width.

How the drawings look was checked by eye. Printing isn't tested.

## The code

| In site/src | What it has |
|-|-|
| rules/ | The game, with no vars or views. Start with saga.stet and gods.stet |
| words/ | The saga's sentences |
| art/ | The drawings |
| night/, morning.stet, book.stet, shed.stet | The screens |
| game.stet | The saved game, which is a seed and a list of moves |

The page uses Stet's look, tabs, dialogs, tooltips and icons. It leaves out extra/sortable, since parts are picked and not put in order, and toasts, since each message belongs beside the control that it's about. It has no tables.
