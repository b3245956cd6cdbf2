# Everyone Came First

A puzzle about precedence. Five courts are ready to sign a peace, and none will accept second place. Luckily they disagree about what first place is. You are the master of ceremonies, and have four afternoons in which to let every ambassador write home, truthfully, that he was the most important person there.

It's a web page made of HTML and SVG, written in Stet. Stet's pages are experimental, and this one has been tried only in Chromium.

    stet run --watch                  # serves the page, and prints its address
    stet prove --thorough
    stet test --thorough --scripts    # needs Chromium
    stet release                      # writes the site to site/dist

## How to play

Pick a ceremony, and drag an ambassador to another place. You can also click, tap or press Enter on him and then on the place. The five ledgers show how each of them ranks the guests. When you're content, hold the ceremonies and read the dispatches. If they're angry, stage the day again, as often as you like.

- A place earns 0 to 4 under a court's custom, and double under its chief one.
- One guest per ceremony can be sent to see the peacocks. He earns nothing from that ceremony and counts none of it. His place stays empty, and nobody moves up.
- A tie is enough for a signature, but only an ambassador who is first alone says that he was the most important.
- Each morning adds a ceremony, and brings demands that last for that day: up to two on Tuesday, three on Wednesday and five on Thursday. The courts draw them from what their ambassadors wrote, or left out, so they differ from game to game.
- If you're stuck, the old chamberlain shows one ceremony of a plan that wins.

The summit is saved in the browser as you go.

## The rules that it keeps

These are proved, for every way of staging the ceremonies.

| Rule | Where, in site/src/rules |
|-|-|
| An ambassador's count depends only on the ceremonies that he attended. | ranking.stet |
| His customs are fixed: he gives a place the same worth on any day, whoever has it. | ranking.stet |
| His ranking lists all five in the order of his count, and he calls himself first, level or below just when his count says so. | ranking.stet |
| Every event in a dispatch happened, and its author was there, unless it's his own absence. | dispatch.stet |
| The treaty is signed only on Thursday, with that day's demands met, and only if nobody counted himself below another on any of the four days. | summit.stet |
| Sending the night's dispatches moves the summit on if nobody is slighted and the demands are met, and otherwise changes nothing. | summit.stet |
| Every day can be won, with its demands met and all five first alone. The search for such a plan isn't proved. Its answer is checked on every call, and a demand that it can't satisfy is never made. | agenda.stet |
| No demand would be met by repeating yesterday's arrangements. | replies.stet |
| No two guests share a place. | plan.stet |

These are only tested:

- That the sums are the ones described above, which is checked against afternoons worked out by hand.
- What a dispatch chooses to tell, what each kind of demand asks for, and that the courts make as many demands as they may.
- The English. A generated test reads the places that a letter mentions back against the plan. The rest of a letter is opinion, and the historians' conclusions are their own.
- All that the page draws and does: the ledgers, the letters, the histories, dragging, touch, the keyboard, Undo, the advice, saving and a second tab.

The scenery has only been looked at, and printing the histories on paper hasn't been tried.

## The code

In site/src, rules/ has the game with no page in it, prose/ turns its events into English, art/ has the drawings, and screens/ has the views. game.stet holds the state. saved/ records the layout of a saved summit.

The page uses Stet's look, tabs, dialog, icons, extra/undo and extra/sortable's `dragging`. It leaves out `Sortable` itself, which inserts a row and shifts the others, because here two guests trade fixed places and a place can stand empty. The ledgers are bar charts, and not tables.
