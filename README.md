# Everyone Came First

A puzzle about precedence. Five courts are ready to sign a peace, and none will accept second place. Luckily they disagree about what first place is. You are the master of ceremonies, and have four afternoons in which to let every ambassador write home, truthfully, that he was the most important person there.

It's a web page made of HTML and SVG, written in Stet. Stet's pages are experimental, and this one has been tried only in Chromium.

    stet run --watch                  # serves the page, and prints its address
    stet prove --thorough
    stet test --thorough --scripts    # needs Chromium and node
    stet release                      # writes the site to site/dist

## How to play

Pick a ceremony, and drag an ambassador to another place. You can also click, tap or press Enter on him and then on the place. The five ledgers show how each of them ranks the guests. When you're content, hold the ceremonies and read the dispatches. If they're angry, stage the day again, as often as you like.

A press that stays within one place is a click there, however it slips and however long it lasts. A guest who is dragged out of his place and back is simply put down. A finger drags him at once if it sets off sideways, and in any direction after it has rested on him for a fifth of a second. Otherwise one that sets off up or down is scrolling, even where the page can go no farther, and whoever was chosen stays so.

- A place earns 0 to 4 under a court's custom, and double under its chief one.
- One guest per ceremony can be sent to see the peacocks. He earns nothing from that ceremony and counts none of it. His place stays empty, and nobody moves up. So if the last place at the gate is empty, the guest before it still earns 3, and doesn't meet a demand for "the last arrival".
- A tie is enough for a signature, even from an ambassador who was kept from everything that he counts. But only one who is first alone says that he was the most important.
- An ambassador who would otherwise tell nothing gives his own place at the ceremony that earned him most, or the earliest of several. He names nobody else there, and his historian tells the same. His court's reply then doesn't call him silent about that ceremony.
- Each morning adds a ceremony, and brings demands that last for that day: up to two on Tuesday, three on Wednesday and five on Thursday. The courts draw them from what their ambassadors wrote, or left out, so they differ from game to game. A court may also demand the best place unprompted, at any ceremony that it counts.

### Gloating

An ambassador who isn't below another likes to give the place of the guest who fared worst at a ceremony. From Tuesday on, he follows that up if the guest had a better place there yesterday: "Only yesterday, Karsk sat halfway to the door." This goes for both kinds of summit, and for those already saved.

- Better means worth more by the author's customs, even if it was better than his own place. Yesterday is the afternoon whose dispatches were sent, and not a rehearsal.
- He tells only what he saw, so there's no gloat over a ceremony that he spent with the peacocks yesterday. Nor is there over a guest who was away on either day, or over the day's new ceremony.
- He gloats whenever he can, but only once in a letter. He takes the greatest fall by his own count, and of two that are equal, the one at the earlier ceremony.
- The gloat comes straight after the sentence that it follows up, before any moral. It changes no other word of the letter or its margin, and no count, demand, allowance, signature or history.

### Cards and the chamberlain

For each of the day's ceremonies, every guest has a card with his place or the peacocks on it. Two afternoons are as far apart as the number of cards in which they differ.

If you're stuck, ask the old chamberlain. Of the afternoons that meet the demands, put all five first alone and keep within any allowance, he heads for one that's nearest to the stage as it stands. He says how many cards away that is, and names one move that brings it at least a card nearer. "Arrange it so" makes the move and shows its ceremony, and Undo takes it back. The page scrolls to the stage if any of it is out of sight. The keyboard's focus goes to the guest who moved, unless the button that asked is in sight with the stage. If the stage is already there, he says so and offers nothing.

### The frugal summit

The opening screen offers this harder game, and the choice lasts until Start over. The courts know nothing of it, and rank, write, demand and sign as ever.

- **The morning's cards** are yesterday's afternoon, plus the clerks' draft of the new ceremony. Monday's are drawn afresh for each summit, with nobody away and an allowance of at least four.
- **A card counts as rewritten** while it differs from the morning's, however many moves that took. One button puts all the morning's cards back, and Undo reverses that.
- **The allowance** is exactly the fewest rewritten cards with which the day's demands can be met and all five be first alone. You can go over it while you think, but can't then hold the ceremonies. Restaging changes neither it nor the morning's cards, and nothing carries over.
- **The Duchess's account** closes the ending, and its printout. For each day it gives the cards rewritten, the allowance, whether all five came first, and whether the chamberlain was asked. Merely opening his advice counts, even if he has nothing to offer, and neither Undo, restaging nor reloading erases it. Four days with all five first and no advice earn a closing line of their own.

### Fonts and screens

Every screen fits a phone 320 wide at the usual font, and a window from 360 to 1920 wide with the browser's font set anywhere from 16 to 24 pixels. The tabs and the stage's labels stop growing where there's no room, and the rest follows the setting. The stage is never higher than the window.

- In a low window, Undo can change the stage while it's out of sight.
- Forced colors, as in Windows' high contrast, hide the ledgers' bars, the tabs' dots and whether the star is earned.
- On paper and with reduced motion, the treaty stands still, with Aubrenne at the top.

### Saving, and its limits

The summit is saved in the browser as you go, and every tab plays the same one. If a tab has fallen behind another, its next move, question to the chamberlain or turn of the page only brings it up to date. If the save can't be read, the opening screen says so, and a new summit begins. A summit that was saved before there were frugal ones opens as an ordinary one.

- A save's demands aren't checked against the letters, so one that's edited by hand can have a reply misquote a letter. Checking would make saves unreadable whenever a later version changed what dispatches tell.
- A browser that's killed can lose the last minute of play, by Stet's guide.

## The rules that it keeps

### Proved

These hold for every way of staging the ceremonies. They're proved of the game's own record of places, counts, events and demands. That the page shows that record truly, in its words and drawings, and that each button does what it says, is only tested. So is what it takes to meet each kind of demand.

Below, a *win* is an afternoon that meets the day's demands and puts all five first alone.

| Rule | Where, in site/src/rules |
|-|-|
| Monday has three ceremonies, each morning adds one, and only the peacocks keep a guest away. No two guests share a place. Within a ceremony, a move disturbs only the guest who had that place, or who was with the peacocks. | plan.stet |
| A place earns 0 to 4, and double under a court's one chief custom. Aubrenne's is the deepest bow, Lull's the last arrival, and Hrimm's the seat nearest the fire. | customs.stet |
| An ambassador's count adds up what the places earn under his customs. It depends only on the ceremonies that he attended, and a guest who is away earns nothing. | ranking.stet |
| His customs are fixed: he gives a place the same worth on any day, whoever has it. | ranking.stet |
| His ranking lists all five in the order of his count, and he calls himself first, level or below just when his count says so. | ranking.stet |
| Every dispatch tells at least one event about its author. The place that he falls back on, for want of any other, is at the ceremony that earned him most, and a tie goes to the earlier. | dispatch.stet |
| Every event in a dispatch happened, and its author was there, unless it's his own absence. Unless he's below another, he gives another guest's place only when it was worse than his own. | dispatch.stet |
| Where the author was outdone at a ceremony, his letter's margin names whoever did best there, unless the letter already gives that guest's place there. | dispatch.stet |
| An ambassador has at most one gloat a night, and none on Monday or when he's below another. It gives the place that a guest really had on the afternoon that was sent the day before, at a ceremony that the author attended on both days. | gloat.stet, summit.stet |
| Unless he's below another, he gloats whenever his dispatch gives the place of a guest whom he saw fall, by his own count. He takes the greatest fall, and a tie goes to the earlier ceremony. | gloat.stet |
| The treaty is signed only on Thursday, with that day's demands met, and only if nobody counted himself below another on any of the four days. Those are the afternoons that the player staged, and their record is never rewritten. | summit.stet |
| Nothing changes a signed summit, short of starting over. | summit.stet |
| Sending the night's dispatches moves the summit on if nobody is slighted and the demands are met, and otherwise changes nothing. | summit.stet |
| A day's demands stay the same all day, and none would be met by repeating the afternoon that was held yesterday. | summit.stet |
| A demand takes up something that the court's own ambassador wrote last night: his absence, another's absence, or another's place. The exception is a demand for the best place, which needs only a ceremony that the court counts. | summit.stet, replies.stet |
| No court makes two demands in a day, and there are at most two on Tuesday, three on Wednesday and five on Thursday. | summit.stet, replies.stet |
| Every day has a win. The search for one isn't proved, but its answer is checked on every call, and a demand is made only once a win has been found for it. | agenda.stet |
| Two afternoons are as far apart as the number of that day's cards in which they differ. | cards.stet |
| No afternoon of a frugal summit is held over its allowance, and any that's within it can be held. | summit.stet, account.stet |
| A frugal day begins with no card rewritten, and neither its morning's cards nor its allowance ever changes. A summit turns frugal only at its opening, and stays so. | summit.stet |
| A frugal day has a win within its allowance, and none with a card fewer. | summit.stet, budget.stet |
| The cards that are drawn for a frugal Monday have nobody away, and no win takes fewer than four. The draw leaves the later days' ceremonies as the clerks drafted them. | budget.stet |
| The chamberlain heads for a nearest win that's within any allowance, and says how many cards away it is. He offers a move unless the stage is already such a win. Each move lowers his count, so following him always ends in one. | chamberlain.stet, summit.stet |
| When a frugal summit gives his advice, it notes that he was asked that day, and no later play in that summit erases the note. | summit.stet |

The allowance and the advice both come from the search in nearest.stet and bundles.stet. It's proved never to overlook a nearer win. That the afternoon it finds is a win is checked on every call, and it would panic otherwise.

Two are proved of a press on the stage, in site/src/screens/hand.stet. That the stage passes on the browser's events truly, and that the browser scrolls when it should, is only tested.

- Letting go, and the click that the browser may send after it, make at most one move between them. If the press stayed within one place, they count as a click there.
- Once the browser takes a press over to scroll, the rest of that press moves and chooses nobody.

Three more are proved of the page itself, in site/src/app.stet. They rest on Stet's experimental model of a page.

- Each day's demands, and a frugal Monday's cards, come from a newly drawn random number. That they really differ from game to game is only tested.
- Start over acts only after you say yes. That no other button forgets the summit is only tested.
- All saving goes through one function, `play` in game.stet. That it spares another tab's work is only tested.

The proofs follow a summit as it's played, and don't say that the browser keeps it. A killed browser can lose the last moves, and with them the note that the chamberlain was asked.

A save is checked as it's read, and is refused unless:

- its earlier days are in order and slight nobody, and any signature was earned;
- today has a win, and no court has two demands, or any on Monday;
- in a frugal summit, no afternoon was held over its allowance, and today has a win within its own.

So a save that's edited by hand can still have demands that no letter prompted, too many of them for the day, other morning's cards, or a larger allowance than the day needs.

### Only tested

- **The other customs,** against afternoons worked out by hand.
- **What a dispatch chooses to tell.** A complaint has every ceremony at which the rival did better, and a boast has every one that its author won or missed. That a boast names the guest who fared worst is tested by example, and so is that he falls back on his best place only when he has nothing else to tell.
- **That the courts make as many demands as they may,** and that these differ from game to game.
- **The letters, their margins, the histories and the daybook.** A reader with its own phrase book, prose/reader.tests, turns them back into events for many afternoons, and fails at a statement of fact that it can't follow, or at a letter or history with none. All fifteen conclusions are checked, so that only an ambassador who is first alone says that he was the most important. The rest of a letter is opinion, and the historians' openings and conclusions are their own.
- **A gloat's words.** The same reader checks that it's true of yesterday and comes straight after the sentence that it follows up, and that the news is word for word the same without it. A gloat is worked out only as its letter is drawn, and is neither saved nor part of the dispatch that the courts and historians read.
- **What each demand and custom means.** A demand is judged from its words and the stage's labels, for every placing of the guests that it names, and has to agree with the rules. So does what each court is said to prize.
- **The replies' grounds,** against the letter that they answer.
- **That the search always has an answer,** which is compared with a slow model that tries every afternoon within a few cards.
- **That a frugal Monday plays the cards that were drawn,** that they differ from game to game, and that the courts make the same demands as in an ordinary summit.
- **The account's figures and its closing line,** and that only asking the chamberlain is entered as asking.
- **Clicks, taps and drags,** against a model of what a player expects, for 200 presses that are drawn at random.
- **That every label is whole and readable.** test/labels.mjs sets the font in Chromium, and measures each word of each kind of screen, in windows at the ends of that range and others drawn from it. It has been run only with Liberation Serif, and a wider typeface would have less room to spare.
- **All that the page draws and does.** The ledgers, the checklist, the letters and the replies are read back on every day that has them. So are the histories and the count of triumphs at the end. Dragging, touch, the keyboard, Undo, the advice, the count of cards, the marks on rewritten guests, gloats, saving, saves from before frugal summits and before gloats, and a second tab are tested by example. So is that nothing covers a phone's plaques, that a mark covers no prop, face, sash or plaque, that the night's heading and letters share a center, that the night's buttons stay clear of the letters in a window at least 900 wide, and that a caption keeps each court with its count. Every screen's buttons are pressed in a tab that has fallen behind, and the afternoon's controls are tabbed through at five window sizes, to check that the focus stays in sight. The chamberlain's move is made in windows that are sized and scrolled at random, to check that the stage and the focus are then in sight.

The wait for a press has only been measured, in Chromium on a desktop processor. The chamberlain usually answers within a tenth of a second, and took 0.4 s on the hardest stage that a hunt could find. To see that, run `stet profile site/src/screens/advice.tests --only hardest`.

The scenery, the look of the buttons and the focus rings have only been looked at. The histories have been printed to a PDF, but not on paper, and the account has been seen only under print styles on a screen.

## The code

In site/src, rules/ has the game with no page in it, prose/ turns its events into English, art/ has the drawings, and screens/ has the views. game.stet holds the state. saved/ records the layout of a saved summit, and test/ has the script that tries larger fonts.

The page uses Stet's look, tabs, dialog, icons, extra/undo, and extra/data_table for the account. It leaves out extra/sortable, which inserts a row and shifts the others, because here two guests trade fixed places and a place can stand empty. It leaves out that package's `dragging` too, where a finger either has to rest before it drags, or drags whichever way it sets off and so can't scroll. The ledgers are bar charts, and not tables.
