# Everyone Came First

This is a puzzle about precedence. Five courts are ready to sign a peace, and none will accept second place. Luckily they disagree about what first place is. You are the master of ceremonies, and have four afternoons in which to let every ambassador write home, truthfully, that he was the most important person there.

The game is a web page made of HTML and SVG, and is written in Stet. To start it, run this in the project's folder, and open the address that it prints.

    stet run --watch

## How to play

An afternoon is a few ceremonies, and each ceremony has five places, one for each ambassador. Choose a ceremony by its tab, and drag a guest to another place, which trades him with whoever is there. You can also click, tap or press Enter on him and then on the place.

Each ambassador scores all five guests by his own court's *customs*, which say what ceremonies matter and which place is best at each. The five ledgers under the stage show their counts. When you're content, hold the ceremonies and read the dispatches that they write home. If those are angry, stage the day again, as often as you like. Otherwise send them, and the courts will reply in the morning with demands. The treaty is signed on Thursday night, and five historians then explain who won the war.

### A first Monday

Press "Receive the ambassadors". Lull's ledger says "Below Oum!", since he gives Oum 10 and himself only 5. His court prizes arriving last, and the clerks have him arrive early. Make these four trades.

1. At the gate, trade Lull and Hrimm, so that Lull arrives last.
2. At the bows, trade Aubrenne and Karsk, so that Aubrenne gets the deepest bow.
3. Still at the bows, trade Oum and Lull, so that Oum gets the slightest.
4. At the fire, trade Hrimm and Oum, so that Hrimm sits nearest to it.

Lull now gives himself 11, which is 8 for arriving last and 3 for the second chair from the fire. He gives nobody else more than 6, and all five ledgers say "Counts himself first". Press "Hold the ceremonies", and you'll find this in his letter:

> I arrived last, while Karsk arrived first.

It's quite true, and so is the note in the margin: "He does not mention that Hrimm sat nearest the fire." Press "Send the couriers" to go on to Tuesday.

## What each court counts

The table gives the place that each court thinks best. A court doesn't count a ceremony that's left blank, and its one chief custom is in bold. The customs never change.

| Ceremony | First held | Aubrenne | Lull | Hrimm | Karsk | Oum |
|-|-|-|-|-|-|-|
| Arriving at the gate | Monday | | **Last** | First | **First** | Last |
| The bows | Monday | **Deepest** | | | Deepest | **Slightest** |
| The seats by the fire | Monday | | Warmest | **Warmest** | | |
| The gifts | Tuesday | Largest | | Largest | | Smallest |
| The toasts | Wednesday | Longest | Longest | Shortest | Shortest | |
| The portrait | Thursday | Center | Center | | Center | Either edge |

The best place earns 4, and the others earn 3, 2, 1 and 0 as they get farther from it. In the portrait they earn 4, 2 and 0. A chief custom counts double. An ambassador's count for a guest is the sum of what that guest's places earn.

## The other rules

### The peacocks

At each ceremony, one guest can be sent to see the peacocks. He earns nothing from that ceremony and counts none of it. His place stays empty, and nobody moves up. So if the last place at the gate is empty, the guest before it still earns 3, and doesn't meet a demand for "the last arrival".

### Demands and the treaty

Each morning adds a ceremony, and brings demands that last for that day. There are up to two on Tuesday, three on Wednesday and five on Thursday, and no court makes more than one. The courts draw them from what their ambassadors wrote, or left out, so they differ from game to game. A court may also demand the best place unprompted, at any ceremony that it counts.

The dispatches can be sent, and on Thursday the treaty signed, only if the day's demands are met and nobody counts himself below another. A tie is enough, even from an ambassador who was kept from everything that he counts. But only one who is first alone says that he was the most important. A *win* is an afternoon that meets the demands and puts all five first alone, and every day has one.

### The letters

A dispatch may leave an event out, but it never invents one. An ambassador who would otherwise tell nothing gives his own place at the ceremony that earned him most, or the earliest of several. He names nobody else there, and his historian tells the same. His court's reply then doesn't call him silent about that ceremony.

An ambassador who isn't below another likes to give the place of the guest who fared worst at a ceremony. From Tuesday on, he *gloats* if that guest had a better place there yesterday: "Only yesterday, Karsk sat halfway to the door." He does so in every summit, including frugal ones and those that were saved before there were gloats.

- Better means worth more by the author's customs, even if it was better than his own place. Yesterday is the afternoon whose dispatches were sent, and not a rehearsal.
- He tells only what he saw, so there's no gloat over a ceremony that he spent with the peacocks yesterday. Nor is there over a guest who was with the peacocks on either day, or over the day's new ceremony.
- He gloats whenever he can, but only once in a letter. He takes the greatest fall by his own count, and of two that are equal, the one at the earlier ceremony.
- The gloat comes straight after the sentence that it follows up, before any moral. It changes no other word of the letter or its margin, and no count, demand, allowance, signature or history.

### Cards and the chamberlain

For each of the day's ceremonies, every guest has a *card* with his place or the peacocks on it. Two afternoons are as far apart as the number of cards in which they differ.

If you're stuck, ask the old chamberlain. He heads for a win that's nearest to the stage as it stands, and in a frugal summit keeps within the allowance. He says how many cards away that is, and names one move that brings it at least a card nearer. If the stage is already there, he says so and offers nothing.

"Arrange it so" makes his move and shows its ceremony, and Undo takes it back. The page scrolls to the stage if any of it is out of sight. The keyboard's focus goes to the guest who moved, unless the button that asked is in sight with the stage.

### The frugal summit

The opening screen offers this harder game, in which the Duchess pays to rewrite only so many cards a day, and the choice lasts until Start over. The courts know nothing of it, and rank, write, demand and sign as ever.

- **The morning's cards** are yesterday's afternoon, plus the clerks' draft of the new ceremony. Monday's are drawn afresh for each summit, with nobody sent to the peacocks and an allowance of at least four.
- **A card counts as rewritten** while it differs from the morning's, however many moves that took. One button puts all the morning's cards back, and Undo reverses that.
- **The allowance** is exactly the fewest rewritten cards with which the day can be won. You can go over it while you think, but can't then hold the ceremonies. Restaging changes neither it nor the morning's cards, and nothing carries over.
- **The Duchess's account** closes the ending, and its printout. For each day it gives the cards rewritten, the allowance, whether all five came first, and whether the chamberlain was asked. Merely opening his advice counts, even if he has nothing to offer, and neither Undo, restaging nor reloading erases it. Four days with all five first and no advice earn a closing line of their own.

### Clicks, taps and drags

A press that stays within one place is a click there, however it slips and however long it lasts. A guest who is dragged out of his place and back is simply put down.

A finger drags a guest at once if it sets off sideways, and in any direction after it has rested on him for a fifth of a second. Otherwise a finger that sets off up or down is scrolling, even where the page can go no farther, and whoever was chosen stays so.

### Saving

The summit is saved in the browser as you go, and every tab plays the same one. If a tab has fallen behind another, its next move, question to the chamberlain or turn of the page only brings it up to date. A summit that was saved before there were frugal ones opens as an ordinary one.

If the save can't be read, the opening screen says so, and a new summit begins. A save is checked as it's read, and is refused unless all of these are true:

- Its earlier days are in order and slight nobody, and any signature was earned.
- Today has a win, and no court has two demands, or any on Monday.
- In a frugal summit, no afternoon was held over its allowance, and today has a win within its own.

### Fonts and screens

Every screen fits a phone 320 wide at the usual font, and a window from 360 to 1920 wide with the browser's font set anywhere from 16 to 24 pixels. The tabs and the stage's labels stop growing where there's no room, and the rest follows the setting. The stage is never higher than the window.

## What is proved

These hold for every way of staging the ceremonies. They're proved of the game's own record of places, counts, events and demands, as a summit is played. That the page shows that record truly, in its words and drawings, and that each button does what it says, is only tested. So is what it takes to meet each kind of demand.

| Rule | Where, in site/src/rules |
|-|-|
| Monday has three ceremonies, each morning adds one, and a guest misses one only if he's with the peacocks. No two guests share a place. Within a ceremony, a move disturbs only the guest who had that place, or who was with the peacocks. | plan.stet |
| A place earns 0 to 4, and double under a court's one chief custom. Aubrenne's is the deepest bow, Lull's the last arrival, and Hrimm's the seat nearest the fire. | customs.stet |
| An ambassador's count adds up what the places earn under his customs. It depends only on the ceremonies that he attended, and a guest who is with the peacocks earns nothing. | ranking.stet |
| His customs are fixed: he gives a place the same worth on any day, whoever has it. | ranking.stet |
| His ranking lists all five in the order of his count, and he calls himself first, level or below just when his count says so. | ranking.stet |
| Every dispatch tells at least one event about its author. The place that he falls back on, for want of any other, is at the ceremony that earned him most, and a tie goes to the earlier. | dispatch.stet |
| Every event in a dispatch happened, and its author was there, unless it's his own absence. Unless he's below another, he gives another guest's place only when it was worse than his own. | dispatch.stet |
| Where the author was outdone at a ceremony, his letter's margin names whoever did best there, unless the letter already gives that guest's place there. | dispatch.stet |
| An ambassador has at most one gloat a night, and none on Monday or when he's below another. It gives the place that a guest really had on the afternoon that was sent the day before, at a ceremony that the author attended on both days. | gloat.stet, summit.stet |
| Unless he's below another, he gloats whenever his dispatch gives the place of a guest whom he saw fall, by his own count. He takes the greatest fall, and a tie goes to the earlier ceremony. | gloat.stet |
| The treaty is signed only on Thursday, with that day's demands met, and only if nobody counted himself below another on any of the four days. Those are the afternoons that the player staged, and their record is never rewritten. | summit.stet |
| Nothing changes a signed summit, short of starting over. | summit.stet |
| Sending the night's dispatches moves the summit on if nobody is slighted and the demands are met, and otherwise changes nothing. | summit.stet |
| A day's demands stay the same all day, and none would be met by repeating the afternoon that was held yesterday. | summit.stet |
| A demand takes up something that the court's own ambassador wrote last night: his absence, another's absence, or another's place. The exception is a demand for the best place, which needs only a ceremony that the court counts. | summit.stet, replies.stet |
| No court makes two demands in a day, and there are at most two on Tuesday, three on Wednesday and five on Thursday. | summit.stet, replies.stet |
| Every day has a win. A demand is made only once a win has been found for it. The trial and error that proposes that win isn't proved, but its answer is checked on every call. | agenda.stet |
| Two afternoons are as far apart as the number of that day's cards in which they differ. | cards.stet |
| No afternoon of a frugal summit is held over its allowance, and any that's within it can be held. | summit.stet, account.stet |
| A frugal day begins with no card rewritten, and neither its morning's cards nor its allowance ever changes. A summit turns frugal only at its opening, and stays so. | summit.stet |
| A frugal day has a win within its allowance, and none with a card fewer. | summit.stet, budget.stet |
| The cards that are drawn for a frugal Monday send nobody to the peacocks, and no win takes fewer than four. The draw leaves the later days' ceremonies as the clerks drafted them. | budget.stet |
| The chamberlain heads for a nearest win that's within any allowance, and says how many cards away it is. He offers a move unless the stage is already such a win. Each move lowers his count, so following him always ends in one. | chamberlain.stet, summit.stet |
| When a frugal summit gives his advice, it notes that he was asked that day, and no later play in that summit erases the note. | summit.stet |

The allowance and the advice both come from the search in nearest.stet. It's proved never to overlook a nearer win. That the afternoon it finds is a win is checked on every call, and it would panic otherwise.

Two rules are proved of a press on the stage, in site/src/screens/hand.stet. That the stage passes on the browser's events truly, and that the browser scrolls when it should, is only tested.

- Letting go, and the click that the browser may send after it, make at most one move between them. If the press stayed within one place, they count as a click there.
- Once the browser takes a press over to scroll, the rest of that press moves and chooses nobody.

Three more are proved of the page itself, in site/src/app.stet. They rest on Stet's experimental model of a page.

- Each day's demands, and a frugal Monday's cards, come from a newly drawn random number. That they really differ from game to game is only tested.
- Start over acts only after you say yes. That no other button forgets the summit is only tested.
- All saving goes through one function, `play` in game.stet. That it spares another tab's work is only tested.

## What is only tested

- **The other customs** are checked against afternoons worked out by hand.
- **What a dispatch chooses to tell** is tested. A complaint has every ceremony at which the rival did better, and a boast has every one that its author won or missed. That a boast names the guest who fared worst is tested by example, and so is that he falls back on his best place only when he has nothing else to tell.
- **The courts** are tested to make as many demands as they may, and different ones from game to game.
- **The letters, their margins, the histories and the daybook** are read back. A reader with its own phrase book, prose/reader.tests, turns them back into events for many afternoons, and fails at a statement of fact that it can't follow, or at a letter or history with none. All fifteen conclusions are checked, so that only an ambassador who is first alone says that he was the most important. The rest of a letter is opinion, and the historians' openings and conclusions are their own.
- **A gloat's words** go to the same reader. It checks that the gloat is true of yesterday and comes straight after the sentence that it follows up, and that the news is word for word the same without it. A gloat is worked out only as its letter is drawn, and is neither saved nor part of the dispatch that the courts and historians read.
- **What each demand and custom means** is tested. A demand is judged from its words and the stage's labels, for every placing of the guests that it names, and has to agree with the rules. So does what each court is said to prize.
- **The replies' grounds** are checked against the letter that they answer.
- **That the search always has an answer** is tested, and the answer is compared with a slow model that tries every afternoon within a few cards.
- **A frugal summit** is tested to play the cards that were drawn for its Monday, to draw different ones from game to game, and to get the same demands as an ordinary one.
- **The account's figures and its closing line** are tested, and so is that only asking the chamberlain is entered as asking.
- **Clicks, taps and drags** are compared with a model of what a player expects, for 200 presses that are drawn at random. The keyboard, the right button and a second finger are tested by example, and the middle button only without a browser.
- **Every label** is measured to be whole and readable. test/labels.mjs sets the font in Chromium, and measures each word of each kind of screen, in windows at the ends of the range above and in others drawn from it.
- **What the page shows** is read back. That covers the ledgers, the checklist, the letters and the replies on every day that has them, and the histories and the count of triumphs at the end.
- **What the page does** is tested by example. That covers Undo, the advice, the count of cards, the marks on rewritten guests, gloats, saving, saves from before frugal summits and before gloats, and a second tab. Every screen's buttons are also pressed in a tab that has fallen behind.
- **The layout** is tested by example. Nothing covers a phone's plaques, and a mark covers no prop, face, sash or plaque. The night's heading and letters share a center, and its buttons stay clear of the letters in a window at least 900 wide. A caption keeps each court with its count.
- **The focus** is tested to stay in sight. The afternoon's controls are tabbed through at five window sizes. The chamberlain's move is made in windows that are sized and scrolled at random, and the stage has to be in sight then too.

## Limits

- Stet's pages are experimental, and this one has been tried only in Chromium.
- Labels have been measured in only that browser and one typeface, Liberation Serif. A wider typeface would have less room to spare.
- In a low window, Undo can change the stage while it's out of sight.
- Forced colors, as in Windows' high contrast, hide the ledgers' bars, the tabs' dots and whether the star is earned.
- On paper and with reduced motion, the treaty stands still, with Aubrenne at the top.
- The proofs don't say that the browser keeps a summit. By Stet's guide, a browser that's killed can lose the last minute of play, and with it the note that the chamberlain was asked.
- A save that's edited by hand can have demands that no letter prompted, so that a reply misquotes a letter. It can also have too many demands for the day, other morning's cards, or a larger allowance than the day needs. Checking the demands against the letters would make saves unreadable whenever a later version changed what dispatches tell.
- The wait for a press has only been measured, in Chromium on a desktop processor. The chamberlain usually answers within a tenth of a second, and took 0.4 s on the hardest stage that a hunt could find. To see that, run `stet profile site/src/screens/advice.tests --only hardest`.
- The scenery, the look of the buttons and the focus rings have only been looked at. The histories have been printed to a PDF, but not on paper, and the account has been seen only under print styles on a screen.

## The code

    stet prove --thorough
    stet test --thorough --scripts    # needs Chromium and node
    stet release                      # writes the site to site/dist

In site/src, rules/ has the game with no page in it, prose/ turns its events into English, art/ has the drawings, and screens/ has the views. game.stet holds the state. saved/ records the layout of a saved summit. test/ has the script that tries larger fonts, and test/old_saves has saves that earlier versions wrote, which must never be edited.

The search begins in rules/nearest.stet. Beside it, win.stet says what it's looking for, scores.stet turns that into numbers, candidates.stet lists each ceremony's choices, and bundles.stet picks among them. A press on the stage goes from screens/stage.stet, through pressing.stet, to hand.stet, which decides what it comes to.

The tests share their steps in steps.tests, their ways with a save in saves.tests, and their afternoons in rules/samples.tests. The spec functions, the slow models and the reader's phrase book repeat the rules on purpose. Keep them apart from the code that they check, or one slip would change both.

The page uses Stet's look, tabs, dialog, icons, extra/undo, and extra/data_table for the account. It leaves out extra/sortable, which inserts a row and shifts the others, because here two guests trade fixed places and a place can stand empty. It leaves out that package's `dragging` too, where a finger either has to rest before it drags, or drags whichever way it sets off and so can't scroll. The ledgers are bar charts, and not tables.
