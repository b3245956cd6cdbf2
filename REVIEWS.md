# Reviews

## 2027-01-09, of 9b90687

One small bug, in the layout. None was found in the rules, the letters or the saving.

### What was tried

All of it was on the released page, in Chromium.

- **The rules, against a model written for this review.** It played 65 whole summits, ordinary and frugal, with random moves, Undo, rehearsals and the chamberlain's advice. The ledgers, the count of cards, the places in 852 nights' letters, their 546 gloats and every offer to send or sign all agreed. So did 142 Monday and Tuesday allowances, with a search of its own.
- **Waits.** In a hunt through 531 scrambled Thursdays, the slowest advice took 0.5 s.
- **Doing things twice, and taking them back:** double clicks and taps on the buttons that turn the page, at nine window sizes, 150 Undos in a row, dragging in a scrolled window, and two fingers at once.
- **Saves:** a second tab that moves during a drag or under open advice, blocked storage, a killed browser, and saves that were empty, cut short, falsely signed or held over their allowance.
- **Looks:** every screen was measured for overflow from 320 to 1920 wide, and a frugal ending was printed to a PDF with its account.

### Bugs

1. **On a phone 320 wide, the night's buttons run off the screen.**
   - Input: at 320 by 640 with touch, begin an ordinary summit. Trade Lull and Hrimm at the gate, Aubrenne and Karsk and then Oum and Lull at the bows, and Hrimm and Oum at the fire. Hold the ceremonies.
   - Right: both buttons are in sight and the page fits the screen, as it does at 344 and 360. The project's own tests treat 320 as a phone's width.
   - Seen: the page is 341 wide. The night opens with only the top 12 pixels of the buttons showing, so neither label can be read. Scrolling down brings them in, with the right end of "Send the couriers" cut off. The game can still be played.

### For the owner to decide

These look deliberate, but a player could mind them.

- **A killed browser loses play without a word, and can clear the Duchess's account.** On a frugal Monday, I made a trade, asked the chamberlain, and killed the browser 20 seconds later. It reopened without the trade, and as if he hadn't been asked. README.md warns of the lost minute.
- **A finger has to rest on a guest before it can drag him,** and the page says only "Drag a guest". A drag that starts within 0.1 s of the touch does nothing, and one that waits 0.2 s works. The other side of this is that a slow tap, of 0.3 s, on the second guest of a trade picks him up and makes no trade.
- **Nobody gloats over a ceremony that he missed yesterday,** though the ticket says "whenever he can". Send a Monday with Lull at the peacocks for the gate and Oum late. On Tuesday, put Lull last and Oum first. Lull writes "I arrived last, while Oum arrived first", and lets a fall of 6 go by. README.md gives this as the rule.

## 2027-01-09, of 4c64a6f

A second review of the same code, which looked where the first didn't. One small bug, in the layout. None was found in the rules, the letters or the saving.

### What was tried

All of it was on the released page, in Chromium. Phones, touch and the browser's settings were emulated.

- **The later days' allowances and the chamberlain's count, against a search written for this review.** In 334 whole summits, 231 of them frugal, all 462 Wednesday and Thursday allowances were exact. So was his distance to the nearest win on 1,336 stages, most of them scrambled. The stages were set through the save, and many days were sent with ties. Every morning brought its full number of demands, and no history was left without facts.
- **The wait for the couriers:** at most 0.08 s over those nights. The slowest night took 0.3 s with the processor slowed six times.
- **Saves:** storage that fills up in mid-game and is then freed, storage that another tab clears, Back to a page that another tab has overtaken, and Start over after an unreadable save or in two tabs at once. A tab that still runs the release from before frugal summits (8c7a7ff) says that it can't save, and leaves a frugal save whole.
- **Keys and the mouse:** a held or doubled Enter on Start over, a held one on "Hold the ceremonies", where the focus goes after each dialog, the right and middle buttons, Escape during a drag, a drop off the stage, and a drag with another guest already chosen. The afternoon's names for a screen reader were read, but not heard.
- **The player's settings:** larger fonts from 360 to 1920 wide, forced colors, reduced motion, and phones held sideways. The ending was printed to PDFs in A4, A5 and landscape, from light and dark mode, and with backgrounds.

### Bugs

1. **With a larger font set in the browser, the afternoon's labels run over each other.**
   - Input: set the font size to Very large (24 pixels). At 1280 by 800, reach Thursday of a frugal summit and choose the toasts.
   - Right: each tab, plaque and count can be read, as they can at the usual 16 pixels at every width that was tried. The page follows this setting, and those who choose it are the ones who can least make out overlapping words.
   - Seen: the Toasts tab's count is printed over the P of "Portrait", and each count sits nearer the next ceremony's name than its own. Karsk's sash, on the second place, hides "Half an" on the plaque "Half an hour". "11 of 11 cards" breaks in two and spills out of its bar, with its top under the stage. The game can still be played.
   - Also seen: at Large (20 pixels), those tabs collide from 961 to 1180 wide, and the count spills up to 1080 and on phones 360 to 400 wide. For a quick look, begin an ordinary summit at Very large and 1240 wide, and choose the bows. Sashes cover the first line of three plaques.

### For the owner to decide

- **On a phone held sideways, the chamberlain's move is made out of sight.** README.md says that "Arrange it so" shows its ceremony. At 844 by 390 on a frugal Thursday, scroll down to ask him and accept: the whole stage stays above the screen, and the ledgers below it. On an ordinary Monday, only the guests' feet and the plaques show. Held upright, the stage stays in sight.
- **A mouse that slips 5 pixels loses a trade without a word.** Click one guest, and then click another while the mouse moves 5 pixels. Nobody moves, and the first is no longer chosen. At 4 pixels they trade. This is the mouse's form of the slow tap in the first review.
- **With forced colors, as in Windows' high contrast, three cues vanish:** the ledgers' bars, the dots on the other ceremonies' tabs where a demand is unmet, and the difference between a met and an unmet "For glory alone" star. The counts, the verdicts and the other ticks remain.
- **With reduced motion, and on paper, the treaty stands still with Aubrenne at the top,** above the words "It is kept turning, so that no name is at the top."
