# Reviews

## 2027-01-09, of 9b90687

One small bug, in the layout. None was found in the rules, the letters or the saving.

### What was tried

All of it was on the released page, in Chromium.

- **The rules, against a model written for this review.** It played 65 whole summits, ordinary and frugal, with random moves, Undo, rehearsals and the chamberlain's advice. The ledgers, the count of cards, the places in 852 nights' letters, their 546 gloats and every offer to send or sign all agreed. So did 142 Monday and Tuesday allowances, with a search of its own.
- **Waits.** In a hunt through 531 scrambled Thursdays, the slowest advice took 0.5 s.
- **Doing things twice, and taking them back:** double clicks and taps on the buttons that turn the page, at nine window sizes, 150 Undos in a row, dragging in a scrolled window, and two fingers at once.
- **Saves:** a second tab that moves during a drag or under open advice, blocked storage, a killed browser, and saves that were empty, cut short, falsely signed or held over their allowance.
- **Looks:** every screen was measured for overflow from 320 to 1920 wide, and a frugal ending was printed to a PDF with its account.

### Bugs

1. **On a phone 320 wide, the night's buttons run off the screen.**
   - Input: at 320 by 640 with touch, begin an ordinary summit. Trade Lull and Hrimm at the gate, Aubrenne and Karsk and then Oum and Lull at the bows, and Hrimm and Oum at the fire. Hold the ceremonies.
   - Right: both buttons are in sight and the page fits the screen, as it does at 344 and 360. The project's own tests treat 320 as a phone's width.
   - Seen: the page is 341 wide. The night opens with only the top 12 pixels of the buttons showing, so neither label can be read. Scrolling down brings them in, with the right end of "Send the couriers" cut off. The game can still be played.

### For the owner to decide

These look deliberate, but a player could mind them.

- **A killed browser loses play without a word, and can clear the Duchess's account.** On a frugal Monday, I made a trade, asked the chamberlain, and killed the browser 20 seconds later. It reopened without the trade, and as if he hadn't been asked. README.md warns of the lost minute.
- **A finger has to rest on a guest before it can drag him,** and the page says only "Drag a guest". A drag that starts within 0.1 s of the touch does nothing, and one that waits 0.2 s works. The other side of this is that a slow tap, of 0.3 s, on the second guest of a trade picks him up and makes no trade.
- **Nobody gloats over a ceremony that he missed yesterday,** though the ticket says "whenever he can". Send a Monday with Lull at the peacocks for the gate and Oum late. On Tuesday, put Lull last and Oum first. Lull writes "I arrived last, while Oum arrived first", and lets a fall of 6 go by. README.md gives this as the rule.
