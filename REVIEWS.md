# Reviews

## 2027-01-07, of d2ccb28
**No bug found.**

### What I tried
- 600 nights, calm and in all nine storms, by careful, erratic and mixed players who also book and send the crew. In each minute I drew the board and checked the score, the message, the › marks, and the marks of fallen and booked lines. Each "Now!", "it will hold", "Press Shift+…" and "Press … to send the crew" was played out on a copy. Each storm's count of mends was checked at dawn.
- 3,000 nights of mashed keys. None scored as much as the tests' planned player does on that night.
- Doing just as the coach says for the first three switches, up to 1.2 s late. Nothing tripped.
- The built program on a terminal: Ctrl-Z, a hangup, resizing, windows from 0 by 0 to 1000 by 300, NO_COLOR, TERM=dumb, redirected input and output, and odd `--storm` values. The clock kept time through a flood of arrows, pastes and invalid bytes, and rapid pauses.

### For the owner to decide
Each of these is allowed by README.md or NOTES.md, but can cost a player something. "Full" is the mill's throttle put to 100%.

1. **A waiting booking can lock a switch.** This is the open question in NOTES.md. In storm 1, with b, c, f and g lit in a loop, book b–c with 9. It falls at 04:00, and only the map's (×9) shows that the crew is waiting. Open Cockle Bay at 04:10, and c is refused until 04:30. Should the booking lapse, or the desk mention it?
2. **The coach says to start a generator that can't be ready by dawn.** Calm night: full at 20:00, a at 20:20, e at 20:45, ↓ twelve times at 21:00, full at 05:40, d at 05:57. It says "Power has reached Gasworks. Press 2 to start it.", though that takes 20 minutes. With 2, Dyers Row trips at 06:00, and without it nothing trips. Earlier in the night too, it gives this advice when the warm-up will cause a trip. Should it hold back, as it now does for the crew?
3. **"Now!" can come a minute before a strike cuts that district off.** Storm 3: full at 20:00, a at 20:20, ↓ sixteen times at 20:35, full at 21:48. At 21:59 it says "Now! Press b to light Bellfoot." Bellfoot goes dark at 22:00, having earned nothing.
4. **"Let it recover" looks only one minute ahead.** Calm night: full at 20:00, a at 20:20, b at 20:23, ↓ twenty times at 20:25. At 20:29 it says "The needle is coming back. Let it recover." It asks for throttle at 20:30, and Alder Quay trips at 20:32. Full at 20:29 would have saved it. The other way round, it can say that a district "will trip" when none would.
5. **Booking the next strike silently drops a booking whose line is already down,** as the ticket's case 5 asks. The map loses a pair of parentheses, and no message says that the line will stay down.
6. **In a window that's too small, one q quits,** and every best score goes with it. In play, the first q only pauses, since it's next to a.
7. **Mashing can light the whole city.** In each of storms 1 to 7, at least one of 300 mashers had every district lit at dawn. Rule 7 holds by score, but narrowly in storm 5: 3,731,550 against the planned player's 3,919,150.

### What's called proved
In a scratch copy, these three edits together left all 172 claims proved. README.md now says that those parts are only tested.
- Sending the crew elsewhere cancels its booking. Two tests catch this one.
- A throttle key also books the crew, and sends it.
- Outside the safe band, the coach always says that the needle is coming back.
