# Reviews

## 2027-01-07, of d2ccb28
**No bug found.**

### What I tried
- 600 nights, calm and in all nine storms, by careful, erratic and mixed players who also book and send the crew. In each minute I drew the board and checked the score, the message, the › marks, and the marks of fallen and booked lines. Each "Now!", "it will hold", "Press Shift+…" and "Press … to send the crew" was played out on a copy. Each storm's count of mends was checked at dawn.
- 3,000 nights of mashed keys. None scored as much as the tests' planned player does on that night.
- Doing just as the coach says for the first three switches, up to 1.2 s late. Nothing tripped.
- The built program on a terminal: Ctrl-Z, a hangup, resizing, windows from 0 by 0 to 1000 by 300, NO_COLOR, TERM=dumb, redirected input and output, and odd `--storm` values. The clock kept time through a flood of arrows, pastes and invalid bytes, and rapid pauses.

### For the owner to decide
Each of these is allowed by README.md or NOTES.md, but can cost a player something. "Full" is the mill's throttle put to 100%.

1. **A waiting booking can lock a switch.** This is the open question in NOTES.md. In storm 1, with b, c, f and g lit in a loop, book b–c with 9. It falls at 04:00, and only the map's (×9) shows that the crew is waiting. Open Cockle Bay at 04:10, and c is refused until 04:30. Should the booking lapse, or the desk mention it?
2. **The coach says to start a generator that can't be ready by dawn.** Calm night: full at 20:00, a at 20:20, e at 20:45, ↓ twelve times at 21:00, full at 05:40, d at 05:57. It says "Power has reached Gasworks. Press 2 to start it.", though that takes 20 minutes. With 2, Dyers Row trips at 06:00, and without it nothing trips. Earlier in the night too, it gives this advice when the warm-up will cause a trip. Should it hold back, as it now does for the crew?
3. **"Now!" can come a minute before a strike cuts that district off.** Storm 3: full at 20:00, a at 20:20, ↓ sixteen times at 20:35, full at 21:48. At 21:59 it says "Now! Press b to light Bellfoot." Bellfoot goes dark at 22:00, having earned nothing.
4. **"Let it recover" looks only one minute ahead.** Calm night: full at 20:00, a at 20:20, b at 20:23, ↓ twenty times at 20:25. At 20:29 it says "The needle is coming back. Let it recover." It asks for throttle at 20:30, and Alder Quay trips at 20:32. Full at 20:29 would have saved it. The other way round, it can say that a district "will trip" when none would.
5. **Booking the next strike silently drops a booking whose line is already down,** as the ticket's case 5 asks. The map loses a pair of parentheses, and no message says that the line will stay down.
6. **In a window that's too small, one q quits,** and every best score goes with it. In play, the first q only pauses, since it's next to a.
7. **Mashing can light the whole city.** In each of storms 1 to 7, at least one of 300 mashers had every district lit at dawn. Rule 7 holds by score, but narrowly in storm 5: 3,731,550 against the planned player's 3,919,150.

### What's called proved
In a scratch copy, these three edits together left all 172 claims proved. README.md now says that those parts are only tested.
- Sending the crew elsewhere cancels its booking. Two tests catch this one.
- A throttle key also books the crew, and sends it.
- Outside the safe band, the coach always says that the needle is coming back.

## 2027-01-07, of 239aa0c
**No bug found.** I looked where the review above didn't.

### What I tried
- Twelve whole nights of the built program in real time, calm and in storms 1, 3, 5, 8 and 9, by a player that reads only the screen. Each took 180.0 s of play, through six pauses. The score rose by the lit homes in every minute, a forced redraw showed no stale cell, and each second night's report compared it rightly with the first.
- Rule 7 at a person's speed, since the tests' players move every throttle at once. With about one key a tick, the whole city can be lit on the calm night and in all nine storms. Six fixed sweeps of the keyboard, at up to 100 keys a second, all scored less than timed play.
- The coach's other lines, in each minute of 22,000 nights, most with lapses and stray keys. The district that it says to open was always the next that would trip. "Nothing to close yet", "Close a switch", "Every home is lit", "Hold ↑" and "slowing down" were always true.
- Keys as other terminals send them: application-mode arrows, function and keypad keys, focus reports, terminal replies, Ctrl-S, Ctrl-D and Cyrillic. None was taken for another key. Starting in the background, and `bg` and `fg`, lost no time.

### For the owner to decide
README.md or NOTES.md allows each of these, but it can cost a player something. I saw 1 to 5 in the built program.

1. **A refusal can advise blacking out the city.** In storm 4, with a to f, i and j lit, a–e falls at 23:30. Then 6 gives "Both ends are live. Open Alder Quay or Eelmarket first." Opening Alder Quay, which is named first, darkens all 7,100 homes and stops two generators. Opening Eelmarket would cost two districts and the Gasworks. Should it leave out Alder Quay, which every district depends on?
2. **The coach doesn't say what else goes with the switch that it names.** In that same grid, with j the newest, it said at 23:31 "Press Shift+J to open Juniper before it trips." That also darkened d, e and i, and stopped the Gasworks while it gave its full 3,000 kW. The trip would have done so too.
3. **Two slips of a finger throw away a night.** q and s are both next to a. The first pauses, and the second then leaves the night with no question asked, as r does. A q that's meant as a pause but lands just after 06:00 quits, with the report unread and every best score gone.
4. **"Throttle up" can point at a throttle that does nothing yet.** Calm night: a at 20:00, ↑ in each minute from 20:01 to 20:11, e at 20:37, d at 20:38, 2 at 20:39. The grid is 1,701 kW short, and the coach says "Throttle up, and close a switch marked ›…". But ↑ now moves the Gasworks, which is 20 minutes from ready, and it's the mill that has room. Only a warning says "Press 1, then ↑".
5. **"Bring in another" comes when there's none to bring in.** It's said while the last generator is already warming up. It's also said in place of asking for the crew, as in storm 7 at 23:30, just after the fall of b–c has cut off the Tide Race.
6. **Storm 8 is much harder than the rest.** At about one key a tick, none of 4,000 random plans lit the whole city, against 8 to 155 on each other night. It took a search that also picks each district's moment, and that scored up to 4,547,150. The tests' plan for it wins after three trips, and its opening of Highspire at 03:00 does nothing, since Highspire is dark then.
