# Notes

## Open questions
- Should the coach ask for a generator that a strike, or a trip more than 30 minutes off, would stop while it warms up? For now it doesn't: "would be running before 06:00" is played out with no key pressed. So in storm 5, where d–e falls at 22:00, it stops asking for the Gasworks at 21:40. It could go by the clock alone instead.

## Rules that must always hold
1. A district is lit only while whole, closed lines connect it to the mill, which is always running.
2. When the needle falls too far, the district that I connected last trips first. A district goes dark by itself only through a trip, or a strike that leaves it no path.
3. Each lit household earns me exactly one point per tick, and nothing else changes my score.
4. A new generator starts, and keeps going, only while power reaches it. Opening a switch, a trip or a strike never disturbs one that power still reaches.
5. The longer I leave a district dark, the bigger its surge. Only a minute of light shrinks it, so flicking its switch between two ticks doesn't.
6. A generator never speeds up faster than its own slow rate, whatever I press.
7. With good timing I can light the whole city by morning, in any storm, and mashing keys does worse.
8. When a warning asks for more or less throttle, doing as it says really moves a running generator's throttle that way.
9. When the coach says that it will hold, and I press nothing, no district trips in the next 30 minutes.
10. A refusal is on the screen only while its reason is true.
11. The line that the crew is on never has both ends lit.
12. On the calm night, the same keys give the same score as they did before there were storms.
13. A booking lights nothing and darkens nothing, and no switch is refused for it before the crew starts work.
14. The crew works only on a fallen line that I sent it to or booked it for, one at a time, and each mend takes exactly 20 ticks.
15. A refusal of the crew never names the end that stops more generators, and never names Alder Quay.
16. When the coach says to start a generator or to let the needle recover, and I do just that, nothing trips in the next 30 minutes.
17. A warning says that a district will trip only when a trip is coming.

## Other rules
- There's one grid, with one needle and no islands. The Old Mill never stops, and any other generator stops if it loses its path to the mill. So opening Alder Quay darkens everything, even a district beside a running Gasworks.
- A generator that gives 0 kW counts as running. The idle mill lights whatever is switched on until the needle trips it.
- A switch can't be closed ahead of the power. It's refused until a line brings power to it, and it opens by itself when the power goes. So a district is lit exactly while its switch is closed.
- A tick is one minute of the night, and 300 ms of real time. The city and its demand are the same every night, and a storm's strikes are the same each time it's played.
- A home draws 1 kW. From 04:00 that climbs steadily, to 1.3 kW at 06:00.
- A surge starts at 1 kW a home, and grows by 4 W for each dark minute. It fades by 5% for each lit minute. A district that goes dark again keeps what was left, or 1 kW a home if that's more.
- A line falls in the tick that brings the clock to its time, after any trip or valve. Districts left with no path earn nothing for that minute, and their generators stop. That isn't a trip, so no switch waits.
- The key of a strike that isn't the one forecast does nothing if its line isn't down, or the crew is already there. Otherwise it's refused if the crew is busy, and then if both ends are lit. The crew can't be recalled, and its line is whole after 20 ticks, which lights nothing.
- When both ends are lit, the refusal names one to open: the one whose opening would stop fewer generators, running or warming up, or else darken fewer homes, or else the earlier letter. The name follows the grid while the message is up.
- The forecast strike's key books the crew for its line, in place of any other booking, even one whose line is already down. 0 cancels the booking, and never recalls the crew. Sending the crew elsewhere, or being refused, leaves the booking as it is. A fresh night has none.
- The crew takes up its booking as soon as it's free, the line is down and one end is dark. That's at the end of a tick, after any mend, trip or strike, or at once when a switch is opened. It uses the booking up, and makes no news.
- A booking whose line is down with both ends lit goes on waiting. While the crew is free, the desk then says "Crew awaits a dark end." where it would say "Crew on…". So a switch that's opened just to shed load can start the crew, and be refused for 20 minutes.
- A switch that would light both ends of the crew's line isn't marked ›, and that refusal comes before any other. Next, one whose lit neighbors are all across fallen lines is told that its line is down, and not that no power reaches it.
- The desk forecasts the next strike from the start of the night, and only that strike's line is marked as threatened. The forecast ends with the key that books the crew, or with "Crew booked." while that line is booked. The crew's line keeps its key on the map, and a booked line's mark is in parentheses, before and after it falls.
- The safe band is the middle 60% of the dial. Outside it the player is warned, and on the low side the windows flicker, but nothing trips until the needle gets to an end.
- A trip is coming if, with no key pressed, a district would trip within 30 minutes and by dawn.
- The coach asks for a generator to be started only if that would leave no trip coming, and it would be running before 06:00 with no other key pressed. It names the lowest number that fits, and otherwise goes on to its other advice. The key starts a generator either way.
- A low needle counts as coming back only if it rises in the next minute and no trip is coming. A high one just has to fall in the next minute.
- When the needle is outside the safe band and isn't coming back, the coach asks for the selected generator's throttle, if it's running and can move the right way. Otherwise it names the lowest-numbered generator that fits. One that's warming up isn't running.
- A call for more throttle ends with "or … will trip" only while a trip is coming. It names the newest district, even if a strike will darken that one first and leave an older one to trip.
- With a low needle and no throttle to raise, the coach says to open the newest district if a trip is coming. Otherwise it says that it will hold. With a high needle and no throttle to lower, it says that the generators are slowing down.
- Inside the safe band, the coach's line about closing a switch begins "Throttle up" only while a running generator's throttle is under 100%.
- Where the coach would speak of a switch marked › or of being flat out, and no switch is marked, it gives the lowest key that would send the crew to a line with one lit end. Failing that, as on the calm night, or from 05:41, when no mend can be done by dawn, it says that the generators are flat out if they are, and otherwise "Nothing to close yet." The key still sends the crew after 05:40.
- The line about being flat out ends with "or bring in another" only while a generator is off, its district is dark, and its warm-up would end before 06:00 if it began now. That goes by the clock alone.
- The coach's look ahead includes strikes, mends and the booking, but only a trip counts as a trip. So a strike can darken a district that it has just cued, or after it has said that it will hold or to let the needle recover.
- The more generators are running, the less a given imbalance moves the needle.
- One district trips in each minute that the needle is at the bottom. It earns nothing for that minute, and its switch can't be closed for the next 30. A switch that the player opened, or that only lost its feed, has no wait.
- A district that's opened and closed again between two ticks becomes the newest, with no new surge.
- A needle at the top blows a valve. The generator that's giving the most loses half its output, its throttle is pulled back, and the needle returns to the middle.
- A generator slows down twice as fast as it speeds up. A new one draws power while it warms up, and its throttle can be set meanwhile. If it's cut off, it has to warm up again, and the throttle keys go back to the mill.
- During a pause, no switch or throttle can be moved, the crew can't be sent or booked, and 0 does nothing. The minute goes on from where it stopped. A window that's too small pauses the game, and takes no key but q.
- Every stopped screen lists all of its keys. The header names the storm, and names nothing on the calm night.
- A message goes at once when it stops being true: when power reaches the switch, the switch resets, the district is lit or the generator stops. A storm's refusal goes when the condition that it was given for ends, so one of a switch goes once the lit district across the line is dark. The row is then empty, and no message comes back by itself. News of a trip, a valve, a strike or a mend tells of the past, so it stays true.
- A message that's still true stays for 20 minutes or until the next one. Of two in one minute only one is shown: a strike, or else a trip or a valve, or else a mend, or else a generator that's ready.
- Everything on the screen is visible in 16 colors too, and nothing is shown by color alone.
- Each storm has its own best score, as the calm night does. It counts only nights that were played to the end, and lasts until the program quits.
