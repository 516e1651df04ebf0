# Notes

## Rules that must always hold
1. A district is lit only while whole, closed lines connect it to the mill, which is always running.
2. When the needle falls too far, the district that I connected last trips first. A district goes dark by itself only through a trip, or a strike that leaves it no path.
3. Each lit household earns me exactly one point per tick, and nothing else changes my score.
4. A new generator starts, and keeps going, only while power reaches it. Opening a switch, a trip or a strike never disturbs one that power still reaches.
5. The longer I leave a district dark, the bigger its surge. Only a minute of light shrinks it, so flicking its switch between two ticks doesn't.
6. A generator never speeds up faster than its own slow rate, whatever I press.
7. With good timing I can light the whole city by morning, in any storm, and mashing keys does worse.
8. I can take the coach at its word. A throttle that a warning asks for is a running generator's, and can move that way. If it says that it will hold, to let the needle recover or to start a generator, and I do just that, nothing trips in the next 30 minutes. It says that a district will trip only when a trip is coming.
9. A message is on the screen only while it's true.
10. The crew works only on a fallen line that I sent it to or booked it for, one at a time. That line never has both ends lit, and each mend takes exactly 20 ticks.
11. A booking lights nothing and darkens nothing, and no switch is refused for it before the crew starts work.
12. A refusal of the crew names the end whose opening stops fewer generators, running or warming up, or else darkens fewer homes, or else has the earlier letter. It never names Alder Quay.

## Other rules
These are the ones that neither SPEC.md nor README.md gives.

### Switches and trips
- There's one grid, with one needle and no islands. So opening Alder Quay darkens everything, even a district beside a running Gasworks.
- A switch can't be closed ahead of the power, and it opens by itself when the power goes. So a district is lit exactly while its switch is closed.
- One district trips in each minute that the needle is at the bottom, and takes with it any that had no other path. Only its own switch has to wait. One that I opened, or that lost its feed to a trip or a strike, doesn't.
- A district that goes dark in a tick earns nothing for that minute.
- A district that's opened and closed again between two ticks becomes the newest, with no new surge.

### Demand, generators and the needle
- A home draws 1 kW. From 04:00 that climbs steadily, to 1.3 kW at 06:00.
- A surge starts at 1 kW a home, and grows by 4 W for each dark minute. It fades by 5% for each lit minute, rounded down to a whole watt a home. A district that goes dark again keeps what was left, or 1 kW a home if that's more.
- A generator that gives 0 kW counts as running. The idle mill lights whatever is switched on until the needle trips it.
- A generator slows down twice as fast as it speeds up. Its throttle can be set while it warms up. If it's cut off, it has to warm up again, and the throttle keys go back to the mill.
- The needle goes by the imbalance as a share of the running generators' capacity, so more generators make it steadier. Over 15% always moves it toward an end. Up to 13% never takes it to one, and up to 8% never takes it out of the safe band.
- The safe band is the middle 60% of the dial. Below it the windows flicker, but nothing trips or blows until the needle gets to an end.
- A blown valve also pulls that generator's throttle back, and returns the needle to the middle.

### Strikes and the crew
- A line falls in the tick that brings the clock to its time, after any trip or valve.
- The key of a strike that isn't the one forecast does nothing if its line isn't down, or the crew is already there. Otherwise it's refused if the crew is busy, and then if both ends are lit. The end that's named follows the grid while the message is up.
- A switch that would light both ends of the crew's line isn't marked ›, and that refusal comes before any other. Next, one whose lit neighbors are all across fallen lines is told that its line is down, and not that no power reaches it.
- A booking lasts until the crew takes it up, I cancel or replace it, or I leave the night. Replacing it makes no news, even if its line is already down, and nor does taking it up. The crew takes it up at the end of a tick, after any mend, trip or strike, or at once when a switch is opened. So a switch that's opened just to shed load can start the crew, and be refused for 20 minutes.
- The desk forecasts the next strike from the start of the night. The forecast ends with the key that books the crew, or with "Crew booked." while that line is booked.

### The coach
- A trip is coming if, with no key pressed, a district would trip within 30 minutes and by dawn. The look ahead includes strikes, mends and the booking, but only a trip counts as a trip. So a strike can darken a district that the coach has just cued, or after it has said that it will hold or to let the needle recover.
- A low needle counts as coming back only if it rises in the next minute and no trip is coming. A high one just has to fall in the next minute.
- When the needle is outside the safe band and isn't coming back, the coach asks for the selected generator's throttle, if it's running and can move the right way. Otherwise it names the lowest-numbered generator that fits. One that's warming up isn't running.
- While a trip is coming, a call for more throttle ends with "or … will trip". It names the newest district, even if a strike will darken that one first and leave an older one to trip.
- With a low needle and no throttle to raise, the coach says to open the newest district if a trip is coming. Otherwise it says that it will hold. With a high needle and no throttle to lower, it says that the generators are slowing down.
- The coach asks for a generator to be started only if that would leave no trip coming, and it would be running before 06:00 with no other key pressed. So it doesn't ask for one that a strike or a trip would stop while it warms up. It names the lowest number that fits, and otherwise goes on to its other advice. The key starts a generator either way.
- Inside the safe band, the coach's line about closing a switch begins "Throttle up" only while a running generator's throttle is under 100%.
- Where the coach would speak of a switch marked › or of being flat out, and no switch is marked, it gives the lowest key that would send the crew to a line with one lit end. Failing that, as on the calm night, or from 05:41, when no mend can be done by dawn, it says that the generators are flat out if they are, and otherwise "Nothing to close yet." The key still sends the crew after 05:40.
- The line about being flat out ends with "or bring in another" only while a generator is off, its district is dark, and its warm-up would end before 06:00 if it began now. That goes by the clock alone.

### Messages
- A refusal goes as soon as the condition that it was given for ends, even if the key would now be refused for another. News that a generator is running goes when it stops. The row is then empty, and no message comes back by itself. News of a trip, a valve, a strike or a mend tells of the past, so it stays true.
- A message that's still true stays for 20 minutes or until the next one. Of two in one minute only one is shown: a strike, or else a trip or a valve, or else a mend, or else a generator that's ready.

### The clock and the screen
- A tick is one minute of the night, and 300 ms of real time.
- During a pause, no switch or throttle can be moved, the crew can't be sent or booked, and 0 does nothing. The minute goes on from where it stopped. A window that's too small pauses the game, and takes no key but q, which quits.
- Every stopped screen lists all of its keys. The header names the storm, and names nothing on the calm night.
- Everything on the screen is visible in 16 colors too, and nothing is shown by color alone.
