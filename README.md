# Lights Back by Morning

A terminal game. The city of Tallowmere is dark, and only the Old Mill is turning. Reconnect it by 06:00, timing each district's surge against generators that are slow to speed up. A night takes three minutes.

    stet build
    tmp/main
    tmp/main --storm 3

It needs a terminal of at least 80 by 24, with UTF-8. It saves nothing.

## How to play
| Key | What it does |
|-|-|
| ↑ ↓ (or → ←) | Moves the selected generator's throttle by 5% |
| `a` to `k` | Closes a district's switch. Those marked › have power waiting |
| `A` to `K` | Opens it again, to shed load on your own terms |
| `1` to `4` | Selects a generator, and starts it if power has reached it |
| `5` to `9` | In a storm, sends the crew to the fallen line that's marked with that key, or books it for the strike that's forecast |
| `0` | Cancels the booking |
| Space | Begins, pauses and resumes |
| `?` | Shows the briefing |
| `r`, `s`, `q` | Starts the same night again, moves on to the next storm or quits, while the clock is stopped. During play, `q` pauses |

To begin, press Space, hold ↑, and press `a` when the bottom of the screen says "Now!". The coach calls your first three switches, and the rest are up to you.

The needle drifts toward BLOW with a surplus and toward TRIP with a shortage, the farther the larger that is, and back to the middle as they even out. Let it climb, and then spend that on a district's surge. If it gets to TRIP, you lose the district that you connected last. If it gets to BLOW, your busiest generator loses half its output. When there's no power to spare, the coach says whether the dip will hold, or which switch to open. Each lit home earns a point a minute, and 5,000,000 earns the top rank.

## Storms
There are nine storms beside the calm night. `--storm N` begins with one, and `s` goes round them: calm, 1 to 9, calm again. Each has its own best score, until you quit, and the whole city can be lit in each.

A storm brings down five lines, at 22:00, 23:30, 01:00, 02:30 and 04:00. Their keys are `5` to `9`, in that order, and the desk forecasts the next. A fallen line carries nothing. Districts that it leaves with no path to the mill go dark and their generators stop, but no switch has to wait. A loop of lit districts rides out a strike.

| On the map | The line |
|-|-|
| `!!` | Is the next to fall |
| `×5` | Is down, and `5` sends the crew to it |
| `[×5]` | Has the crew on it |
| `(!!)`, `(×5)` | Is booked, before and after it falls |

You have one crew, which takes 20 minutes over a line and can't be recalled. It won't go to a line with both ends lit, so you may have to open a switch first, and the refusal names the end that costs you less. While it works, you can't close a switch that would light both ends. Mending a line lights nothing by itself. The morning report counts the lines mended.

To keep your hands on the throttle, book the crew ahead: while a strike is the one forecast, its key books the crew for its line. There's one booking at most, so a new one replaces it, and `0` cancels it. Until the line falls, you can still send the crew elsewhere. It takes up its booking by itself, as the line falls or, if it's busy then, as it finishes. If both ends are still lit, the desk says "Crew awaits a dark end.", and it starts the moment that one goes dark. From there it's an ordinary mend.

## What's proved
These hold for every sequence of commands and ticks. No command, tick, restart or change of storm can panic or overflow a number, and every command and tick finishes. Drawing the board can't panic either.

- **Power.** Every lit district has a chain of lit districts and whole lines back to the Old Mill, which is always running.
- **Switches.** A switch closes if power has reached it, it isn't resetting after a trip and it wouldn't light both ends of the crew's line, and not otherwise. Opening one darkens only that district and those left with no path. No other command darkens anything.
- **Trips.** When a tick leaves the needle at the bottom, the district that was connected last trips, along with any that had no other path. That one switch then waits 30 minutes, and nothing else gives a switch a wait.
- **Strikes.** A line falls only in the tick that its storm's table gives, and darkens only the districts that it leaves with no path. A tick with no trip or strike darkens nothing. Every fallen line has a key, and none falls on the calm night.
- **The crew.** The line that it's on never has both ends lit. A strike's key sends it exactly when it's free, and that line is down and has a dark end. By itself, it starts only on a line that's booked. Nothing recalls it, and the line is whole after exactly 20 ticks. Nothing else mends a line, and a mend lights nothing.
- **Bookings.** The key of the next strike books its line, in place of any other booking, and `0` cancels it. Neither changes anything else in the night, and no switch is refused for a booking. The crew takes it up as soon as it's free, the line is down and one end is dark. Until then, time doesn't end a booking, and nor does opening a switch. A fresh night has none.
- **The score.** Each tick adds one point for each home that's lit at its end, and no home is counted twice. No command changes the score. A storm's best score is the highest of its own nights that were played to the end, and so is the calm night's.
- **Generators.** Apart from the mill, a generator warms up or runs only while its district is lit, and can always be started then. One that power still reaches isn't disturbed by an opening, a trip or a strike.
- **Ramp rates.** A generator's output never rises by more than its rate in a tick, or passes its capacity. No command adds to it. A throttle command moves the selected generator's throttle by 5%, or as far as it goes, and no other.
- **Surges.** A dark district's surge grows with every tick, and is then over 1 kW a home. A lit one's fades by 5% a tick, rounded down to a whole watt for each home. No command changes a surge.
- **The needle.** Each tick swings it by the generators' output, less the demand. The demand is each lit district's usual load and whole surge, and the draw of any generator that's warming up. More demand never swings it higher. A shortage of over 15% of the running generators' capacity always moves it toward TRIP, and such a surplus toward BLOW. An imbalance of up to 13% never takes it to an end, and one of up to 8% never takes it out of the safe band.
- **Warnings.** The coach's line is a warning exactly while the needle is outside the safe band. The dial places the needle inside that band exactly when it's there.
- **Advice.** These hold whenever the coach gives such advice. That it gives the right advice at the right time is only tested.
  - When a warning asks for more or less throttle, that generator is running, and its throttle can move that way.
  - It says that there's no power to spare, or that the generators are slowing down, only when no running generator's throttle can be moved to help.
  - If it says that it will hold, or to let the needle recover, and you press nothing, no district trips in the next 30 minutes, and only a strike darkens one.
  - A call for more throttle warns of a trip exactly when, with no key pressed, one would come within 30 minutes and by dawn.
  - If it says to open a switch, that's the newest, and a district would otherwise trip within 30 minutes.
  - If it says to start a generator and you press just that key, no district trips in the next 30 minutes, and the generator is running before 06:00.
  - The crew key that it picks is the lowest that would send the crew to a line with one lit end, in time to mend it by dawn.
- **Messages.** A refusal, or the news that a generator is running, goes as soon as it stops being true. A message that's still true stays for 20 minutes, or until another takes its place. An empty row stays empty until there's a new refusal or event.
- **The end to open.** When the crew is refused because both ends are live, the end that's picked for you to open is never Alder Quay. Opening it stops no more generators than opening the other would. On a tie it darkens no more homes, and on a second tie it has the earlier letter. Counting those generators and homes is only tested.
- **The valve.** A valve blows exactly when the needle swings to the top. The generator that's giving the most loses half its output, and the needle returns to the middle.
- **Pauses.** Nothing in the night changes while the clock is stopped, unless you start again or change the storm.

The proofs don't cover reading the keys, or the words on the screen. They take as given the tables of districts, lines, generators and strikes, looking up a line or a strike in them, and the sum that turns a surge into kilowatts. They assume that memory doesn't run out.

## What's only tested
- The map's lines, each storm's lines and times, each generator's ratings, and how fast a surge grows.
- Exactly how far the needle moves in a minute, and how far a blown valve moves a throttle.
- That each key reaches the right switch, generator or strike, that `0` reaches the booking, and that a tick comes with every 300 ms of play, whatever the pauses.
- That a booking stands when you send the crew elsewhere, and that closing a switch, choosing a generator or moving a throttle leaves the crew and its booking alone.
- Which advice the coach gives, and which generator it picks when several would do. That includes "Now!", whether to throttle up or down, "bring in another", asking for the crew when you're flat out, and which way the needle is heading. For that last, the coach and the arrows beside the needle look just one minute ahead.
- Which event or refusal is shown when several apply, and that a message's words match the condition that keeps it on the screen.
- The balance of the game. A simulated player who reacts once a second lights the whole city with no trips, and 30 who mash keys all do worse. In each storm, one with a plan for it lights the whole city, though not always without a trip, and 30 who mash keys do worse, whether or not they book the crew.
- That the calm night scores as it did before there were storms, in nine nights whose scores are pinned.
- What the screen, the coach and the morning report say. In drawn nights, tests read the coach's line, the message row and the desk, do as they say, and check that each message is true and that the desk tells of a waiting crew. The code that centers the board, reads the keys and runs the timer isn't proved not to panic, since it goes through the terminal library. test/run.stet types into the built program.
- The colors. In xterm's 16 and 256 colors and in true color, under any sky, words have a contrast of at least 4.5 to 1, and the dim scenery 1.2 to 1. In eight random nights, no part of the board changes in color alone.

## The code
The rules are in src/night.stet, which builds on city, hours, storm, grid, generator, load and needle, and knows nothing of the screen. src/app.stet adds pausing, the stopwatch and messages, src/news.stet says what each message reads and when it's true, src/advice.stet is the coach, and src/view.stet has the layout and the keys.
