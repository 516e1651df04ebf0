# Lights Back by Morning

A terminal game. The city of Tallowmere is dark, and only the Old Mill is turning. Reconnect it by 06:00, timing each district's surge against generators that are slow to speed up. A night takes three minutes.

    stet build
    tmp/main

It needs a terminal of at least 80 by 24, with UTF-8. It saves nothing.

## How to play
| Key | What it does |
|-|-|
| ↑ ↓ (or → ←) | Moves the selected generator's throttle by 5% |
| `a` to `k` | Closes a district's switch. Those marked › have power waiting |
| `A` to `K` | Opens it again, to shed load on your own terms |
| `1` to `4` | Selects a generator, and starts it if power has reached it |
| Space | Begins, pauses and resumes |
| `?` | Shows the briefing |
| `r`, `q` | Starts again or quits, while the clock is stopped. During play, `q` pauses |

To begin, press Space, hold ↑, and press `a` when the bottom of the screen says "Now!". The coach calls your first three switches, and the rest are up to you.

The needle rises while supply is above demand, and falls while it's below. Let it climb, and then spend that on a district's surge. If it gets to TRIP, you lose the district that you connected last. If it gets to BLOW, your busiest generator loses half its output. Each lit home earns a point a minute, and 5,000,000 earns the top rank.

## What's proved
These hold for every sequence of commands and ticks. No command, tick or restart can panic or overflow a number, and every command and tick finishes.

- **Power.** Every lit district has a chain of lit districts and lines back to the Old Mill, which is always running.
- **Switches.** A switch closes if power has reached it and it isn't resetting after a trip, and not otherwise. Opening one darkens only that district and those left with no path. No other command darkens anything.
- **Trips.** When a tick leaves the needle at the bottom, the district that was connected last trips, along with any that had no other path. No other tick darkens anything. That one switch then waits 30 minutes, and nothing else gives a switch a wait.
- **The score.** Each tick adds one point for each home that's lit at its end, and no home is counted twice. No command changes the score. The best score is the highest of the nights that were played to the end.
- **Generators.** Apart from the mill, one is warming up or running only while its district is lit, and it can always be started then. One that power still reaches isn't disturbed by an opening or a trip.
- **Ramp rates.** A generator's output never rises by more than its rate in a tick, or passes its capacity. No command adds to it.
- **Surges.** A dark district's surge grows with every tick, and a lit one's never does. No command changes a surge.
- **The needle.** Each tick swings it by the generators' output, less the demand. That's each lit district's usual load and its whole surge, and the draw of any generator that's warming up. More demand never swings it higher. An imbalance of over 15% of the running capacity always moves it toward that end.
- **The valve.** One blows exactly when the needle swings to the top. The generator that's giving the most loses half its output, and the needle returns to the middle.
- **Pauses.** Nothing in the night changes while the clock is stopped, unless you start again.

The proofs begin at a command or a tick, and end at the state of the game. They take as given the tables of districts, lines and generators, and the sum that turns a surge into kilowatts. They assume that memory doesn't run out.

## What's only tested
- The map's lines, each generator's ratings, and the size of a surge and how fast it fades.
- Exactly how far the needle moves in a minute, and how far a key or a blown valve moves a throttle.
- That each key reaches the right switch or generator, and that a tick comes every 300 ms.
- The balance of the game. A simulated player who reacts once a second lights the whole city with no trips, and 30 who mash keys all do worse.
- The screen, the coach and the morning report. The code that draws them checks its numbers at run time, and isn't proved not to panic. test/run.stet types into the built program.
- The colors. In 16, 256 and true colors, nothing comes out in the color of its background, under any sky. How well two different colors contrast isn't tested.

## The code
The rules are in src/night.stet, which builds on city, hours, grid, generator, load and needle, and knows nothing of the screen. src/app.stet adds pausing and messages, and src/view.stet has the layout and the keys.
