# Lights Back by Morning

A terminal game. The city of Tallowmere is dark, and only the Old Mill is turning. Reconnect it by 06:00, timing each district's surge against generators that are slow to speed up. A night takes three minutes.

    stet build
    tmp/main

It needs a terminal of at least 80 by 24, with UTF-8. It saves nothing.

## How to play
| Key | What it does |
|-|-|
| ↑ ↓ (or → ←) | Moves the selected generator's throttle by 5% |
| `a` to `k` | Closes a district's switch. Those marked › have power waiting |
| `A` to `K` | Opens it again, to shed load on your own terms |
| `1` to `4` | Selects a generator, and starts it if power has reached it |
| Space | Begins, pauses and resumes |
| `?` | Shows the briefing |
| `r`, `q` | Starts again or quits, while the clock is stopped. During play, `q` pauses |

To begin, press Space, hold ↑, and press `a` when the bottom of the screen says "Now!". The coach calls your first three switches, and the rest are up to you.

The needle rises while supply is above demand, and falls while it's below. Let it climb, and then spend that on a district's surge. If it gets to TRIP, you lose the district that you connected last. If it gets to BLOW, your busiest generator loses half its output. Each lit home earns a point a minute, and 5,000,000 earns the top rank.

## What's proved
These hold for every sequence of commands and ticks. They assume that no call panics, as one would if a number overflowed.

- Every lit district has a chain of lit districts and lines back to the Old Mill, which is always running.
- A switch closes if power has reached it and it isn't resetting after a trip, and not otherwise. Opening one darkens only that district and those left with no path.
- When a tick leaves the needle at the bottom, the district that was connected last trips, along with any that had no other path. No other tick darkens anything.
- Each tick adds one point for each home that's lit at its end, and no home is counted twice. No command changes the score.
- Any other generator is warming up or running only while its district is lit, and it can always be started then.
- A dark district's surge grows with every tick, and no command changes a surge.
- A generator's output never rises by more than its rate in a tick, or passes its capacity. No command adds to it.

## What's only tested
- How supply and demand are added up, how the needle follows them, and the overspeed valve.
- The map's lines, and the times for warming up and resetting.
- The balance of the game. A simulated player who reacts once a second lights the whole city with no trips, and 30 who mash keys all do worse.
- The screen, the keys, the coach and the morning report. test/run.stet types into the built program.

## The code
The rules are in src/night.stet, which builds on city, grid, generator, load and needle, and knows nothing of the screen. src/app.stet adds pausing and messages, and src/view.stet has the layout and the keys.
