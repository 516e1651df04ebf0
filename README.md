# Lights Back by Morning

This is a terminal game about restarting a power grid. The city of Tallowmere is dark, and only one small generator, the Old Mill, is turning. You have from 20:00 to 06:00, which takes three minutes, to light its eleven districts. Each one comes back with a surge of demand, and the generators are slow to speed up, so the game is in the timing.

Every lit home earns you a point a minute, and 5,000,000 points earn the top rank.

## Your first night
You need a UTF-8 terminal of at least 80 columns and 24 rows. From this folder, build the game and run it:

    stet build
    tmp/main

Press Space to leave the briefing, and hold ↑ until the throttle is at 100%. After about three seconds, the desk under the map looks like this. The figures depend a little on how quick you were.

```
                                             ▼ ››
   TRIP  █╍╍╍╍╍╍╍╍╍╍╍╍━━━━━━━━━━━━━━━━━╋━━━━━┃━━━━━━━━━━━╍╍╍╍╍╍╍╍╍╍╍╍█  BLOW
         demand 0 kW              240 kW spare           supply 240 kW

   1 Old Mill   ██░░░░░░░░░░░░░░░░░░   throttle 100%         240 of 2,400 kW
                       Now! Press a to light Alder Quay.
```

That last line is the coach. Press `a`, and the top of the screen says "400 of 13,200 homes lit". The coach calls your next two switches in the same way. After that you pick the moments yourself, by watching the needle.

The needle drifts toward BLOW when there's power to spare, and toward TRIP when there's too little. Let it climb, and then close a switch marked ›, so that the surge pulls it back down. The longer a district has been dark, the harder it surges.

Try to keep the needle in the safe band, which is the solid part of the dial. If it gets to TRIP, you lose the district that you connected last, and can't close its switch for 30 minutes. If it gets to BLOW, your busiest generator blows a valve and loses half its output. The coach tells you what to do whenever the needle leaves the band.

The mill can't carry the city alone. Once you've lit the district beside another generator, press that generator's number to start it. It draws power while it warms up, and then follows a throttle of its own.

| Key | What it does |
|-|-|
| ↑ ↓ (or → ←) | Moves the selected generator's throttle by 5% |
| `a` to `k` | Closes a district's switch |
| `A` to `K` | Opens it again, to shed load on your own terms |
| `1` to `4` | Selects a generator, and starts it if power has reached it |
| `5` to `9` | In a storm, sends the crew to a fallen line, or books it for the next strike |
| `0` | Cancels the booking |
| Space | Begins, pauses and resumes |
| `?` | Shows the briefing |
| `r` | Starts the same night again, while the clock is stopped |
| `s` | Moves on to the next storm, while the clock is stopped |
| `q` | Pauses, or quits if the clock is already stopped |

## Storms
Your first night is calm. When you've mastered it, there are nine storms. The `s` key goes round from the calm night through storms 1 to 9 and back, or you can begin with one:

    tmp/main --storm 3

Nothing is random, so you can learn each night. The calm night and each storm have their own best score, which counts only nights that you played to the end. The game saves nothing, so those last until you quit.

A storm brings down five lines, at 22:00, 23:30, 01:00, 02:30 and 04:00. These strikes have the keys `5` to `9`, in that order, and the desk forecasts the next. A fallen line carries nothing, so districts that are left with no path to the mill go dark, and their generators stop. A loop of lit districts rides out a strike.

| On the map | The line |
|-|-|
| `!!` | Is the next to fall |
| `×5` | Is down, and `5` sends the crew to it |
| `[×5]` | Has the crew on it |
| `(!!)`, `(×5)` | Is booked, before and after it falls |

You have one crew, which takes 20 minutes to mend a line and can't be recalled. It won't go to a line with both ends lit, so you may be told to open a switch first. While it works, you can't close a switch that would light both ends. Mending a line lights nothing by itself, and the morning report counts the lines that were mended.

To keep your hands on the throttle, book the crew ahead by pressing the key of the strike that's forecast. There's one booking at most, so a new one replaces it, and `0` cancels it. You can still send the crew elsewhere meanwhile. It takes up its booking by itself, as soon as it's free, the line is down and one end is dark. While only the two lit ends hold it up, the desk says "Crew awaits a dark end."

[NOTES.md](NOTES.md) has the finer rules.

## What's proved
`stet prove` shows that these hold all night, whatever commands you give and whenever you give them.

- **Power.** Every lit district has a path of lit districts and whole lines back to the Old Mill, which is always running.
- **Trips.** When the needle hits the bottom, the district that you connected last trips. Only a trip, a strike or a switch that you open darkens anything.
- **The score.** Each minute adds one point for each lit home, and no command changes the score.
- **Supply and demand.** A generator never speeds up faster than its rate, and any but the mill runs only while its district is lit. A dark district's surge grows with every minute.
- **The crew.** Its line never has both ends lit, and a mend takes exactly 20 minutes. Booking it lights nothing and darkens nothing.
- **The coach.** If its advice is that a low needle will hold or recover, or to start a generator, and you do just that, nothing trips in the next 30 minutes. A throttle that it asks for in a warning can really move that way.
- **Pauses.** The night doesn't change while the clock is stopped, unless you leave it for a fresh one.
- **Crashes.** Carrying out a command, playing a minute and drawing the board can't crash, unless memory runs out.

The proofs take as given the tables of districts, lines, generators and strikes, and some small helpers, such as the one that turns a surge into kilowatts. `stet prove --list-claims` prints these claims exactly, along with the finer ones.

## What's only tested
`stet test --scripts` tries the rest, on worked examples and on nights of random keys.

- **The keys and the clock.** Tests check that each key gives the right command, and that the clock keeps time through pauses. The code that reads the keys, runs the timer and centers the board isn't proved free of crashes.
- **The screen.** No proof covers its words or colors, including the coach's, the messages and the morning report. Tests read them back, and measure their contrast.
- **Which advice you get.** The proofs say that the advice above is safe to follow. That the coach picks the most useful advice, and says "Now!" at a good moment, is only tested.
- **The game's numbers.** Tests pin the map, the storms, the generators' ratings, and how fast a surge grows and the needle moves.
- **That you can win.** A simulated player who reacts once a second lights the whole city on the calm night and in every storm, and players who mash keys score less.

## The code
It's all in src/.

| Modules | Their job |
|-|-|
| night, and its part crew | They hold the rules of one night, and know nothing of the screen. |
| city, hours, storm, grid, generator, load, needle | These are the pieces that a night is made of. |
| app, stopwatch | They turn commands into play, and add pausing, best scores and the current message. |
| advice, lookahead | The coach picks its advice, by playing ahead on a copy of the night, and then words it. |
| news, cheaper_end | They say what each message reads, when it's true, and which end of a live line it names. |
| view | It has the layout and the keys. |
| map, desk, briefing, report, drawing, palette | They draw the parts of the screen. |
| main | It reads the command line, and takes over the terminal. |

A module's tests are beside it, as crew.tests is beside crew.stet. Two files span several modules: clock.tests checks the timer and pauses, and players.tests plays whole nights to check the game's balance and its pinned scores. The helpers that tests share are in src/helpers/, and test/run.stet types into the built program.
