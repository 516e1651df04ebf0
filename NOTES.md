# Notes

## Open questions
- **Can part of the city run as an island?** The spec has one needle, so there is one grid. The Old Mill never stops, and any other generator stops if it loses its path to the mill.
- **Can a switch be closed ahead of the power?** No. It's refused until a line brings power to it, and it opens by itself when the power goes. So a district is lit exactly while its switch is closed.
- **What if the needle rises too far?** The spec only says what a fall does. Here the generator that's giving the most loses half its output, so that a full throttle isn't free.

## Rules that must always hold
1. A district is lit only while closed lines connect it to a running generator.
2. When the needle falls too far, the district that I connected last trips first. Nothing goes dark by itself at any other time.
3. Each lit household earns me exactly one point per tick, and nothing else changes my score.
4. A new generator starts, and keeps going, only while power reaches it.
5. The longer I leave a district dark, the bigger its surge. Flicking its switch doesn't shrink it.
6. A generator never speeds up faster than its own slow rate, whatever I press.
7. With good timing I can light the whole city by morning, and mashing keys does worse.
