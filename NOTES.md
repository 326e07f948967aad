# Notes

## Open questions
- Should skipping probes usually lose the game? Here it doesn't. A test player who never probes wins about 60% of mountains, against 99% with probes. A burst could cost more weeks.
- May a crew dig on while its rubble waits in a siding? Here it may, for up to 30 loads. The stricter reading of the spec would stop it as soon as the wagons are full.
- Should hammers carry along a passage? Here they do: faces that have passed by 500 m are "loud" if a passage runs close by. Measuring from face to face would leave such crews without a bearing.
- Should crews that pass out of earshot be told? Here they aren't. They have a negative "Left to dig", the chart and their probes.
- Should the true distance dug be hidden? Here it isn't. The report gives it with bounds, but "Dug about 60 m." is exact, so a player who adds up the news knows it.
- May the deadline hint at the hidden rock? Here it does, since it's worked out from all of the rock. It says how slow the mountain is, but not where.
- Can the crews also miss in height? The spec doesn't say. Here they always hold the planned gradient, and err only in plan: north or south of the line, and in how far they've come.
- Is there one order a week, or one for each crew? Here each crew gets its own.
- Does passing lose the game? Here it doesn't. The crews can still turn and break in from the side, for a smaller fee.

## Rules that must always hold
1. A survey never moves tunnel that I've already dug, and never leaves me knowing less.
2. Each face really is within the error bounds that my report states.
3. I break through when the real passages touch, and only then. Digging stops at the first touch.
4. A crew stops digging whenever its rubble can't be hauled out, and no rubble vanishes.
5. Water gathers at a face that lies below its portal, and only there.
6. I'm never told that the crews have passed unless they have.
7. A fault that either crew has probed or dug into never bursts afterwards.
8. No fault bursts on a crew without a warning in that week's report.
9. The report never calls rock unprobed once either crew has probed or dug it.
10. A legal pair of orders is always accepted, and a crew that digs gets further.
11. Until the game ends, only surveys, hammers and side probes tell me how far off the line a passage really is. Nothing tells me what's in unknown rock. The distance dug, the deadline, the suspect stretches and the metre at each portal aren't secret.

## Other rules
The game's `help` (src/help.txt) gives each order's numbers.
- The deadline is the time that the rock alone would take two crews, plus 10 weeks. A breakthrough in the last week counts.
- Passages are 3 m wide, and touch if they share so much as a corner.
- The fee is £10,000, plus £1,000 for each week early, less £200 for each 0.1 m between the centres and £3 for each metre of overlap.
- The west crew works first. If it breaks through, the east crew's order is dropped.
- Rock is known once either crew has probed it or dug it, on whatever line. West's work counts for East's digging in the same week, but not the reverse.
- A fault is tamed for both crews once any metre of it is known, so it bursts once at most. It's still shattered rock, with that rock's pace, weak roof and leaks.
- The geologist warns a crew exactly when one of the 60 metres ahead of its face is both in a suspected stretch and not known, even if the fault there is already tamed.
- "Probed for N m ahead." gives that crew's own probe. It appears when that reaches past the face and there's no warning.
- If either crew can't carry out its order, neither works, and no week passes.
- A roof fall or a flood stops the wagons, and with them digging, probing and surveying. Lining and pumping can go on.
- The wagons take less as a passage grows, and less again if they climb to the portal. Up to 30 loads can wait in the siding.
- The tunnel falls steadily from one portal to the other, so only the crew from the high portal ever has to pump.
- Overdue weak rock has an even chance of falling each week, unless the crew is lining. The report always warns first.
- Lining takes the ground that will fall soonest, and then the ground that's only wet.
- A survey removes four fifths of the doubt gathered since the last one, and a quarter of the rest.
- A crew's aim stays as it is until the next `steer`, even after a survey.
- Hammers carry 120 m. Once the crews have passed, that counts from whichever face is nearer to the passage beside it. They give a side only when the other passage is well off to it.
- Faces that are exactly level haven't passed, but a probe from either finds the other passage.
- If time runs out after the crews have passed, the ending gives the shorter of the distances that two side probes would.
- Once the books say that the faces overlap, "Left to dig" is negative.
- Positions and aims are rounded to a tenth of a metre. Distances between the passages are cut to one.
- Each column of a chart shows the middle metre of 30, so the last chart may stop short of the joint. A `*` marks a place that both crews share at that scale, whether or not they touch.
- A blank line repeats the report. The end of input quits. Nothing is saved.
- The exit code is 0 however the game ends, 1 if input can't be read, 2 for a bad option, 101 if output can't be written and 141 if its pipe is closed.
