# Notes

## Open questions
None.

## Rules that must always hold
They hold with any machines.

1. A survey never moves tunnel that I've already dug, and never leaves me knowing less.
2. Each face really is within the error bounds that my report states.
3. I break through when the real passages touch, and only then. Digging stops at the first touch.
4. A crew stops digging whenever its rubble can't be hauled out, and no rubble vanishes.
5. Water gathers at a face that lies below its portal, and only there.
6. I'm never told that the crews have passed unless they have.
7. Once either crew has probed or dug some rock, the report never calls it unprobed, and a fault in it never bursts afterwards.
8. I'm shown each warning in time. No fault bursts on a crew without a warning in that week's report. Apart from a burst, no roof falls on a crew unless the last report that I was shown said that it may fall that week. No crew digs in a week whose report tells of hammers unless I was shown that report.
9. A legal pair of orders is always accepted, and a crew that digs gets further.
10. Until the game ends, only surveys, hammers and side probes tell me how far off the line a passage really is. Nothing tells me what's in unknown rock. The distance dug, the deadline, the suspect stretches and the metre at each portal aren't secret.
11. My purse is never overdrawn. Each week takes exactly the rent of what I have on hire, and my fee is docked exactly what left the purse.
12. No machine is delivered past a fall or a flood, and none does anything before its delivery or after its hire ends.
13. A run leaves my game and my purse exactly as if I had typed its orders once for each week that it played, and I see all the news of those weeks. It never plays more weeks than I asked for, or any after the game has ended, and it stops short only for a reason that its reply shows me.

## Other rules
The game's `help` (src/help.txt) gives the numbers for each order and each machine.

### A week's work
- West works first. If it breaks through, East's order is dropped. If either crew can't carry out its order, neither works.
- The crews always hold the planned gradient, and err only in plan: north or south of the line, and in how far they've come.
- A survey removes four fifths of the doubt gathered since the last one, and a quarter of the rest.
- A crew's aim stays as it is until the next `steer`, even after a survey.
- The wagons take less as a passage grows, and less again if they climb to the portal.
- A roof fall or a flood stops the wagons, and with them digging, probing and surveying. Lining and pumping can go on. Behind both, a refusal names the fall.
- Overdue weak rock has an even chance of falling each week, unless the crew is lining. Lining takes the ground that will fall soonest, and then the ground that's only wet.

### Known rock
- Rock is known to both crews once either has probed it or dug it, on whatever line. West's work counts for East's digging in the same week, but not the reverse.
- A fault is tamed once any metre of it is known, so it bursts once at most. It's still shattered rock, with that rock's pace, weak roof and leaks.
- The geologist warns a crew exactly when one of the 60 metres ahead of its face is both in a suspected stretch and not known, even if the fault there is already tamed.
- Otherwise, "Probed for N m ahead." gives that crew's own probe, if that reaches past the face.

### Runs
- A count is a last word of digits alone, after one or two orders, and may have leading zeros. A count of 1 is the same as none. A mistyped order is answered first, then a count outside 1 to 99, and only then an order that a crew can't carry out.
- A run prints each week's news under a line such as "-- Week 4 --". If it stops early, the news is followed by the refusal's first line, if there is one, and then "Stopped after 1 of 3 weeks." A warning has no line of its own there, since the report gives it. There's no "Stopped" line if the game ended. If the first week is refused, the reply is the usual refusal alone.
- Of the reasons to stop, the end of every hire comes first, then a refusal and then a warning, and only the first is given. A warning stops a run even if nothing would have come of it. Rising water doesn't, until an order is refused.

### Machines and the purse
- Each crew may hire one each of drills, an engine and pumps. A hire is refused if the crew already has that machine, or else if the purse couldn't pay the coming week's whole rent with it. A return is refused if the machine isn't on hire, or if it's been delivered and the rails are blocked.
- A machine is delivered at the end of the first week that leaves its crew's rails clear, and works from the next. One that's returned and hired again has to be delivered again. The crew that breaks through gets no delivery that week. If that's East, West has already had its own.
- Both crews share the purse. Each week costs the rent of every hired machine, whether it's working, idle or on its way, and so does the week of the breakthrough, for both crews. If the game goes on and a week leaves less than the next week's rent, every hire ends, after that week's deliveries and even behind blocked rails. What's left can be spent on new hires.
- Drills shake the sights even in rock where they're no faster. The error that they've added stays when they go, until a survey.
- Hired pumps add to what's lifted under any order, `pump` included, even behind a fall or a flood. The crew that digs uphill may hire them too, though they have nothing to lift.
- Machines are listed in the order drills, engine, pumps. A report puts "(on the way)" after each one that isn't delivered yet.
- A machine's name and its side may be shortened, but not the words `hire` and `return`.

### Meeting, passing and the ending
- The deadline is the time that the rock alone would take two crews by hand, plus 10 weeks. So it hints at how slow the hidden rock is, but not where. A breakthrough in the last week counts.
- Passages touch if they share so much as a corner.
- Hammers give a side only when the other passage is well off to it.
- Faces that are exactly level haven't passed. Passing doesn't lose the game, since the crews can still turn and break in from the side, for a smaller fee. Crews that pass out of earshot aren't told. They have a negative "Left to dig", the chart and their probes.
- If time runs out after the crews have passed, the ending gives the shorter of the distances that two side probes would.

### Figures and charts
- "Dug about 60 m." is exact, so a player who adds up the news knows the true distance dug.
- Positions and aims are rounded to a tenth of a metre. Distances between the passages are cut to one.
- Once the books say that the faces overlap, "Left to dig" is negative.
- Each column of a chart shows the middle metre of 30, so the last chart may stop short of the joint. In either chart, crews that share a `*` may not touch.

### The program
- A blank line repeats the report. The end of input quits. Nothing is saved.
- The exit code is 0 however the game ends, 1 if input can't be read, 2 for a bad option, 101 if output can't be written and 141 if its pipe is closed.
