# Notes

## Open questions
None.

## Rules that must always hold
1. A survey never moves tunnel that I've already dug, and never leaves me knowing less.
2. Each face really is within the error bounds that my report states.
3. I break through when the real passages touch, and only then. Digging stops at the first touch.
4. A crew stops digging whenever its rubble can't be hauled out, and no rubble vanishes.
5. Water gathers at a face that lies below its portal, and only there.
6. I'm never told that the crews have passed unless they have.
7. A fault that either crew has probed or dug into never bursts afterwards.
8. No fault bursts on a crew without a warning in that week's report.
9. The report never calls rock unprobed once either crew has probed or dug it.
10. A legal pair of orders is always accepted, and a crew that digs gets further.
11. Until the game ends, only surveys, hammers and side probes tell me how far off the line a passage really is. Nothing tells me what's in unknown rock. The distance dug, the deadline, the suspect stretches and the metre at each portal aren't secret.
12. My purse is never overdrawn. Each week takes exactly the rent of what I have on hire, and my fee is docked exactly what left the purse.
13. No machine is delivered past a fall or a flood, and none does anything before its delivery or after its hire ends.
14. Rules 1 to 11 hold with any machines. If I hire nothing, the game plays and pays as it did before there were machines.
15. A run leaves my game and my purse exactly as if I had typed its orders once for each week that it played, and I see all the news of those weeks.
16. A run never plays more weeks than I asked for, or any after the game has ended.
17. A run stops short only for a reason that its reply shows me.
18. No crew digs in a week whose report tells of hammers unless I was shown that report.
19. Apart from a fault's burst, no roof falls on a crew unless the last report that I was shown said that it may fall that week.

## Other rules
The game's `help` (src/help.txt) gives the numbers for each order and each machine.
- The deadline is the time that the rock alone would take two crews by hand, plus 10 weeks. So it hints at how slow the hidden rock is, but not where. A breakthrough in the last week counts.
- The crews always hold the planned gradient, and err only in plan: north or south of the line, and in how far they've come.
- "Dug about 60 m." is exact, so a player who adds up the news knows the true distance dug.
- Passing doesn't lose the game. The crews can still turn and break in from the side, for a smaller fee.
- Skipping probes is a risk, but doesn't usually lose the game.
- Passages are 3 m wide, and touch if they share so much as a corner.
- The fee is £10,000, plus £1,000 for each week early, less £200 for each 0.1 m between the centres, £3 for each metre of overlap and all the rent that was paid.
- Each crew gets its own order each week. The west crew works first. If it breaks through, the east crew's order is dropped.
- Rock is known once either crew has probed it or dug it, on whatever line. West's work counts for East's digging in the same week, but not the reverse.
- A fault is tamed for both crews once any metre of it is known, so it bursts once at most. It's still shattered rock, with that rock's pace, weak roof and leaks.
- The geologist warns a crew exactly when one of the 60 metres ahead of its face is both in a suspected stretch and not known, even if the fault there is already tamed.
- "Probed for N m ahead." gives that crew's own probe. It appears when that reaches past the face and there's no warning.
- If either crew can't carry out its order, neither works, and no week passes.
- A count is a last word of digits alone, after one or two orders, and may have leading zeros. A count of 1 is the same as none. A mistyped order is answered first, then a count outside 1 to 99, and only then an order that a crew can't carry out.
- A run prints each week's news under a line such as "-- Week 4 --", and then one report or the ending. If its first week is refused, the reply is the usual refusal alone.
- A run that stops early follows its news with the refusal's first line, if there is one, then "Stopped after 1 of 3 weeks." and the report. There's no "Stopped" line if it did all its weeks or the game ended.
- A run that stops because every hire has ended doesn't try the next week, so it gives no refusal. If the next week is both refused and warned of, the refusal is given.
- A run stops before any later week whose report has the geologist's warning for a crew that's ordered to dig. That includes a false alarm, and a stretch whose fault is already tamed.
- A run stops before any later week whose report has a HAMMERS line, if either crew is ordered to dig.
- A run stops before any later week whose report says "IT MAY FALL THIS WEEK" of a crew that isn't ordered to line, even one that's resting. It stops whether or not the roof would have fallen.
- A run's first week is played under any warning, since the player has seen that report. A stop for a later warning has no line of its own, since the report gives it. Rising water doesn't stop a run until an order is refused.
- A roof fall or a flood stops the wagons, and with them digging, probing and surveying. Lining and pumping can go on.
- The wagons take less as a passage grows, and less again if they climb to the portal. Once they're full, a crew digs on until 30 loads wait in the siding.
- The tunnel falls steadily from one portal to the other, so only the crew from the high portal ever has to pump.
- Overdue weak rock has an even chance of falling each week, unless the crew is lining.
- Lining takes the ground that will fall soonest, and then the ground that's only wet.
- A survey removes four fifths of the doubt gathered since the last one, and a quarter of the rest.
- A crew's aim stays as it is until the next `steer`, even after a survey.
- Hammers carry 120 m. Once the crews have passed, that counts from whichever face is nearer to the passage beside it, however far apart the faces are. They give a side only when the other passage is well off to it.
- Crews that pass out of earshot aren't told. They have a negative "Left to dig", the chart and their probes.
- Faces that are exactly level haven't passed, but a probe from either finds the other passage.
- If time runs out after the crews have passed, the ending gives the shorter of the distances that two side probes would.
- Once the books say that the faces overlap, "Left to dig" is negative.
- Positions and aims are rounded to a tenth of a metre. Distances between the passages are cut to one.
- Each column of a chart shows the middle metre of 30, so the last chart may stop short of the joint. A `*` marks a place that both crews share at that scale, whether or not they touch.
- Each crew may hire one each of drills, an engine and pumps. Hiring and returning take no time.
- A machine is delivered at the end of the first week that leaves its crew's rails clear, and works from the next. One that's returned and hired again has to be delivered again.
- The crew that breaks through gets no delivery that week. If that's East, West has already finished its week, and had its delivery.
- Drills shake the sights even in rock where they're no faster. The error that they've added stays when they go, until a survey.
- Hired pumps add to what's lifted under any order, `pump` included, even behind a fall or a flood. The crew that digs uphill may hire them too, though they have nothing to lift.
- A hire is refused if the crew already has that machine on hire, or else if the purse couldn't pay the coming week's whole rent with it. A return is refused if the machine isn't on hire, or if it's been delivered and the rails are blocked.
- Both crews share one purse of £2,000. Each week costs the rent of every hired machine, whether it's working, idle or on its way. That includes the week of the breakthrough, for both crews.
- If the game goes on and a week leaves less in the purse than the next week's rent, every hire ends, even behind blocked rails. That comes after the week's deliveries. What's left can be spent on new hires.
- Machines are listed in the order drills, engine, pumps. A report puts "(on the way)" after each one that isn't delivered yet.
- A machine's name and its side may be shortened, but not the words `hire` and `return`.
- A blank line repeats the report. The end of input quits. Nothing is saved.
- The exit code is 0 however the game ends, 1 if input can't be read, 2 for a bad option, 101 if output can't be written and 141 if its pipe is closed.
