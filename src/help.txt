Give two orders, west first ("dig survey", or "d s"), or one for both crews.
Each takes a week:
  dig     Advance at the rock's pace. Each metre makes a load of rubble, and
          digging stops when the wagons and the siding can take no more.
  probe   Drill 250 m ahead, to see the rock and tame any fault. Probing serves
          both crews. An unprobed fault bursts in on the first crew to strike
          it, and brings the roof down. A suspect stretch hides one at most.
          If the crews have passed, a probe finds the other passage.
  line    Brick up 150 m of bad ground. Left bare, shale may fall after 4 weeks
          and shattered rock after 2. A fall takes 3 weeks of lining to clear.
          A report's "safe for 3 weeks" covers only ground that's already open,
          and digging into weaker rock can shorten it.
          Lining also seals out the water of limestone and shattered rock.
  pump    Lift 400 barrels from a low face, in place of the usual 40 a week.
          100 barrels slow the digging, and 250 stop the wagons.
  survey  Narrow the error bounds, so new digging can ease back to the line.
          Doubt grows ever faster between surveys, and old doubt lingers.
          Try two or three for each crew, the last with 300 m left to dig.
  rest    Do nothing. The wagons clear the siding under any order.
Add a count of 1 to 99 ("dig survey 3", or "d 3") to repeat the orders for up to
that many weeks. You get each week's news, but only the last report. The run
stops early if an order is refused or every hire ends. It also stops before any
week but its first, to show you a report in which:
  - the geologist has a warning for a crew that's ordered to dig
  - hammers are heard, and either crew is ordered to dig
  - a roof may fall that week, on a crew that isn't ordered to line
These take no time:
  steer west 2.5 north
          Aim 2.5 m north of where that face is thought to be. A passage can
          turn 1 m in 20. "steer west plan" aims for the planned line again.
  hire west drills, return west drills (or "hire w d")
          Each crew may hire one of each machine below. It works only once it's
          delivered, at the end of the first week that leaves the rails clear
          of falls and floods. It can't then be returned while they're blocked.
  report, help, quit
The machines, and their weekly rent:
  drills  £120. Granite goes at 48 m a week, limestone at 54 and sandstone at
          60. They shake the sights: every metre dug with them, in any rock,
          adds twice as much to the error of direction.
  engine  £20. The wagons take twice as many loads.
  pumps   £40. They lift 120 more barrels each week, under any order, even
          behind a fall or a flood.
Both crews share a purse of £2,000, and what you spend comes off your fee. Each
week, even the last, costs the rent of every machine that's working, idle or on
its way. If the purse can't pay for the next week, every hire ends. You may then
hire again with what's left, so long as it covers a week's whole rent.
