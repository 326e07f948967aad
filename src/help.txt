Give two orders, west first ("dig survey", or "d s"), or one for both crews.
Each takes a week:
  dig     Advance at the rock's pace. Each metre makes a load of rubble, and
          digging stops when the wagons and the siding can take no more.
  probe   Drill 250 m ahead, to see the rock and tame any fault. Probing serves
          both crews. An unprobed fault bursts in on the first crew to strike
          it, and brings the roof down. A suspect stretch hides one at most.
          If the crews have passed, a probe finds the other passage.
  line    Brick up 150 m of bad ground. Left bare, shale may fall after 4 weeks
          and shattered rock after 2. A fall takes 3 weeks of lining to clear.
          Lining also seals out the water of limestone and shattered rock.
  pump    Lift 400 barrels from a low face, in place of the usual 40 a week.
          100 barrels slow the digging, and 250 stop the wagons.
  survey  Narrow the error bounds, so new digging can ease back to the line.
          Doubt grows ever faster between surveys, and old doubt lingers.
          Try two or three for each crew, the last with 300 m left to dig.
  rest    Do nothing. The wagons clear the siding under any order.
These take no time:
  steer west 2.5 north
          Aim 2.5 m north of where that face is thought to be. A passage can
          turn 1 m in 20. "steer west plan" aims for the planned line again.
  report, help, quit
