Give two orders, west first ("dig survey", or "d s"), or one for both crews.
Each takes a week:
  dig     Advance at the rock's pace. Each metre makes a load of rubble, and
          digging stops when the wagons and the siding can take no more.
  survey  Narrow the error bounds, so that new digging can ease back to the line.
          Doubt grows ever faster between surveys, and old doubt is hard to shift.
  rest    Do nothing. The wagons clear the siding under any order.
These take no time:
  report, help, quit
