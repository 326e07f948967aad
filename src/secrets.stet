// The proof that a report gives away nothing that's hidden.
part of report

// If two games differ only in what's hidden, their reports are the same. Nothing has to call this.
// It's code and not a lemma, so that the proof knows that both reports were made.
pub fn keeps_secrets(a: Game, b: Game) -> Bool {
  proved require look_alike(a, b)
  claim result

  proof banner_keeps_secrets(a, b)
  proof crew_keeps_secrets(a, b, :west)
  proof crew_keeps_secrets(a, b, :east)
  proof summary_keeps_secrets(a, b)
  weekly(a) == weekly(b)
}

// All that a player may know. It leaves out the real offsets, the faults of the sights, the luck to
// come, and the rock that neither crew has dug or probed.
spec fn look_alike(a: Game, b: Game) -> Bool {
  a.weeks_worked == b.weeks_worked
    and a.deadline == b.deadline
    and a.purse == b.purse
    and headings_look_alike(a.west, b.west)
    and headings_look_alike(a.east, b.east)
    and listen(a.west.passage.course, a.east.passage.course)
      == listen(b.west.passage.course, b.east.passage.course)
    and a.mountain.suspected_faults == b.mountain.suspected_faults
    and every at in 0..length {
      is_hidden(a, at) or a.mountain.rocks[at] == b.mountain.rocks[at]
    }
}

spec fn headings_look_alike(a: Heading, b: Heading) -> Bool {
  a.passage.course.size == b.passage.course.size
    and a.passage.fix == b.passage.fix
    and a.passage.aim == b.passage.aim
    and a.probed_to == b.probed_to
    and a.is_downhill == b.is_downhill
    and a.rubble == b.rubble
    and a.walls == b.walls
    and a.water == b.water
    and a.machines == b.machines
}

// The metre at each portal can be seen before it's dug.
spec fn is_hidden(game: Game, at: Int) -> Bool {
  from_west = max(max(game.west.passage.course.size, game.west.probed_to), 1)
  from_east = max(max(game.east.passage.course.size, game.east.probed_to), 1)
  from_west <= at < length - from_east
}

proof fn banner_keeps_secrets(a: Game, b: Game) {
  require look_alike(a, b)
  claim banner(a) == banner(b)

  prove charts.section(a) == charts.section(b)
}

proof fn crew_keeps_secrets(a: Game, b: Game, side: Side) {
  require look_alike(a, b)
  claim crew(a, side) == crew(b, side)

  prove a.known() == b.known()
  prove digging(a.heading(side), a.mountain) == digging(b.heading(side), b.mountain)
  prove ground_ahead(a.heading(side), a.mountain, a.known())
    == ground_ahead(b.heading(side), b.mountain, b.known())
  prove seepage(a.heading(side)) == seepage(b.heading(side))
  prove conditions(a.heading(side), a.mountain, a.known())
    == conditions(b.heading(side), b.mountain, b.known())
}

proof fn summary_keeps_secrets(a: Game, b: Game) {
  spec heard = listen(a.west.passage.course, a.east.passage.course)

  require look_alike(a, b)

  claim summary(a, heard) == summary(b, heard)
}
