// What a report's lines mean, and the proof that its parts add up to a true report.
part of report

// It gives true figures, and exactly the warnings and the hammers that are due.
spec fn is_true_report(lines: [Text], game: Game) -> Bool {
  opaque

  (any line in lines { bounds_face(line, game.west) })
    and (any line in lines { bounds_face(line, game.east) })
    and (any line in lines { bounds_gap(line, game) })
    and (any line in lines { states_money(line, game) })
    and gives_warnings(lines, game, :west)
    and gives_warnings(lines, game, :east)
    and tells_of_hammers(lines, listen(game.west.passage.course, game.east.passage.course))
}

// The line gives the books' figures for a face, and the real face is within them.
spec fn bounds_face(line: Str, heading: Heading) -> Bool {
  opaque

  course = heading.passage.course
  along = heading.passage.fix.distance.stated()
  across = heading.passage.fix.offset.stated()
  line == heading.side.title + "  " + spec_distance(along) + " in, " + spec_offset(across)
    and along.covers(course.size * 1_000_000)
    and across.covers(course.last() else 0)
}

// The rock that's really left is within the line's bounds. Apart from rounding, those are no wider
// than the two crews' together.
spec fn bounds_gap(line: Str, game: Game) -> Bool {
  opaque

  (west, east) = (game.west.passage, game.east.passage)
  any left: Stated {
    line == "Left to dig: " + spec_distance(left) + "."
      and left.covers((length - west.course.size - east.course.size) * 1_000_000)
      and left.margin * 100_000 < west.fix.distance.margin + east.fix.distance.margin + 150_000
  }
}

spec fn states_money(line: Str, game: Game) -> Bool {
  opaque

  (purse, rent) = (decimal_with_commas(game.purse), decimal_with_commas(game.spec_rent()))
  line == "Purse: £" + purse + ". Rent: £" + rent + " a week."
}

spec type Warning = fault | roof

spec fn gives_warnings(lines: [Text], game: Game, side: Side) -> Bool {
  warns(lines, side, :fault) == game.nears_suspect_rock(side)
    and warns(lines, side, :roof) == game.heading(side).walls.spec_may_fall()
}

// The warning is one of the indented lines below the crew's name, and it doesn't matter which.
spec fn warns(lines: [Text], side: Side, warning: Warning) -> Bool {
  opaque

  claim if result {
    any line in lines { line.starts_with(side.title) }
  }

  any top in 0..lines.size {
    lines[top].starts_with(side.title) and any at in top + 1..lines.size {
      is_warning(lines[at], warning)
        and every between in top + 1..at { lines[between].starts_with(" ") }
    }
  }
}

spec fn is_warning(line: Str, warning: Warning) -> Bool {
  match warning {
    :fault => line == "      {fault_warning}"
    :roof => says_may_fall(line, "      Roof: ")
  }
}

spec fn says_may_fall(line: Str, start: Str) -> Bool {
  opaque

  claim if result { line.starts_with(start) }

  line.starts_with(start) and line.ends_with("IT MAY FALL THIS WEEK.")
}

const west_hears_north = "West hears them to the north, East to the south."
const west_hears_south = "West hears them to the south, East to the north."

spec fn tells_of_hammers(lines: [Text], heard: Hammers?) -> Bool {
  hammers_say(lines, "") == (heard is not none)
    and hammers_say(lines, west_hears_north) == (heard?.bearing == :north)
    and hammers_say(lines, west_hears_south) == (heard?.bearing == :south)
    and lines.has(passed_warning) == (heard?.have_passed == true)
}

spec fn hammers_say(lines: [Text], ending: Str) -> Bool {
  any line in lines { line.starts_with("HAMMERS") and line.ends_with(ending) }
}

// No crew is sent the wrong way, or told that it has passed when it hasn't.
pub proof fn hammers_never_mislead(game: Game) {
  spec (west, east) = (game.west.passage.course, game.east.passage.course)
  claim if not game.is_through() and hammers_say(weekly(game), west_hears_north) {
    spec_separation(east, west) < 0 < spec_separation(west, east)
  }

  claim if not game.is_through() and hammers_say(weekly(game), west_hears_south) {
    spec_separation(west, east) < 0 < spec_separation(east, west)
  }

  claim if weekly(game).has(passed_warning) { west.size + east.size > length }

  if not game.is_through() { sides_are_opposite(west, east) }
}

// The rest of this file is the proof of `weekly`. It knows the parts only by these descriptions, so
// an edit to one part has to satisfy that part's claim, and nothing more.

spec fn is_banner(lines: [Text]) -> Bool {
  every line in lines {
    line == "" or line.starts_with("== Week") or line.starts_with(" ")
  }
}

spec fn is_paragraph(lines: [Text], side: Side) -> Bool {
  lines.size >= 2
    and lines[0].starts_with(side.title)
    and every at in 1..lines.size { lines[at].starts_with(" ") }
}

spec fn is_summary(lines: [Text]) -> Bool {
  lines.size > 0 and every line in lines {
    not (line.starts_with(" ") or line.starts_with("== BREAKTHROUGH"))
      and not (line.starts_with(Side.west.title) or line.starts_with(Side.east.title))
  }
}

spec fn is_true_paragraph(lines: [Text], game: Game, side: Side) -> Bool {
  is_paragraph(lines, side)
    and bounds_face(lines[0], game.heading(side))
    and gives_warnings(lines, game, side)
}

spec fn is_true_summary(lines: [Text], game: Game, heard: Hammers?) -> Bool {
  is_summary(lines)
    and (any line in lines { bounds_gap(line, game) })
    and (any line in lines { states_money(line, game) })
    and tells_of_hammers(lines, heard)
}

proof fn parts_make_true_report(top: [Text], west: [Text], east: [Text], end: [Text], game: Game) {
  spec heard = listen(game.west.passage.course, game.east.passage.course)

  require is_banner(top), is_true_summary(end, game, heard)
  require is_true_paragraph(west, game, :west), is_true_paragraph(east, game, :east)

  claim is_true_report(top + west + east + end, game)
  claim not announces_breakthrough(top + west + east + end)

  warnings_stay_with_their_crews(top, west, east, end)
  banner_is_routine(top)
  paragraph_is_routine(west, :west)
  paragraph_is_routine(east, :east)
  hammers_come_last(top + west + east, end, heard)
}

proof fn details_give_warnings(lines: [Text], details: [Text], side: Side) {
  require details.size > 0, lines.size == 1 + details.size, lines[0].starts_with(side.title)
  require every at, line in details { lines[1 + at] == "      {line}" }
  claim is_paragraph(lines, side)
  claim warns(lines, side, :fault) == details.has(fault_warning)
  claim warns(lines, side, :roof) == any line in details { says_may_fall(line, "Roof: ") }
}

proof fn warnings_stay_with_their_crews(top: [Text], west: [Text], east: [Text], end: [Text]) {
  require is_banner(top), is_paragraph(west, :west), is_paragraph(east, :east), is_summary(end)
  claim every warning: Warning {
    warns(top + west + east + end, :west, warning) == warns(west, :west, warning)
      and warns(top + west + east + end, :east, warning) == warns(east, :east, warning)
  }

  // Neither crew is named in the other's paragraph.
  prove every warning: Warning {
    not warns(east, :west, warning) and not warns(west, :east, warning)
  }

  warnings_add_up(top, west)
  warnings_add_up(top + west, east)
  warnings_add_up(top + west + east, end)
}

// A line that isn't indented ends the paragraph above it.
proof fn warnings_add_up(above: [Text], below: [Text]) {
  require below.size > 0, not below[0].starts_with(" ")
  claim every side: Side {
    every warning: Warning {
      warns(above + below, side, warning)
        == (warns(above, side, warning) or warns(below, side, warning))
    }
  }
}

// None of these lines could be taken for hammers or a breakthrough.
spec fn is_routine(lines: [Text]) -> Bool {
  not hammers_say(lines, "") and not lines.has(passed_warning) and not announces_breakthrough(lines)
}

proof fn banner_is_routine(lines: [Text]) {
  require is_banner(lines)
  claim is_routine(lines)
}

proof fn paragraph_is_routine(lines: [Text], side: Side) {
  require is_paragraph(lines, side)
  claim is_routine(lines)
}

proof fn hammers_come_last(above: [Text], below: [Text], heard: Hammers?) {
  require is_routine(above), tells_of_hammers(below, heard)
  claim tells_of_hammers(above + below, heard)
}
