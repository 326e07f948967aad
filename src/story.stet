// What the player is told as things happen: the commission, each week's news and the ending.
import ./charts
import ./game { Game, News, Outcome, Refused }
import ./heading { Event }
import ./meeting { Joint, miss, width }
import ./mountain { Band, Stretch, length }
import ./runs { Run }
import ./units { decimetre, metre }
import ./wording { announces_breakthrough, spec_offset, spec_sideways, spec_tenths }

const hires_ended = "The purse can't pay the rent. Every hire has ended."

pub fn commission(game: Game, seed: u32) -> List<Text> {
  high = game.mountain.high_portal
  height = game.mountain.portal_height(high)
  [
    "MEETING UNDER THE MOUNTAIN (mountain {seed})",
    "",
    "The railway wants {length} m of tunnel in {game.deadline} weeks. You have a crew at each end.",
    "Their passages are only {width / metre} m wide, and neither runs quite where its crew thinks.",
    "The {high.name} portal is {height} m higher, so water will run down to that crew's face.",
    "The geologist suspects faults, and begs you to probe before you dig:",
  ]
    + game.mountain.suspected_faults.map(suspicion)
    + [
      "",
      "You have a purse of {wording.pounds(game.purse)} for machines, out of your fee: \"hire west drills\".",
      "Each week, give an order for each crew, west first: \"dig survey\". Or type help.",
    ]
}

fn suspicion(stretch: Stretch) -> Text {
  from_east = "{length - stretch.to} to {length - stretch.from} m from the east"
  "  {stretch.from} to {stretch.to} m from the west ({from_east})"
}

pub fn refusal(refused: Refused) -> Text { "{refused.side.title}: {refused.reason.message}" }

pub fn run_news(run: Run) -> List<Text> {
  claim not announces_breakthrough(result)
  claim without_dates(result) == run.weeks.flat_map(week => news(week))

  var lines = List<Text>()
  for at, week in run.weeks {
    invariant without_dates(lines) == run.weeks[..at].flat_map(done => news(done))

    if run.count > 1 { lines.push("-- Week {run.first_week + at} --") }
    lines.append(news(week))
  }

  lines
}

spec fn without_dates(lines: [Text]) -> [Text] {
  lines.filter(line => not line.starts_with("-- Week "))
}

// It's empty if the run did all its weeks.
pub fn early_stop(run: Run) -> List<Text> {
  if run.weeks.size == run.count { return [] }
  stopped = "Stopped after {run.weeks.size} of {run.count} weeks."
  if run.refused is some(refused) { [refusal(refused), stopped] } else { [stopped] }
}

pub fn news(news: News) -> List<Text> {
  claim not announces_breakthrough(result)
  claim without_dates(result) == result
  claim result.size == news.west.size + news.east.size + if news.hires_ended { 1 } else { 0 }
  claim every at, event in news.west { gives_figures(result[at], "West: ", event) }
  claim every at, event in news.east { gives_figures(result[news.west.size + at], "East: ", event) }

  lines =
    news.west.map(event => "West: {told(event)}") + news.east.map(event => "East: {told(event)}")
  if news.hires_ended { lines + [hires_ended] } else { lines }
}

// If the event is a measurement, the line gives its figures.
spec fn gives_figures(line: Str, crew: Str, event: Event) -> Bool {
  match event {
    :found_passage(north) => {
      place = "Its centre is " + spec_sideways(north) + " of ours."
      line == crew + "A side hole finds the other passage! " + place
    }
    :surveyed(before, after) => {
      found = "Surveyed. The face is " + spec_offset(after.offset.stated())
      line == crew + found + ". The doubt was ±" + spec_tenths(before.offset.stated().margin) + "."
    }
    else => true
  }
}

fn told(event: Event) -> Text {
  match event {
    :dug(metres) => "Dug about {metres} m."
    :entered(rock) => "Struck {rock.title}."
    :siding_filled => "Digging stopped early. The wagons and the siding were full."
    :reached_daylight => "Daylight! This passage has come out on the far side."
    :burst => "THE FAULT BURSTS IN, with mud and water. The crew got out just in time."
    :probed(core) => "Probe: {core_log(core)}."
    :found_passage(north) =>
      "A side hole finds the other passage! Its centre is {wording.sideways(north)} of ours."
    :lined(metres) => "Lined {metres} m."
    :roof_fell => "THE ROOF HAS FALLEN. The crew got out, but no wagon can get in."
    :worked_at_fall => "Timbered part of the way through the fall."
    :cleared_fall => "The fall is cleared."
    :waded => "Wading cost a third of the week."
    :flooded => "THE WATER IS OVER THE RAILS. No wagon can reach the face."
    :pumped => "All hands worked the pumps."
    :surveyed(before, after) => "Surveyed. The face is {wording.offset(after.offset)}. "
      + "The doubt was {wording.margin(before.offset)}."
    :rested => "Rested."
    :delivered(machines) => "Delivered: {machines.map(machine => machine.name).join(", ")}."
  }
}

fn core_log(core: [Band]) -> Text {
  if core.is_empty() { return "open air" }
  core.map(band => "{band.metres} m {band.rock.title}").join(", ")
}

pub fn ending(game: Game, outcome: Outcome) -> List<Text> {
  claim announces_breakthrough(result) == (outcome is :breakthrough(_))

  lines = match outcome {
    :breakthrough(joint) => breakthrough(game, joint)
    :out_of_time => out_of_time(game)
  }

  lines + charts.true_plan(game.west.passage.course, game.east.passage.course)
}

fn breakthrough(game: Game, joint: Joint) -> List<Text> {
  fee = game.fee(joint)
  [
    "",
    "== BREAKTHROUGH in week {game.weeks_worked} of {game.deadline} ==",
    "A drill slips into empty air, {joint.at} m from the west portal, and every lamp",
    "leans in the draught. {verdict(joint.step / decimetre)}",
    "",
    account_line("Contract", fee.contract),
    account_line("{wording.weeks(game.deadline - game.weeks_worked)} early", fee.early_bonus),
    account_line("Centres {wording.metres(joint.step)} apart", -fee.step_penalty),
    account_line("{game.overlap()} m dug in vain", -fee.waste_penalty),
    account_line("Machines hired", -fee.rent),
    account_line("Your fee, in pounds", fee.total()),
  ]
}

table verdict(step_decimetres: Int) -> Str {
  0..=4  => "You can hardly find the seam."
  5..=14 => "A little trimming, and the rails will run true."
  else   => "The trains will always slow for the kink."
}

fn account_line(item: Str, pounds: Int) -> Text {
  "  {item.pad_end(24)}{pounds.with_commas().pad_start(7)}"
}

fn out_of_time(game: Game) -> List<Text> {
  aside = wording.metres(miss(game.west.passage.course, game.east.passage.course))
  [
    "",
    "== OUT OF TIME ==",
    "The company sends its own surveyors, and another engineer.",
    "Your faces {how_faces_stood(game.overlap(), aside)}.",
  ]
}

fn how_faces_stood(overlap: Int, aside: Str) -> Text {
  if overlap > 0 {
    return "had passed by {overlap} m, and stood at least {aside} off each other's course"
  }

  along: Text = if overlap == 0 { "level" } else { "{-overlap} m short" }
  "were {along}, and stood {aside} out of line with each other"
}
