// One crew's end of the works, and what a week's order does there.
import random { Rng }
import ./machines { Machine, Machines, Status }
import ./meeting { separation, spec_separation, spec_touch, stops_at_first_touch, touch }
import ./mountain { Band, Known, Mountain, Rock, Side, length }
import ./passage { Fix, Passage, continues }
import ./units { Micrometres }
import ./walls { Walls }
import ./water { flood_level, wading_level }

pub const siding_loads = 30  // A metre of tunnel makes one load of rubble.
const probe_reach = 250
const inrush_barrels = 300
pub const minutes_a_week = 6 * 24 * 60

pub type Order = dig | probe | line | pump | survey | rest

// Why a crew can't carry out an order.
pub table Refusal | message: Str {
  fallen          | "A roof fall blocks the rails. Order line to clear it."
  flooded         | "Water covers the rails. Order pump."
  still_flooding  | "Water covers the rails. Order pump, or line to stop it coming in."
  nothing_to_pump | "There's no water at the face."
  nothing_to_line | "There's no bad ground to line."
}

spec fn Refusal.advises(self, order: Order) -> Bool {
  @message.contains("Order ") and @message.contains(order.name)
}

// What a foreman has to tell at the end of a week.
pub type Event =
  | dug(Int)
  | entered(Rock)
  | siding_filled
  | reached_daylight
  | burst
  | probed(List<Band>)
  | found_passage(north: Micrometres)
  | lined(Int)
  | roof_fell
  | worked_at_fall
  | cleared_fall
  | waded
  | flooded
  | pumped
  | surveyed(before: Fix, after: Fix)
  | rested
  | delivered(List<Machine>)

pub type Heading {
  pub readonly side: Side,
  pub readonly is_downhill: Bool,
  pub readonly passage: Passage,
  pub readonly rubble: Int = 0,  // Loads waiting in the siding.
  pub readonly hauled: Int = 0,  // Loads tipped outside.
  pub readonly walls: Walls = Walls(),
  pub readonly water: Size = 0,     // Barrels at the face.
  pub readonly probed_to: Int = 0,  // The depth that the last probe reached.
  pub readonly machines: Machines = Machines {},
  rng: Rng,
}
  // No rubble vanishes, and there's never more inside than the siding holds.
  claim @rubble + @hauled == @passage.course.size and 0 <= @rubble <= 30
  claim @is_downhill or @water == 0
  claim @passage.course.size <= length
  claim every method { continues(@passage.course, old @passage.course) }
  // Rock that's been probed stays probed.
  claim @probed_to <= min(@passage.course.size + probe_reach, length)
  claim every method { @probed_to >= old @probed_to }

pub fn Heading.new(side: Side, mountain: Mountain, take rng: Rng) -> Heading {
  passage = Passage(edit rng)
  Heading { side, is_downhill: side == mountain.high_portal, passage, rng }
}

pub fn Heading.depth(self) -> Int { @passage.course.size }

// How far from its portal this crew has dug or probed.
pub fn Heading.known_depth(self) -> Int { max(@depth(), @probed_to) }

pub fn Heading.steer(edit self, north: Micrometres?) { @passage.steer(north) }

pub spec fn Heading.is_same_but_for_aim(self, other: Heading) -> Bool {
  @passage.is_same_but_for_aim(other.passage)
    and identical(self, Heading { ..other, passage: @passage })
}

pub fn Heading.hire(edit self, machine: Machine) { @machines.set(machine, :on_the_way) }

pub fn Heading.end_hire(edit self, machine: Machine) { @machines.set(machine, :not_hired) }

pub fn Heading.end_every_hire(edit self) { @machines = Machines {} }

// One machine has this status, and nothing else has changed.
pub spec fn Heading.is_same_but_for_hire(
  self,
  before: Heading,
  machine: Machine,
  status: Status,
) -> Bool {
  identical(self, Heading { ..before, machines: @machines }) and every other: Machine {
    @machines.status(other) == if other == machine { status } else { before.machines.status(other) }
  }
}

pub fn Heading.is_blocked(self) -> Bool {
  claim result == @spec_is_blocked()

  @blockage() is not none
}

pub spec fn Heading.spec_is_blocked(self) -> Bool { @walls.fall_weeks > 0 or @water >= 250 }

// What keeps the wagons from the face, if anything does.
fn Heading.blockage(self) -> Refusal? {
  if @walls.has_fallen() { return :fallen }
  if @water < flood_level { return none }
  if @walls.inflow() > 0 { :still_flooding } else { :flooded }
}

pub fn Heading.refusal(self, order: Order) -> Refusal? {
  claim (result is none) == @can_do(order)

  // The reason is true, and every remedy that it names is open to the crew.
  claim if result == :fallen { @walls.fall_weeks > 0 and @can_do(:line) }
  claim if result is some(:flooded | :still_flooding) {
    @water >= 250 and @can_do(:pump) and (result == :still_flooding) == (@walls.spec_inflow() > 0)
  }

  claim every remedy: Order {
    if result is some(reason) and reason.advises(remedy) { @can_do(remedy) }
  }

  match order {
    :dig | :probe | :survey => @blockage()
    :line => if @walls.needs_work() { none } else { :nothing_to_line }
    :pump => if @water > 0 { none } else { :nothing_to_pump }
    :rest => none
  }
}

// Whether an order is legal.
pub spec fn Heading.can_do(self, order: Order) -> Bool {
  match order {
    :dig | :probe | :survey => not @spec_is_blocked()
    :line => @walls.fall_weeks > 0 or @walls.bare_metres() > 0
    :pump => @water > 0
    :rest => true
  }
}

// The metres of this rock that the crew can dig in a week.
pub fn Heading.pace(self, rock: Rock) -> Int {
  if @machines.is_delivered(:drills) { rock.drilled } else { rock.pace }
}

// The loads that the wagons can take out this week. Trips grow longer with the tunnel, and a
// heading that's driven downhill has to pull its full wagons up.
pub fn Heading.haulage(self) -> Int {
  spec usual = (if @is_downhill { 42_000 } else { 50_000 }) / (600 + @depth())
  claim if not @spec_is_blocked() {
    result == if @machines.engine == :delivered { 2 * usual } else { usual }
  }

  if @is_blocked() { return 0 }
  effort = if @is_downhill { 42_000 } else { 50_000 }
  loads = effort / (600 + @depth())
  if @machines.is_delivered(:engine) { 2 * loads } else { loads }
}

// Works for a week. Digging stops on touching the `other` passage.
pub fn Heading.work(
  edit self,
  order: Order,
  mountain: Mountain,
  known: Known,
  other: [Micrometres],
) -> List<Event> {
  proved require @refusal(order) is none
  claim stays_within_limits(old self, self, order)
  claim does_its_work(old self, self, order, result, mountain, other)
  claim obeys_delivery_rule(old self, self, other)
  claim @machines.spec_rent() == (old @machines).spec_rent()
  claim if result.has(:roof_fell) { order != :line and (old @walls).spec_may_fall() }
  claim if result.has(:burst) { order == :dig }
  claim if result.has(:burst) { mountain.is_unknown_fault(@side, @depth() - 1, known) }
  claim if result.has(:burst) and mountain.suspects_every_fault() {
    mountain.spec_calls_for_warning(@side, old @depth(), known)
  }

  spare_wagons = @clear_siding()
  var events: List<Event> = match order {
    :dig => @dig(spare_wagons, mountain, known, other)
    :probe => @probe(mountain, other)
    :line => @line()
    :pump => [:pumped]
    :survey => [@survey()]
    :rest => [:rested]
  }

  // A breakthrough ends the job before the week is out.
  if touch(@passage.course, other) { return events }

  if @walls.weather(edit @rng, is_propped: order == :line) { events.push(:roof_fell) }
  inrush = if events.has(:burst) { inrush_barrels } else { 0 }
  if @gather_water(inrush, order == :pump) { events.push(:flooded) }
  if @take_delivery() is some(delivery) { events.push(delivery) }
  events
}

// The wagons run whatever the order is. Returns how many more loads they could take this week.
fn Heading.clear_siding(edit self) -> Int {
  wagons = @haulage()
  loads = min(@rubble, wagons)
  @rubble -= loads
  @hauled += loads
  wagons - loads
}

fn Heading.dig(
  edit self,
  spare_wagons: Int,
  mountain: Mountain,
  known: Known,
  other: [Micrometres],
) -> List<Event> {
  require spare_wagons >= 0
  proved require spare_wagons + siding_loads - @rubble >= 16
  claim 0 <= @hauled - old @hauled <= spare_wagons
  claim obeys_distance_rule(old self, self, result, spec_touch(@passage.course, other))
  claim obeys_pace_rule(old self, self, result, mountain, spec_touch(@passage.course, other))
  claim obeys_doubt_rule(old self, self)
  claim obeys_leak_rule(old self, self, mountain)
  claim obeys_fall_rule(old self, self, :dig, result)
  claim every event in result { event is not :found_passage(_) | :roof_fell }
  claim if @walls.spec_may_fall() { (old @walls).spec_may_fall() }
  claim stops_at_first_touch(@passage.course, old @passage.course, other)
  claim if result.has(:burst) { mountain.is_unknown_fault(@side, @depth() - 1, known) }
  claim if result.has(:burst) and mountain.suspects_every_fault() {
    @depth() > old @depth() and mountain.is_suspect_and_unknown(@side, @depth() - 1, known)
  }

  start = @depth()
  var events = List<Event>(), wagons = spare_wagons, minutes = minutes_a_week
  if @water >= wading_level {
    minutes = minutes * 2 / 3
    events.push(:waded)
  }

  spec week = minutes
  while minutes > 0 and not touch(@passage.course, other) {
    invariant not events.has(:burst) and not events.has(:roof_fell)

    // A week has 5,760 to 8,640 minutes, and a metre takes 144 to 360 of them.
    invariant 5760 - 360 * (@depth() - start) <= minutes <= 8640 - 144 * (@depth() - start)
    invariant 0 <= @depth() - start <= 60  // As far as the geologist's warning looks.
    invariant minutes == week - minutes_to_reach(@depth(), old self, mountain)
    invariant wagons + @hauled == spare_wagons + old @hauled

    if @obstacle(wagons) is some(obstacle) {
      events.push(obstacle)
      break
    }

    rock = mountain.rock_at(@side, @depth())
    is_new_band = @depth() == 0 or rock != mountain.rock_at(@side, @depth() - 1)

    // Any hole into a fault lets off its pressure. Without one, it all comes through the face.
    bursts = is_new_band and rock == :fault and not mountain.is_tamed(@side, @depth(), known)
    minutes -= minutes_a_week / @pace(rock)
    @dig_metre(rock, edit wagons)
    if is_new_band { events.push(:entered(rock)) }
    if bursts {
      @walls.fall()
      events.push(:burst)
      break
    }
  }

  events.insert(0, :dug(@depth() - start))
  events
}

// Why the next metre can't be dug, if it can't.
fn Heading.obstacle(self, wagons: Int) -> Event? {
  if @depth() >= length { return :reached_daylight }
  if wagons == 0 and @rubble == siding_loads { return :siding_filled }
  none
}

fn Heading.dig_metre(edit self, rock: Rock, edit wagons: Int) {
  proved require wagons > 0 or @rubble < siding_loads
  proved require @depth() < length

  @passage.advance(is_shaken: @machines.is_delivered(:drills))
  @walls.expose(rock)
  if wagons > 0 {
    wagons -= 1
    @hauled += 1
  } else {
    @rubble += 1
  }
}

fn Heading.probe(edit self, mountain: Mountain, other: [Micrometres]) -> List<Event> {
  @probed_to = min(@depth() + probe_reach, length)
  var events: List<Event> = [:probed(mountain.core(@side, @depth(), @probed_to))]
  if @depth() + other.size >= length {
    events.push(:found_passage(separation(@passage.course, other)))
  }

  events
}

fn Heading.line(edit self) -> List<Event> {
  had_fallen = @walls.has_fallen()
  metres = @walls.line()
  if @walls.has_fallen() { return [:worked_at_fall] }
  if had_fallen { [:cleared_fall, :lined(metres)] } else { [:lined(metres)] }
}

fn Heading.survey(edit self) -> Event {
  before = @passage.fix
  @passage.survey(edit @rng)
  :surveyed(before, @passage.fix)
}

// Returns whether the water has just risen over the rails.
fn Heading.gather_water(edit self, inrush: Size, is_pumping: Bool) -> Bool {
  before = @water
  lift = water.lift(is_pumping, @machines.is_delivered(:pumps))
  @water = water.after_week(before, @walls.inflow() + inrush, @is_downhill, lift)
  before < flood_level <= @water
}

fn Heading.take_delivery(edit self) -> Event? {
  if @is_blocked() { return none }
  arrivals = @machines.deliver()
  if arrivals.is_empty() { none } else { :delivered(arrivals) }
}

// The rest of this file is for the claims, and gives the rules of a week. README.md says why their
// numbers are written out.

// The limits on any week, such as that no tunnel moves. A crew that does nothing keeps them all, so
// they also hold if the orders are refused, or the other crew breaks through first.
pub spec fn stays_within_limits(before: Heading, after: Heading, order: Order) -> Bool {
  continues(after.passage.course, before.passage.course)
    and (order == :dig or after.passage.course == before.passage.course)
    and (order is :dig | :survey or after.passage.fix == before.passage.fix)
    and after.passage.aim == before.passage.aim
    and 0 <= after.hauled - before.hauled <= before.haulage()
    and (not before.spec_is_blocked()
      or (after.passage.course == before.passage.course and after.hauled == before.hauled))
}

// What a week has to achieve and report, if this crew works in it.
pub spec fn does_its_work(
  before: Heading,
  after: Heading,
  order: Order,
  news: [Event],
  mountain: Mountain,
  other: [Micrometres],
) -> Bool {
  is_through = spec_touch(after.passage.course, other)
  stops_at_first_touch(after.passage.course, before.passage.course, other)
    and (order != :dig or obeys_distance_rule(before, after, news, is_through))
    and (order != :dig or obeys_pace_rule(before, after, news, mountain, is_through))
    and (order == :survey or obeys_doubt_rule(before, after))
    and (order != :survey or obeys_survey_rule(before.passage.fix, after.passage.fix, news))
    and obeys_side_probe_rule(before, order, news, other)
    and obeys_fall_rule(before, after, order, news)
    and (order == :line or obeys_leak_rule(before, after, mountain))
    and (is_through or not after.is_downhill or obeys_water_rule(before, after, order, news))
}

// A week's digging makes 16 to 60 m, unless a breakthrough, a burst or daylight cuts it short. The
// news gives the metres made.
spec fn obeys_distance_rule(
  before: Heading,
  after: Heading,
  news: [Event],
  is_through: Bool,
) -> Bool {
  metres = after.passage.course.size - before.passage.course.size
  is_cut_short =
    is_through or (news.has(:burst) and metres > 0) or after.passage.course.size == length
  (metres >= 16 or is_cut_short)
    and metres <= 60
    and news.first() is some(:dug(told))
    and told == metres
}

// A crew begins another metre exactly while it has time left, unless something stops it. It works
// at the drills' pace only if they were delivered before the week began.
spec fn obeys_pace_rule(
  before: Heading,
  after: Heading,
  news: [Event],
  mountain: Mountain,
  is_through: Bool,
) -> Bool {
  depth = after.passage.course.size
  week = if before.water >= 100 { 5760 } else { 8640 }
  is_stopped = is_through or news.has(:burst) or news.has(:siding_filled) or depth == length
  minutes_to_reach(depth - 1, before, mountain) < week
    and (is_stopped or minutes_to_reach(depth, before, mountain) >= week)
}

spec fn minutes_to_reach(depth: Int, from: Heading, mountain: Mountain) -> Int {
  has_drills = from.machines.drills == :delivered
  range_list(from.passage.course.size, depth)
    .sum(at => mountain.minutes_at(from.side, at, has_drills))
}

// Each metre adds to the doubt about direction, and twice as much with delivered drills.
spec fn obeys_doubt_rule(before: Heading, after: Heading) -> Bool {
  by_hand = 90 * (after.passage.course.size - before.passage.course.size)
  added = after.passage.direction_doubt() - before.passage.direction_doubt()
  added == if before.machines.drills == :delivered { 2 * by_hand } else { by_hand }
}

// A survey narrows the bounds, and the news gives them before and after.
spec fn obeys_survey_rule(before: Fix, after: Fix, news: [Event]) -> Bool {
  after.improves_on(before) and news.has(:surveyed(before, after))
}

// A probe finds the other passage exactly when the faces are level or past, and says where it is.
spec fn obeys_side_probe_rule(
  before: Heading,
  order: Order,
  news: [Event],
  other: [Micrometres],
) -> Bool {
  course = before.passage.course
  is_found = any event in news { event is :found_passage(_) }
  is_found == (order == :probe and course.size + other.size >= length) and every event in news {
    if event is :found_passage(north) { north == spec_separation(course, other) }
  }
}

// A fall begins exactly when the news tells of one, and only three weeks of lining clear it.
spec fn obeys_fall_rule(before: Heading, after: Heading, order: Order, news: [Event]) -> Bool {
  left = max(before.walls.fall_weeks - (if order == :line { 1 } else { 0 }), 0)
  after.walls.fall_weeks == if news.has(:roof_fell) or news.has(:burst) { 3 } else { left }
}

// Each new metre leaks as its rock does, and the old leaks go on.
spec fn obeys_leak_rule(before: Heading, after: Heading, mountain: Mountain) -> Bool {
  dug = range_list(before.passage.course.size, after.passage.course.size)
  opened = dug.sum(depth => mountain.leaks_at(before.side, depth))
  after.walls.spec_inflow() == before.walls.spec_inflow() + opened
}

// All that leaks or bursts in stays at the face, but for what the pumps lift.
spec fn obeys_water_rule(before: Heading, after: Heading, order: Order, news: [Event]) -> Bool {
  inrush = if news.has(:burst) { 300 } else { 0 }
  by_hand = if order == :pump { 400 } else { 40 }
  lifted = if before.machines.pumps == :delivered { by_hand + 120 } else { by_hand }
  after.water == max(before.water + after.walls.spec_inflow() + inrush - lifted, 0)
}

// Machines arrive exactly when a week ends with the rails clear, and without this crew's
// breakthrough.
pub spec fn obeys_delivery_rule(before: Heading, after: Heading, other: [Micrometres]) -> Bool {
  if not after.spec_is_blocked() and not spec_touch(after.passage.course, other) {
    after.machines.have_arrived(before.machines)
  } else {
    after.machines == before.machines
  }
}
