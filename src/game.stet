// The contract: two headings, a deadline and a fee.
import random
import ./heading {
  Event, Heading, Order, Refusal, does_its_work, minutes_a_week, obeys_delivery_rule,
  stays_within_limits,
}
import ./hearing { listen }
import ./machines { Machine, Status }
import ./meeting { Joint, find_joint, spec_touch }
import ./mountain { Known, Mountain, Side, length }
import ./units { Micrometres, decimetre }

const spare_weeks = 10  // What the company allows for everything but digging.
const advance = 2000    // The pounds that it puts in the purse.

pub data Orders { west: Order, east: Order }
pub data News { west: List<Event>, east: List<Event>, hires_ended: Bool = false }

pub data Refused { side: Side, reason: Refusal }

// Why a machine can't be hired or returned.
pub table HireRefusal | message: Str {
  already_hired       | "Already hired."
  not_hired           | "Not hired."
  too_dear            | "The purse can't pay for that."
  rails_blocked       | "The rails are blocked."
}

pub type Outcome = breakthrough(Joint) | out_of_time

pub type Game {
  pub readonly mountain: Mountain,
  pub readonly west: Heading,
  pub readonly east: Heading,
  pub readonly deadline: Int,
  pub readonly weeks_worked: Int = 0,
  pub readonly purse: Int = advance,
}
  claim @west.side == :west and @east.side == :east
  // Only the crew that starts from the high portal digs downhill.
  claim @west.is_downhill == (@mountain.high_portal == :west)
  claim @east.is_downhill == (@mountain.high_portal == :east)
  claim @mountain.suspects_every_fault()
  claim every method { @mountain == old @mountain and @deadline == old @deadline }
  // The purse is never overdrawn, and can always pay for the coming week.
  claim 0 <= @purse <= 2000
  claim @spec_rent() <= @purse or not @goes_on()

pub fn Game.new(seed: u32) -> Game {
  var rng = random.stream(seed, 0)
  Game.under(Mountain(edit rng), seed)
}

// The seed decides the crews' luck.
pub fn Game.under(take mountain: Mountain, seed: u32) -> Game {
  proved require mountain.suspects_every_fault()
  claim result.goes_on()
  claim result.purse == 2000 and result.spec_rent() == 0

  Game {
    west: Heading(:west, mountain, random.stream(seed, 1)),
    east: Heading(:east, mountain, random.stream(seed, 2)),
    deadline: digging_weeks(mountain) + spare_weeks,
    mountain,
  }
}

// How long two crews would take if nothing but the rock held them up.
fn digging_weeks(mountain: Mountain) -> Int {
  crew_minutes = mountain.rocks.sum(rock => minutes_a_week / rock.pace)
  crew_minutes.ceil_div(2 * minutes_a_week)
}

pub fn Game.heading(self, side: Side) -> read Heading {
  match side {
    :west => @west
    :east => @east
  }
}

// What one crew learns counts for both.
pub fn Game.known(self) -> Known {
  claim result == spec_known(@west, @east)

  Known { west: @west.known_depth(), east: @east.known_depth() }
}

// The rock that these headings have dug or probed.
spec fn spec_known(west: Heading, east: Heading) -> Known {
  Known {
    west: max(west.passage.course.size, west.probed_to),
    east: max(east.passage.course.size, east.probed_to),
  }
}

// What the coming week will take from the purse.
pub fn Game.rent(self) -> Int {
  claim result == @spec_rent()

  @west.machines.rent() + @east.machines.rent()
}

pub spec fn Game.spec_rent(self) -> Int { @west.machines.spec_rent() + @east.machines.spec_rent() }

pub spec fn Game.is_through(self) -> Bool { spec_touch(@west.passage.course, @east.passage.course) }

pub spec fn Game.goes_on(self) -> Bool { not @is_through() and @weeks_worked < @deadline }

// None while the game goes on.
pub fn Game.outcome(self) -> Outcome? {
  claim (result is some(:breakthrough(_))) == @is_through()
  claim if result is none { @weeks_worked < @deadline }
  claim if result is some(:out_of_time) { @weeks_worked >= @deadline }

  if @joint() is some(joint) { return :breakthrough(joint) }
  if @weeks_worked >= @deadline { :out_of_time } else { none }
}

fn Game.joint(self) -> Joint? { find_joint(@west.passage.course, @east.passage.course) }

pub spec fn Game.allows(self, orders: Orders) -> Bool {
  @west.can_do(orders.west) and @east.can_do(orders.east)
}

pub fn Game.refusal(self, orders: Orders) -> Refused? {
  claim (result is none) == @allows(orders)

  if @west.refusal(orders.west) is some(reason) { return Refused { side: :west, reason } }
  Refused { side: :east, reason: try @east.refusal(orders.east) }
}

// The west crew works first, so the east crew digs with what it has learned. If it breaks through,
// the east crew has nothing left to do.
pub fn Game.play_week(edit self, orders: Orders) -> News {
  proved require @spec_rent() <= @purse
  claim stays_within_limits(old @west, @west, orders.west)
    and stays_within_limits(old @east, @east, orders.east)
  claim if fails { identical(self, old self) }

  // A legal pair of orders is always accepted, and takes one week.
  claim succeeds == (old self).allows(orders)
  claim if succeeds { @weeks_worked == old @weeks_worked + 1 }
  claim if succeeds { @purse == old @purse - (old self).spec_rent() }
  claim if succeeds {
    does_its_work(old @west, @west, orders.west, result.west, @mountain, old @east.passage.course)
  }

  claim if succeeds and not spec_touch(@west.passage.course, old @east.passage.course) {
    does_its_work(old @east, @east, orders.east, result.east, @mountain, @west.passage.course)
  }

  claim if succeeds and spec_touch(@west.passage.course, old @east.passage.course) {
    identical(@east, old @east) and result.east.is_empty()
  }

  // Every hire ends exactly when the purse can't pay for another week. Or else the only change to
  // the machines is a delivery.
  claim if succeeds {
    result.hires_ended == (@goes_on() and @purse < (old self).spec_rent())
  }

  claim if succeeds and result.hires_ended { @spec_rent() == 0 }
  claim if succeeds and not result.hires_ended {
    obeys_delivery_rule(old @west, @west, old @east.passage.course)
      and obeys_delivery_rule(old @east, @east, @west.passage.course)
  }

  claim if succeeds and result.west.has(:burst) {
    @mountain.is_unknown_fault(:west, @west.depth() - 1, spec_known(old @west, old @east))
  }

  claim if succeeds and result.east.has(:burst) {
    @mountain.is_unknown_fault(:east, @east.depth() - 1, spec_known(@west, old @east))
  }

  // The report warns of such rock, as `report.weekly` claims.
  claim if succeeds and result.west.has(:burst) { (old self).nears_suspect_rock(:west) }
  claim if succeeds and result.east.has(:burst) { (old self).nears_suspect_rock(:east) }

  // A fault bursts only on a crew that's digging.
  claim if succeeds and result.west.has(:burst) { orders.west == :dig }
  claim if succeeds and result.east.has(:burst) { orders.east == :dig }

  // A roof falls only if it was overdue as the week began, which the report warns of too.
  claim if succeeds and result.west.has(:roof_fell) {
    orders.west != :line and (old @west.walls).spec_may_fall()
  }

  claim if succeeds and result.east.has(:roof_fell) {
    orders.east != :line and (old @east.walls).spec_may_fall()
  }

  if @refusal(orders) is some(refused) { fail refused }

  @weeks_worked += 1
  west = @west.work(orders.west, @mountain, @known(), @east.passage.course)
  var east = List<Event>()
  if @joint() is none {
    east = @east.work(orders.east, @mountain, @known(), @west.passage.course)
  }

  hires_ended = @pay_rent()
  News { west, east, hires_ended }
}

// Returns whether every hire has ended, because the purse can't pay for the week to come.
fn Game.pay_rent(edit self) -> Bool {
  proved require @spec_rent() <= @purse
  claim @purse == old @purse - (old self).spec_rent()
  claim result == (@goes_on() and @purse < (old self).spec_rent())

  (rent, is_over) = (@rent(), @outcome() is not none)
  @purse -= rent
  if is_over or rent <= @purse { return false }

  @west.end_every_hire()
  @east.end_every_hire()
  true
}

// One of the 60 metres ahead of this face is suspect, and neither crew has dug or probed it.
pub spec fn Game.nears_suspect_rock(self, side: Side) -> Bool {
  @mountain.spec_calls_for_warning(side, @heading(side).depth(), spec_known(@west, @east))
}

// The report tells of them exactly then, as `report.weekly` claims.
pub spec fn Game.hears_hammers(self) -> Bool {
  listen(@west.passage.course, @east.passage.course) is not none
}

// One crew has the aim that was asked for, and nothing else about the crews has changed.
pub spec fn Game.is_steered(self, before: Game, side: Side, north: Micrometres?) -> Bool {
  believed = before.heading(side).passage.fix.offset.value
  aim = if north is some(shift) { believed + shift } else { 0 }
  @heading(side).passage.aim == aim
    and @heading(side).is_same_but_for_aim(before.heading(side))
    and if side == :west { identical(@east, before.east) } else { identical(@west, before.west) }
}

pub fn Game.steer(edit self, side: Side, north: Micrometres?) {
  claim @is_steered(old self, side, north)

  // It prints no new report, so the last one's warnings have to stand.
  claim every crew: Side {
    @nears_suspect_rock(crew) == (old self).nears_suspect_rock(crew)
  }

  match side {
    :west => @west.steer(north)
    :east => @east.steer(north)
  }
}

// One crew's machine has this status, and nothing else about the crews has changed.
spec fn Game.is_same_but_for_hire(
  self,
  before: Game,
  side: Side,
  machine: Machine,
  status: Status,
) -> Bool {
  @heading(side).is_same_but_for_hire(before.heading(side), machine, status)
    and if side == :west { identical(@east, before.east) } else { identical(@west, before.west) }
}

spec fn Game.can_hire(self, side: Side, machine: Machine) -> Bool {
  @heading(side).machines.status(machine) == :not_hired and @spec_rent() + machine.rent <= @purse
}

pub spec fn Game.follows_hire(self, before: Game, side: Side, machine: Machine) -> Bool {
  if not before.can_hire(side, machine) { return identical(self, before) }
  @is_same_but_for_hire(before, side, machine, :on_the_way)
}

pub fn Game.hire(edit self, side: Side, machine: Machine) {
  claim succeeds == (old self).can_hire(side, machine)
  claim @follows_hire(old self, side, machine)

  if @heading(side).machines.is_hired(machine) { fail HireRefusal.already_hired }
  if @rent() + machine.rent > @purse { fail HireRefusal.too_dear }
  match side {
    :west => @west.hire(machine)
    :east => @east.hire(machine)
  }
}

spec fn Game.can_return(self, side: Side, machine: Machine) -> Bool {
  status = @heading(side).machines.status(machine)
  status == :on_the_way or (status == :delivered and not @heading(side).spec_is_blocked())
}

pub spec fn Game.follows_return(self, before: Game, side: Side, machine: Machine) -> Bool {
  if not before.can_return(side, machine) { return identical(self, before) }
  @is_same_but_for_hire(before, side, machine, :not_hired)
}

pub fn Game.send_back(edit self, side: Side, machine: Machine) {
  claim succeeds == (old self).can_return(side, machine)
  claim @follows_return(old self, side, machine)

  heading = @heading(side)
  if not heading.machines.is_hired(machine) { fail HireRefusal.not_hired }
  if heading.machines.is_delivered(machine) and heading.is_blocked() {
    fail HireRefusal.rails_blocked
  }

  match side {
    :west => @west.end_hire(machine)
    :east => @east.end_hire(machine)
  }
}

// In pounds.
pub data Fee { contract: Int, early_bonus: Int, step_penalty: Int, waste_penalty: Int, rent: Int }

pub fn Game.fee(self, joint: Joint) -> Fee {
  // The fee is docked exactly what has left the purse.
  claim result.rent == 2000 - @purse
  claim result.total() == Fee { ..result, rent: 0 }.total() - (2000 - @purse)

  Fee {
    contract: 10_000,
    early_bonus: 1000 * (@deadline - @weeks_worked),
    step_penalty: 200 * (joint.step / decimetre),
    waste_penalty: 3 * @overlap(),
    rent: advance - @purse,
  }
}

pub fn Fee.total(self) -> Int {
  @contract + @early_bonus - @step_penalty - @waste_penalty - @rent
}

// The metres by which the faces have really passed. It's negative while there's rock between them.
pub fn Game.overlap(self) -> Int { @west.depth() + @east.depth() - length }
