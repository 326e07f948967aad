// One crew's end of the works, and what a week's order does there.
import random { Rng }
import ./meeting { find_joint }
import ./mountain { Mountain, Rock, Side, length }
import ./passage { Fix, Passage, continues }
import ./units { Micrometres }

pub const siding_loads = 30  // A metre of tunnel makes one load of rubble.
const minutes_a_week = 6 * 24 * 60

pub type Order = dig | survey | rest

// What a foreman has to tell at the end of a week.
pub type Event =
  | dug(Int)
  | entered(Rock)
  | siding_filled
  | reached_daylight
  | surveyed(before: Fix, after: Fix)
  | rested

pub type Heading {
  pub readonly side: Side,
  pub readonly is_downhill: Bool,
  pub readonly passage: Passage,
  pub readonly rubble: Int = 0,  // Loads waiting in the siding.
  pub readonly hauled: Int = 0,  // Loads tipped outside.
  rng: Rng,
}
  // No rubble vanishes, and there's never more inside than the siding holds.
  claim @rubble + @hauled == @passage.course.size and 0 <= @rubble <= siding_loads
  claim every method { continues(@passage.course, old @passage.course) }

pub fn Heading.new(side: Side, mountain: Mountain, take rng: Rng) -> Heading {
  passage = Passage(edit rng)
  Heading { side, is_downhill: side == mountain.high_portal, passage, rng }
}

pub fn Heading.depth(self) -> Int { @passage.course.size }

// The loads that the wagons can take out this week. Trips grow longer with the tunnel, and a
// heading that's driven downhill has to pull its full wagons up.
pub fn Heading.haulage(self) -> Int {
  effort = if @is_downhill { 42_000 } else { 50_000 }
  effort / (600 + @depth())
}

// Works for a week. Digging stops on touching the `other` passage.
pub fn Heading.work(
  edit self,
  order: Order,
  mountain: Mountain,
  other: [Micrometres],
) -> List<Event> {
  claim keeps_rules(old self, self, order)

  spare_wagons = @clear_siding()
  match order {
    :dig => @dig(spare_wagons, mountain, other)
    :survey => [@survey()]
    :rest => [:rested]
  }
}

// What any week may do to a heading.
pub spec fn keeps_rules(before: Heading, after: Heading, order: Order) -> Bool {
  continues(after.passage.course, before.passage.course)
    and (order == :dig or after.passage.course == before.passage.course)
    and 0 <= after.hauled - before.hauled <= before.haulage()
}

// The wagons run whatever the order is. Returns how many more loads they could take this week.
fn Heading.clear_siding(edit self) -> Int {
  wagons = @haulage()
  loads = min(@rubble, wagons)
  @rubble -= loads
  @hauled += loads
  wagons - loads
}

fn Heading.dig(
  edit self,
  spare_wagons: Int,
  mountain: Mountain,
  other: [Micrometres],
) -> List<Event> {
  require spare_wagons >= 0
  claim 0 <= @hauled - old @hauled <= spare_wagons

  start = @depth()
  var events = List<Event>(), wagons = spare_wagons, minutes = minutes_a_week
  while minutes > 0 and find_joint(@passage.course, other) is none {
    if @obstacle(wagons) is some(obstacle) {
      events.push(obstacle)
      break
    }

    rock = mountain.rock_at(@side, @depth())
    if @depth() == 0 or rock != mountain.rock_at(@side, @depth() - 1) {
      events.push(:entered(rock))
    }

    minutes -= minutes_a_week / rock.pace
    @dig_metre(edit wagons)
  }

  events.insert(0, :dug(@depth() - start))
  events
}

// Why the next metre can't be dug, if it can't.
fn Heading.obstacle(self, wagons: Int) -> Event? {
  if @depth() >= length { return :reached_daylight }
  if wagons == 0 and @rubble == siding_loads { return :siding_filled }
  none
}

fn Heading.dig_metre(edit self, edit wagons: Int) {
  proved require wagons > 0 or @rubble < siding_loads

  @passage.advance()
  if wagons > 0 {
    wagons -= 1
    @hauled += 1
  } else {
    @rubble += 1
  }
}

fn Heading.survey(edit self) -> Event {
  before = @passage.fix
  @passage.survey(edit @rng)
  :surveyed(before, @passage.fix)
}
