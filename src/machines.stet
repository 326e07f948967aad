// The machines that one crew has on hire.

// The `rent` is in pounds a week.
pub table Machine | rent: Int {
  drills          | 120
  engine          | 20
  pumps           | 40
}

pub type Status = not_hired | on_the_way | delivered

pub data Machines {
  drills: Status = :not_hired,
  engine: Status = :not_hired,
  pumps: Status = :not_hired,
}

pub fn Machines.status(self, machine: Machine) -> Status {
  match machine {
    :drills => @drills
    :engine => @engine
    :pumps => @pumps
  }
}

pub fn Machines.set(edit self, machine: Machine, status: Status) {
  match machine {
    :drills => @drills = status
    :engine => @engine = status
    :pumps => @pumps = status
  }
}

pub fn Machines.is_hired(self, machine: Machine) -> Bool { @status(machine) != :not_hired }

pub fn Machines.is_delivered(self, machine: Machine) -> Bool { @status(machine) == :delivered }

// In pounds a week. A machine costs as much on its way as it does at work.
pub fn Machines.rent(self) -> Int {
  claim result == @spec_rent()

  Machine.all.sum(machine => if @is_hired(machine) { machine.rent } else { 0 })
}

pub spec fn Machines.spec_rent(self) -> Int {
  (if @drills == :not_hired { 0 } else { 120 })
    + (if @engine == :not_hired { 0 } else { 20 })
    + (if @pumps == :not_hired { 0 } else { 40 })
}

// Delivers all that's on its way, and returns what that was.
pub fn Machines.deliver(edit self) -> List<Machine> {
  claim @have_arrived(old self)
  claim every machine: Machine {
    result.has(machine) == ((old self).status(machine) == :on_the_way)
  }

  arrivals = Machine.all.filter(machine => @status(machine) == :on_the_way)
  for machine in arrivals { @set(machine, :delivered) }
  arrivals
}

// All that was hired `before` is now delivered, and nothing else is on hire.
pub spec fn Machines.have_arrived(self, before: Machines) -> Bool {
  @drills == arrived(before.drills)
    and @engine == arrived(before.engine)
    and @pumps == arrived(before.pumps)
}

spec fn arrived(status: Status) -> Status {
  if status == :not_hired { :not_hired } else { :delivered }
}
