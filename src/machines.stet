// The machines that one crew has on hire.

// The `rent` is in pounds a week.
pub table Machine | rent: Int {
  drills          | 120
  engine          | 20
  pumps           | 40
}

pub type Status = not_hired | on_the_way | delivered

pub data Machines {
  drills: Status = :not_hired,
  engine: Status = :not_hired,
  pumps: Status = :not_hired,
}

pub fn Machines.status(self, machine: Machine) -> Status {
  match machine {
    :drills => @drills
    :engine => @engine
    :pumps => @pumps
  }
}

pub fn Machines.set(edit self, machine: Machine, status: Status) {
  match machine {
    :drills => @drills = status
    :engine => @engine = status
    :pumps => @pumps = status
  }
}

pub fn Machines.is_hired(self, machine: Machine) -> Bool { @status(machine) != :not_hired }

pub fn Machines.is_delivered(self, machine: Machine) -> Bool { @status(machine) == :delivered }

// In pounds a week. A machine costs as much on its way as it does at work.
pub fn Machines.rent(self) -> Int {
  Machine.all.sum(machine => if @is_hired(machine) { machine.rent } else { 0 })
}

// Delivers all that's on its way, and returns what that was.
pub fn Machines.deliver(edit self) -> List<Machine> {
  arrivals = Machine.all.filter(machine => @status(machine) == :on_the_way)
  for machine in arrivals { @set(machine, :delivered) }
  arrivals
}
