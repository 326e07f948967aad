// A slow model of what the crews know, which ticks off each metre as it's dug or probed.
import ./heading { Event }
import ./mountain { Mountain, Side, length }

pub type Logbook {
  mountain: Mountain,
  is_known: List<Bool>,  // One for each metre, from the west.
  depths: [Int; 2] = [0, 0],
  probe_ends: [Int; 2] = [0, 0],
}

pub fn Logbook.new(mountain: Mountain) -> Logbook {
  Logbook { mountain, is_known: List.filled(length, false) }
}

// Enters one crew's week, and returns the metres dug when it struck an unknown fault, if it did.
pub fn Logbook.record(edit self, side: Side, events: [Event]) -> Int? {
  var struck_after: Int? = none
  for event in events {
    if event is :probed(_) {
      hole = @ahead(side, 250)
      for at in hole { @is_known[at] = true }
      @probe_ends[Int(side)] = @depths[Int(side)] + hole.size
    }

    if event is :dug(metres) {
      for index, at in @ahead(side, metres) {
        if @is_unknown_fault(at) { struck_after = struck_after else index + 1 }
        @is_known[at] = true
      }

      @depths[Int(side)] += metres
    }
  }

  struck_after
}

pub fn Logbook.calls_for_warning(self, side: Side) -> Bool {
  unknown = @ahead(side, 60).filter(at => not @is_known[at])
  unknown.any(at => @mountain.suspected_faults.any(stretch => stretch.from <= at < stretch.to))
}

// How far a crew's own probe reaches past its face. It's negative once the crew has dug beyond it.
pub fn Logbook.probed_ahead(self, side: Side) -> Int { @probe_ends[Int(side)] - @depths[Int(side)] }

// The metres in front of a face, nearest first, as far as the mountain goes.
fn Logbook.ahead(self, side: Side, metres: Int) -> List<Int> {
  depth = @depths[Int(side)]
  List
    .filled_by(metres, step => if side == :west { depth + step } else { length - 1 - depth - step })
    .filter(at => 0 <= at < length)
}

fn Logbook.is_unknown_fault(self, at: Int) -> Bool {
  for step in [-1, 1] {
    var next = at
    while @mountain.rocks.get(next) == :fault {
      if @is_known[next] { return false }
      next += step
    }
  }

  @mountain.rocks[at] == :fault
}
