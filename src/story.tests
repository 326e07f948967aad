import ./estimate { Estimate }
import ./passage { Fix }

fn fix_at(north: Int, margin: Int) -> Fix {
  Fix { distance: Estimate { value: 0 }, offset: Estimate { value: north, margin } }
}

fn examples() -> List<(Event, Text)> {
  core: List<Band> = [Band { rock: :shale, metres: 210 }, Band { rock: :fault, metres: 40 }]
  [
    (:dug(24), "Dug about 24 m."),
    (:entered(:fault), "Struck shattered rock."),
    (:siding_filled, "Digging stopped early. The wagons and the siding were full."),
    (:reached_daylight, "Daylight! This passage has come out on the far side."),
    (:burst, "THE FAULT BURSTS IN, with mud and water. The crew got out just in time."),
    (:probed(core), "Probe: 210 m shale, 40 m shattered rock."),
    (:probed([]), "Probe: open air."),
    (
      :found_passage(-4_500_000),
      "A side hole finds the other passage! Its centre is 4.5 m south of ours.",
    ),
    (:lined(150), "Lined 150 m."),
    (:roof_fell, "THE ROOF HAS FALLEN. The crew got out, but no wagon can get in."),
    (:worked_at_fall, "Timbered part of the way through the fall."),
    (:cleared_fall, "The fall is cleared."),
    (:waded, "Wading cost a third of the week."),
    (:flooded, "THE WATER IS OVER THE RAILS. No wagon can reach the face."),
    (:pumped, "All hands worked the pumps."),
    (
      :surveyed(fix_at(0, 5_000_000), fix_at(2_000_000, 1_000_000)),
      "Surveyed. The face is 2.0 m north of the line (±1.0). The doubt was ±5.0.",
    ),
    (:rested, "Rested."),
    (:delivered([:drills, :pumps]), "Delivered: drills, pumps."),
  ]
}

test "each kind of news is told in its own words, of either crew" {
  for (event, words) in examples() {
    expect news(News { west: [event], east: [] }) == ["West: {words}"]
    expect news(News { west: [], east: [event] }) == ["East: {words}"]
  }

  expect news(News { west: [], east: [], hires_ended: true })
    == ["The purse can't pay the rent. Every hire has ended."]
}

fn kind_of(event: Event) -> Text { "{event}".cut('(').0 }

test "every kind of news has an example" (event: Event) {
  expect examples().any(((example, _)) => kind_of(example) == kind_of(event))
}
