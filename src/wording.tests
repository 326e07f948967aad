test offset {
  Estimate { value: 20_000, margin: 500_000 }     => "on the line (±0.6)"
  Estimate { value: 12_300_000 }                  => "12.3 m north of the line (±0.0)"
  Estimate { value: -400_000, margin: 1_000_000 } => "0.4 m south of the line (±1.0)"
}

test distance {
  Estimate { value: 47_960_000, margin: 384_000 } => "48.0 m (±0.5)"
  Estimate { value: -500_000, margin: 2_000_000 } => "-0.5 m (±2.0)"
}
