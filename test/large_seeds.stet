// Pins sheets of up to two million runs that have a start, as tests/seeds.tests pins small ones. If
// this fails, users' sheets have changed, so mend the code and not the digests.

import codec
import nestrand { Plan }
import sha256 { Sha256 }
import ./designs { one_value_per_oven }

// Sums up three seeds' sheets, where each oven has a value of its own and the last comes first.
fn digest_with_start(ovens: Size, trays: Int) -> Text {
  plan = Plan.new(one_value_per_oven(ovens, trays))
  var hash = Sha256.new()
  for seed in 1..=3 {
    hash.add(plan.randomize_starting_with(seed, ["{ovens - 1}"]).csv())
  }

  codec.hex(hash.digest()[..8])
}

fn main() {
  for (ovens, trays, pinned) in [
    (4_096, 488, "45ff2e06f1d480cd"),
    (1_024, 100, "b722afb1a5dd46ca"),
    (65_536, 30, "3671a3c6df59a73c"),
  ] {
    if digest_with_start(ovens, trays) != pinned { panic("a seed's sheet has changed") }
  }
}
