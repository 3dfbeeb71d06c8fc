// Tries the depth that a JavaScript build has to reach. script_build.sh runs this as one.

import ./support/round_trips { check_deep }

fn main() {
  check_deep(:block, 1_000, segment_count: 1_000)
  check_deep(:embedded, 1_000, segment_count: 1_000)
  check_deep(:inline, 1_000, segment_count: 1)
}
