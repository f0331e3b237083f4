// Claims about the library that are kept off its exports.

import ./fareline { explain }
import ./src/budget { steps_asked }
import ./src/reading { Reading }
import ./src/route { Flight }

// `explain` gives up only when it has taken all its steps, and never takes more. On `explain`
// itself, a claim about calls makes Stet wrongly write in the C header that all its claims are
// weak.
pub fn explain_keeps_to_its_steps(line: [u8], itinerary: [Flight], max_steps: Int) -> Reading {
  claim if fails :too_complex {
    steps_asked() == max(max_steps, 0) + 1
  } else {
    steps_asked() <= max(max_steps, 0)
  }

  explain(line, itinerary, max_steps)
}
