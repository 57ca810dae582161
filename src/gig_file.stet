// The file that a gig is kept in.
import io
import json
import ./gig { Gig }
import ./plan { Plan }
import ./refusal { Refusal }

pub data Unusable { reason: Text }

// Returns none if there's no such file.
pub fn load(path: Path) -> Plan? {
  contents = io.read(path) catch e {
    if e.reason is :missing { return none }
    fail Unusable { reason: "{e}" }
  }

  Plan.of(Gig.from_json(contents)) catch e {
    fail Unusable {
      reason: match e {
        json.Error(problem) => "{problem}"
        Refusal(refusal) => refusal.message()
      },
    }
  }
}
