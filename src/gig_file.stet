// The file that a gig is kept in.
import io
import json
import ./gig { Gig }
import ./plan { Plan }
import ./refusal { Refusal }

pub data Unusable { reason: Text }

// What one read of the file found.
pub data Loaded { plan: Frozen<Plan>, bytes: List<u8> }

// What this run knows about the file. If it holds neither the `durable` bytes nor any `doubtful`
// ones, another program has changed it. A save that succeeds makes its plan `saved` and its bytes
// `durable`, and leaves nothing `doubtful`.
pub type GigFile {
  // The plan that needs no save, or none if the next save has to write, as after one that failed.
  saved: Frozen<Plan>?,
  // The bytes that were loaded or last saved, which would outlast a power cut. There are none for a
  // new gig, or once a failed save may have written the same bytes afresh.
  durable: List<u8>? = none,
  // What failed saves have tried to write since. A save can fail after its file is in place, so the
  // file may hold any of these, but a power cut could still undo that.
  doubtful: List<List<u8>> = [],
}

// Returns none if there's no such file.
pub fn load(path: Path) -> Loaded? {
  bytes = io.read(path) catch e {
    if e.reason is :missing { return none }
    fail Unusable { reason: "{e}" }
  }

  plan = Frozen.of(Plan.of(Gig.from_json(bytes))) catch e {
    fail Unusable {
      reason: match e {
        json.Error(problem) => "{problem}"
        Refusal(refusal) => refusal.message()
      },
    }
  }

  Loaded { plan, bytes }
}

pub fn GigFile.of(take loaded: Loaded) -> GigFile {
  GigFile { saved: loaded.plan, durable: loaded.bytes }
}

// A new gig, whose file isn't made until it's needed.
pub fn blank() -> (Frozen<Plan>, GigFile) {
  plan = Frozen.of(Plan.empty())
  (plan, GigFile { saved: plan })
}

pub fn GigFile.has(self, plan: Frozen<Plan>) -> Bool {
  @saved is some(saved) and saved.gig == plan.gig
}

// Has the next save write the file, even if the gig hasn't changed.
pub fn GigFile.forget_save(edit self) { @saved = none }

// Reads the file again, and counts the plan as saved just if its gig is there and a failed save
// can't have put it there. If the file can't be read, the next save will say why.
pub fn GigFile.recheck(edit self, path: Path, plan: Frozen<Plan>) {
  // Reading a pipe that has taken its place would wait forever.
  loaded = {
    if io.stat(path)?.kind == :file { load(path) } else { none }
  } catch _ {
    none
  }

  @saved = none
  found = loaded else return

  // A save writes just these bytes, so the same gig in another layout didn't come from one.
  may_be_from_failed_save =
    found.bytes == plan.gig.to_json().into_bytes() and found.bytes != @durable
  if found.plan.gig == plan.gig and not may_be_from_failed_save { @saved = plan }
}

// Saves the plan if the file doesn't have it yet. It won't overwrite another program's changes.
pub fn GigFile.save(edit self, path: Path, plan: Frozen<Plan>) {
  // A plan counts as saved only once a write has succeeded, so a failed one is tried again.
  claim succeeds == @has(plan)
  claim if succeeds and not (old self).has(plan) { io.update returned _ }

  if @has(plan) { return }
  bytes = plan.gig.to_json().into_bytes()
  @saved = none
  @doubtful.push_unique(bytes)
  io.update(path, wait: 1s, found => {
    if found is some(there) and not @is_expected(there) {
      fail Unusable { reason: "another program has changed the file" }
    }

    // The same bytes are about to be written afresh, unless the file has them already.
    if @durable == bytes and found != bytes { @durable = none }
    copy bytes
  }) catch io.Error(e) {
    fail Unusable { reason: "{e}" }
  }

  (@saved, @durable, @doubtful) = (plan, bytes, [])
}

// Whether the file could hold these bytes without another program having changed it.
fn GigFile.is_expected(self, bytes: [u8]) -> Bool {
  @durable == bytes or @doubtful.any(tried => tried == bytes)
}
