// The file that a gig is kept in.
import io
import json
import ./gig { Gig }
import ./plan { Plan }
import ./refusal { Refusal }

pub data Unusable { reason: Text }

// What this run knows about the file.
pub type GigFile {
  // The plan that the file has, or none if that's in doubt, as it is after a failed save.
  saved: Frozen<Plan>?,
  // What the file may hold if nobody else has changed it.
  expected: List<List<u8>>,
  // What was loaded or last saved, unless a failed save may since have written that afresh.
  synced: List<u8>? = none,
}

// Returns none if there's no such file.
pub fn load(path: Path) -> (Frozen<Plan>, GigFile)? {
  contents = io.read(path) catch e {
    if e.reason is :missing { return none }
    fail Unusable { reason: "{e}" }
  }

  plan = Frozen.of(Plan.of(Gig.from_json(contents))) catch e {
    fail Unusable {
      reason: match e {
        json.Error(problem) => "{problem}"
        Refusal(refusal) => refusal.message()
      },
    }
  }

  (plan, GigFile { saved: plan, expected: [contents], synced: contents })
}

// A new gig, whose file isn't made until it's needed.
pub fn blank() -> (Frozen<Plan>, GigFile) {
  plan = Frozen.of(Plan.empty())
  (plan, GigFile { saved: plan, expected: [] })
}

pub fn GigFile.has(self, plan: Frozen<Plan>) -> Bool {
  @saved is some(saved) and saved.gig == plan.gig
}

// Has the next save write the file, even if the gig hasn't changed.
pub fn GigFile.forget_save(edit self) { @saved = none }

// Counts the plan as saved just if the file holds its gig now, whatever became of the last save or
// of the file since. If it can't be read, the next save will say why.
pub fn GigFile.recheck(edit self, path: Path, plan: Frozen<Plan>) {
  // Reading a pipe that has taken its place would wait forever.
  loaded = {
    if io.stat(path)?.kind == :file { load(path) } else { none }
  } catch _ {
    none
  }

  @saved = none
  (found, GigFile { synced: bytes, .. }) = loaded else return

  // A save can fail after its file is in place, and a power cut could still undo that one.
  may_be_unsynced = bytes == plan.gig.to_json().into_bytes() and bytes != @synced
  if found.gig == plan.gig and not may_be_unsynced { @saved = plan }
}

// Saves the plan if the file doesn't have it yet. It won't overwrite another program's changes.
pub fn GigFile.save(edit self, path: Path, plan: Frozen<Plan>) {
  // A plan counts as saved only once a write has succeeded, so a failed one is tried again.
  claim succeeds == @has(plan)
  claim if succeeds and not (old self).has(plan) { io.update returned _ }

  if @has(plan) { return }
  contents = plan.gig.to_json().into_bytes()
  @saved = none
  @expected.push_unique(contents)
  io.update(path, wait: 1s, found => {
    if found is some(bytes) and not @expected.any(ours => ours == bytes) {
      fail Unusable { reason: "another program has changed the file" }
    }

    // A file that has these bytes already isn't replaced.
    if @synced == contents and found != contents { @synced = none }
    copy contents
  }) catch io.Error(e) {
    fail Unusable { reason: "{e}" }
  }

  @saved = plan
  @expected = [contents]
  @synced = contents
}
