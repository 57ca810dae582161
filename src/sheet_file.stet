// The file that `c` writes the cue sheet to.
import file_changes
import io
import tasks
import ./cue_sheet
import ./plan { Plan }

// What this run knows about the file. It isn't watched, so that's learned at the start and by `c`.
pub type SheetFile {
  // The sheet that was last seen in it, which the players may still have.
  pub readonly last_sheet: Frozen<Text>? = none,
  // Whether `c` has since found something else there.
  pub readonly is_displaced: Bool = false,
  // Whether that sheet differs from the set list. Working this out for every frame would be slow.
  pub readonly is_out_of_date: Bool = false,
}

// What the file has been seen to hold.
pub type Contents = sheet(Text) | something_else

// `is_out_of_date` is the answer for this plan, and isn't left over from another plan or sheet.
pub spec fn is_compared_with(file: SheetFile, plan: Plan) -> Bool {
  file.is_out_of_date
    == (file.last_sheet is some(sheet) and cue_sheet.is_out_of_date(sheet.value, plan))
}

pub fn SheetFile.blank() -> SheetFile { SheetFile {} }

pub fn SheetFile.compare_with(edit self, plan: Plan) {
  claim is_compared_with(self, plan)

  @is_out_of_date = @last_sheet is some(sheet) and cue_sheet.is_out_of_date(sheet.value, plan)
}

pub fn SheetFile.learn(edit self, take contents: Contents, plan: Plan) {
  claim if is_compared_with(old self, plan) { is_compared_with(self, plan) }

  match take contents {
    :sheet(text) => {
      (@last_sheet, @is_displaced) = (Frozen.of(text), false)
      @compare_with(plan)
    }
    :something_else => @is_displaced = true
  }
}

// Returns none if there's no sheet that can be read. A printer or a pipe isn't opened, as reading
// one could wait forever.
pub fn load(path: Path, gig_path: Path) -> Text? {
  {
    is_file = io.stat(path)?.kind == :file
    if not is_file or io.is_same_file(path, gig_path) { return none }
    text = io.read_text(path)
    if cue_sheet.may_replace(text) { text } else { none }
  } catch _ {
    none
  }
}

// How a write ended. It has a `problem` unless it succeeded, and may have shown what the file
// holds.
pub data Attempt { problem: Text? = none, contents: Contents? = none }

// Writes the sheet, unless that would destroy the gig or another file. Two names can only be told
// to mean one file if that file exists, so this calls `save_gig` first if the gig's is missing.
pub fn write(path: Path, sheet: Str, gig_path: Path, save_gig: fn()) -> Attempt {
  name = path.display()
  {
    if io.stat(gig_path) is none { save_gig() }
    if io.is_same_file(path, gig_path) {
      problem = "The cue sheet can't go in the gig's own file, {name}. Start with --cues SHEET."
      return Attempt { problem }
    }

    if not replace_sheet(path, sheet) {
      problem = "{name} isn't a cue sheet, so it's left alone. Start with --cues SHEET."
      return Attempt { problem, contents: :something_else }
    }
  } catch e {
    // A save can fail after the new file is in place.
    contents: Contents? = if load(path, gig_path) == sheet { :sheet(sheet) } else { none }
    return Attempt { problem: "The cue sheet wasn't written: {e}", contents }
  }

  Attempt { contents: :sheet(sheet) }
}

// Returns false, and leaves it alone, if there's an ordinary file that isn't a cue sheet.
pub fn replace_sheet(path: Path, sheet: Str) -> Bool {
  claim never uses files except [files.read, file_changes.Snapshot.replace_if_unchanged, io.save]
  claim before file_changes.Snapshot.replace_if_unchanged(seen, _, _, _) {
    if seen.bytes is some(bytes) { cue_sheet.may_replace(bytes) }
  }

  // This doesn't look at what it replaces, so it's only for the likes of a printer.
  claim before io.save(to, _, _) {
    last io.stat(to) returned found and found is some(stat) and stat.kind != :file
  }

  if io.stat(path) is some(target) and target.kind != :file {
    io.save(path, sheet)
    return true
  }

  there = file_changes.snapshot(path)
  if there.bytes is some(contents) and not cue_sheet.may_replace(contents) { return false }
  tasks.limit_waits(1s, () => there.replace_if_unchanged(path, sheet))
  true
}
