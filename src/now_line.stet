// The line that the leader calls the next change from, while a song is playing.
import printf
import unicode
import extra/term_ui as ui
import extra/tui { Run }
import ./plan { Cue, Plan }
import ./widgets { alarm, heading, strong }
import ./wording

const gap = "   "

pub fn show(plan: Plan) {
  if plan.started_count() == 0 { return }
  ui.with_size(height: :fixed(1), (columns, _) => {
    ui.styled_text(fitted_runs(plan, columns), wraps: false)
  })
}

// The titles share the room that the rest leaves. One has more than half only if the other needs
// less.
fn fitted_runs(plan: Plan, columns: Size) -> List<Run> {
  next = plan.started_count()
  now_title = title_of(plan.cues[next - 1])
  next_title = if plan.cues.get(next) is some(cue) { title_of(cue) } else { "" }
  room = columns - runs(plan, "", "").sum(run => unicode.display_width(run.text))
  short_now = unicode.truncate(now_title, max(room / 2, room - unicode.display_width(next_title)))
  runs(plan, short_now, unicode.truncate(next_title, room - unicode.display_width(short_now)))
}

fn title_of(cue: Cue) -> Text { printf.replace_control_chars(cue.song.title) }

fn runs(plan: Plan, now_title: Str, next_title: Str) -> List<Run> {
  next = plan.started_count()
  now = song_runs("Now", now_title, plan.cues[next - 1])
  cue = plan.cues.get(next) else return now + [Run { text: "{gap}last song", style: heading }]
  songs = now + song_runs("{gap}Next", next_title, cue)
  join = plan.join_into(next) else return songs + [Run { text: "{gap}stop", style: heading }]
  flags = wording.jolt_flags(join)
  if flags.is_empty() { songs } else { songs + [Run { text: "{gap}{flags}", style: alarm }] }
}

fn song_runs(label: Str, title: Str, cue: Cue) -> List<Run> {
  [
    Run { text: label, style: heading },
    Run { text: " {title} in " },
    Run { text: "{cue.key()}", style: strong },
  ]
}
