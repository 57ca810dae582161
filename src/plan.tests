import ./samples { gig_of, key, range, retitle }

fn keys(gig: Gig) -> Text { Plan.of(gig).cues.map(cue => "{cue.key()}").join(" ") }

test "keys are chosen across a medley and those inside it, but not across a stop" {
  expect keys(gig_of(["Moravac", "Užičko kolo"])) == "G A"
  expect keys(gig_of(["[A", "Moravac", "]", "[B", "Užičko kolo", "]"])) == "G A"

  var nested = gig_of(["[A", "[B", "Moravac", "]", "[C", "Užičko kolo", "]", "]"])
  nested.lineup.set_pin(5, key("Bb"))
  expect keys(nested) == "Bb Bb"
}

test "the band's own table decides the keys" {
  var gig = gig_of(["[A", "Ajde Jano", "Đurđevdan", "]"])
  expect keys(gig) == "Dm Gm"
  gig.costs.set(key("Em"), key("G#m"), 0)
  expect keys(gig) == "Em G#m"
}

test "a cue gives the notes that the singer will really sing" {
  cue = Plan.of(gig_of(["Đurđevdan"])).cues[0]
  expect cue.key() == key("G#m") and cue.sung_range() == range("G#2-C#4")
}

test "a join has its cost and its jolts, and the first song of a medley has no join" {
  plan = Plan.of(gig_of(["Moravac", "[A", "Ajde Jano", "Đurđevdan", "]"]))
  expect plan.cue_index(1) is none and plan.cue_index(3) == 2 and plan.cue_index(4) is none
  expect plan.join_into(each(0, 1)) is none
  expect plan.join_into(2)?.cost == 1
  expect plan.join_into(2)?.jolts == Jolts { in_tempo: true, in_meter: true }
}

test "a gig is refused if a song would have no key" {
  expect Plan.of(gig_of(["Moravac", "Aria"])) fails :too_wide("Aria", "Mira")

  var gig = gig_of(["Ajde Jano"])
  gig.lineup.set_pin(0, key("Fm"))
  expect Plan.of(gig) fails :pinned_out_of_range("Ajde Jano", _, "Mira")
  gig.lineup.set_pin(0, key("D"))
  expect Plan.of(gig) fails :pinned_in_other_mode("Ajde Jano", _)
}

test "a gig is refused if it's inconsistent" {
  expect Plan.of(gig_of(["Waltz"])) fails :missing_song("Waltz")
  expect Plan.of(gig_of(["[A"])) fails :unpaired_medley
}

test "a song that's renamed stays in the lineup" {
  var gig = gig_of(["Moravac"])
  retitle(edit gig, "Moravac", "Brzi Moravac")
  expect Plan.of(gig).cues[0].song.title == "Brzi Moravac"
}

// Ajde Jano was started in Em, which isn't where it would be put.
fn under_way() -> Gig {
  var gig = gig_of(["[A", "Ajde Jano", "Moravac", "]"])
  gig.lineup.set_start(1, Start { number: 1, key: key("Em"), sung: range("D4-D5") })
  gig
}

test "a started song keeps its key, and the next one is chosen to follow it" {
  expect keys(gig_of(["[A", "Ajde Jano", "Moravac", "]"])) == "Dm F"
  expect keys(under_way()) == "Em G"
}

test "a started song keeps its octave, whatever its singer's range becomes" {
  var gig = under_way()
  gig.songbook.singers[0].range = range(each("A2-D4", "A3-A4", "C4-C4"))
  cue = Plan.of(gig).cues[0]
  expect cue.key() == key("Em") and cue.sung_range() == range("D4-D5")
}

test "a later row with a started song has to be in the present range" {
  var gig = under_way()
  gig.lineup.add_song(2, "Ajde Jano")
  gig.songbook.singers[0].range = range("A3-A4")
  expect keys(gig) == "Em Bm B"
}

test "a gig is refused if a start doesn't match its song" {
  var gig = under_way()
  (started_in, notes) = each(
    ("E", some("D4-D5")),
    ("Dm", some("D4-D5")),
    ("Em", some("D4-C5")),
    ("Em", some("C4-E5")),
    ("Em", none),
  )

  sung = notes.map(text => range(text))
  gig.lineup.set_start(1, Start { number: 1, key: key(started_in), sung })
  expect Plan.of(gig) fails :unlike_its_start("Ajde Jano")
}

test "a gig is refused if a started song is pinned to another key" {
  var gig = under_way()
  gig.lineup.set_pin(1, key("Dm"))
  expect Plan.of(gig) fails :unlike_its_start("Ajde Jano")
}

test "a gig is refused if a song was started out of its turn" {
  var gig = under_way()
  (is_first_started, number) = each((true, 1), (true, 3), (false, 1), (false, 2))
  if not is_first_started { gig.lineup.set_start(1, none) }
  gig.lineup.set_start(2, Start { number, key: key("G") })
  expect Plan.of(gig) fails :started_out_of_turn("Moravac")
}
