import sim
import tasks
import ./demo
import ./plan { Plan }
import ./samples { key }

test "a gig is the same after it's saved and read back" (gig: Gig) {
  expect Gig.from_json(gig.to_json()) == gig
}

test "the demo is a valid gig" { expect Plan.of(demo.gig()).cues.size == 9 }

test "an older file has nothing started, and is saved with no word of it" {
  gig = demo.gig()
  expect gig.lineup.slots().all(slot => slot.start is none)
  expect not gig.to_json().contains("start")
}

test "a file may give just some of the costs" {
  read_costs = Gig.from_json(`{"costs": {"C": {"F#m": 0}}}`).costs
  expect read_costs.between(key("C"), key("F#m")) == 0
    and read_costs.between(key("C"), key("F#")) == 9
}

test "in a file, a key with a small letter and no m is major" {
  file = `{"songbook": {"songs": [{"title": "Kolo", "key": "a", "meter": "2/4", "tempo": 100}]}}`
  expect Gig.from_json(file).songbook.songs[0].key == key("A")
}

test "a misspelled field or a value that's out of range is refused" {
  file = each(
    `{"tempo_limt": 10}`,
    `{"tempo_limit": -1}`,
    `{"costs": {"C": {"D": 100}}}`,
    `{"costs": {"C": {"H": 1}}}`,
    `{"songbook": {"singers": [{"name": "Mira", "range": "D5-G3"}]}}`,
    `{"songbook": {"singers": [{"name": " ", "range": "G3-D5"}]}}`,
  )

  expect Gig.from_json(file) fails json.Error { .. }
}

// Returns how many requests are still waiting.
fn answer_for_mesecina(title: Name) -> Size {
  var gig = demo.gig()
  gig.answer(0, title, 0, true)
  gig.lineup.waiting.size
}

test "a request can't be answered with another song" {
  sim.allow_panics(1)
  expect tasks.isolated(() => answer_for_mesecina("Mesečina")) == 1
  expect tasks.isolated(() => answer_for_mesecina("Moravac")) fails tasks.StopReport { .. }
}
