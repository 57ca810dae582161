import /src/samples { gig_of, kolo }
import /src/screens { Screen, clear_line, down, escape }

fn dance() -> Screen {
  Screen.of(gig_of(["[Dance", "Ajde Jano", "Užičko kolo", "]"]))
}

test "a request waits until it's slotted in below the selected song" {
  var screen = dance()
  screen.press("jrmor\rKum\r")
  expect screen.selection == "Moravac Kum waiting" and screen.shows("1 waiting: Moravac (Kum)")
  expect screen.shows("Enter slots it in after Ajde Jano")
  screen.press("\r")
  expect screen.selection.contains("♥ Moravac") and not screen.shows("waiting")
  screen.press("4")
  expect screen.selection == "Moravac Kum placed, as song 2"
}

test "with a medley's heading selected, Enter slots a request in at its start" {
  var screen = Screen.demo()
  screen.press("jjjjj4")
  expect screen.selection == "Mesečina Baba Rada waiting"
  expect screen.shows("Enter slots it in at the start of First dance")
  screen.press("\r4")
  expect screen.shows("Mesečina Baba Rada placed, as song 4")
  expect screen.keys() == "Dm Dm F Em Em Em D A A A"
}

test "Enter on a placed request shows its song in the set list, and changes nothing" {
  var screen = Screen.demo()
  screen.press("4jj")
  expect screen.selection == "Đurđevdan Kum Pera placed, as song 2"
  screen.press("\r")
  expect screen.state.page is :set_list and screen.selection.contains("♥ Đurđevdan")
  expect not screen.state.has_changed()
}

test "a request for the selected song is answered by it" {
  var screen = dance()
  slot_in = each("\r", "b")
  screen.press("jrjano\rKum\r{slot_in}rjano\rBaba\r{slot_in}")
  expect screen.state.plan.cues.size == 2 and screen.shows("For Kum, Baba.")
}

test "page 4 doesn't promise to add the selected song again" {
  var screen = dance()
  screen.press("jrjano\rKum\r")
  expect screen.shows("Enter or b answers it with Ajde Jano") and not screen.shows("slots it in")
}

test "page 4 doesn't promise a place in a medley that has ended" {
  var screen = dance()
  screen.press("jjjrmor\rKum\r")
  expect screen.shows("b does the same") and not screen.shows("smoothest")
}

test "a request that can't be sung stays waiting" {
  var screen = dance()
  screen.press("raria\rKum\r\r")
  expect screen.shows("No key would keep Aria") and screen.selection == "Aria Kum waiting"
}

test "a song that the band doesn't know can be asked for, added and slotted in" {
  var screen = dance()
  screen.press("rkolo{down}\rKum\r")
  expect screen.selection == "kolo Kum waiting, not in the songbook"
  screen.press("\r{clear_line}Žikino kolo\rG\r3/8\r140\r\r\r")
  expect screen.selection == "Žikino kolo Kum waiting"
  screen.press("\r")
  expect screen.selection.contains("♥ Žikino kolo")
}

test "a requested song can't be added under a title that's taken, and its guest still waits" {
  var screen = Screen.demo()
  screen.press("4j\r{clear_line}Moravac\rG\r2/4\r100\r\r\r")
  expect screen.shows("There's already a song called Moravac.") and screen.state.form is not none
  screen.press(escape)
  expect screen.selection == "Svilen konac Teča Mile waiting, not in the songbook"
  expect not screen.state.has_changed()
}

test "a request is matched to a song that's added later with other accents" {
  var screen = dance()
  screen.press("rcacak\rKum\r2aČačak\rD\r2/4\r150\r\r\r4\r")
  expect screen.selection.contains("♥ Čačak")
}

test "a request that was typed in a hurry follows its song's new title" {
  var screen = dance()
  screen.press("rzikino\rKum\r2aŽikino\rG\r3/8\r140\r\r\re kolo\t\t\t\t\t\r4")
  expect screen.selection == "Žikino kolo Kum waiting"
}

test "every request for an unknown song follows the title that it's added under" {
  var screen = dance()
  screen.press("rzikino\rKum\rrŽikino\rBaba\r\r kolo\rG\r3/8\r140\r\r\r")
  expect screen.shows("2 waiting: Žikino kolo (Kum), Žikino kolo (Baba)")
}

test "a request never gets a song that differs by accents, if the band has the very one" {
  var gig = gig_of(["Cacak", "Čačak"])
  for title in ["Cacak", "Čačak"] { gig.put_song(none, kolo(title, "D", 150)) }
  var screen = Screen.of(gig)
  screen.press("rČačak\rKum\r\r")
  expect screen.songs() == "Cacak D, Čačak D, Čačak D" and screen.shows("For Kum.")
}

test "a request in another case gets the song with its accents, even if both came later" {
  var screen = dance()
  screen.press("rkuća\rKum\r2aKuca\rG\r2/4\r100\r\r\raKuća\rAm\r3/4\r80\r\r\r4\r")
  expect screen.selection.contains("♥ Kuća")
}

test "only a waiting request can be deleted" {
  var screen = dance()
  screen.press("rmor\rKum\r\r4d")
  expect screen.selection == "Moravac Kum placed, as song 1"
  screen.press("w")
  expect screen.selection == "Moravac Kum waiting"
  screen.press("d")
  expect screen.shows("No requests yet.") and screen.state.plan.cues.size == 3
}

test "a long title doesn't hide its song's number on page 4" {
  title = "Kolo".repeat(30)
  var gig = gig_of(["Moravac", title])
  gig.put_song(none, kolo(title, "D", 150))
  var screen = Screen.of(gig)
  screen.press("rkolokolo\rKum\r")
  expect screen.shows("… is already song 2.")
}
