import ./lineup { Request }
import ./samples { gig_of, key, retitle }

test "the sheet has the songs, keys, joins, jolts and requests" {
  var gig = gig_of(["[Dance", "Ajde Jano", "Đurđevdan", "[Kolos", "Moravac", "]", "]", "Moravac"])
  gig.lineup.ask(Request { guest: "Kum", song: "Đurđevdan" })
  gig.lineup.place(0, 2)
  gig.lineup.ask(Request { guest: "Baba", song: "Svilen konac" })
  gig.lineup.set_pin(4, key("Bb"))
  expect text(Plan.of(gig)) == """
    CUE SHEET

    No  Song       Key  Meter  Tempo  Singer        Written in

    == Dance ==
     1  Ajde Jano  Dm   7/8      120  Mira C4-C5
          > up a 4th
          ! JOLT: meter 7/8 to 4/4, tempo 120 to 100
     2  Đurđevdan  Gm   4/4      100  Zoran G2-C4   Am
          for Kum
          -- Kolos --
          > up a minor 3rd to major
          ! JOLT: meter 4/4 to 2/4, tempo 100 to 130
     3  Moravac    Bb   2/4      130  instrumental  G
          -- end of Kolos --
    == stop ==

     4  Moravac    G    2/4      130  instrumental

    REQUESTS STILL WAITING
        Svilen konac, for Baba

    """
}

test "a name can't break a line or send the terminal a command" {
  var gig = gig_of(["[A\x1b[2J", "Moravac", "Užičko kolo", "]"])
  retitle(edit gig, "Moravac", "Mora\nvac")
  sheet = lines(Plan.of(gig))
  expect sheet.all(line => not line.has('\n') and not line.has('\x1b'))
  expect sheet[7].contains("Užičko kolo")
}
