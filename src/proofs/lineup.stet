// Lemmas for the claims about the lineup's edits.
part of lineup

proof fn songs_stay_without(rows: [Row], at: Size) {
  require at < rows.size and rows[at] is not :song(_)

  claim songs_of(rows.without(at)) == songs_of(rows)
}

proof fn placed_are_carried(rows: [Row], from: Name, to: Name, request: Request) {
  spec before = Request { ..request, song: from }
  claim rows.map(row => retitled(row, from, to)).sum(row => times_placed(row, request))
    == (if request.song == from { 0 } else { rows.sum(row => times_placed(row, request)) })
      + (if request.song == to { rows.sum(row => times_placed(row, before)) } else { 0 })
}

proof fn waiting_are_carried(waiting: [Request], from: Name, to: Name, request: Request) {
  claim waiting.map(asked => retitled_request(asked, from, to)).count_of(request)
    == (if request.song == from { 0 } else { waiting.count_of(request) })
      + (if request.song == to { waiting.count_of(Request { ..request, song: from }) } else { 0 })
}

proof fn retitling_carries_requests(earlier: Lineup, later: Lineup, from: Name, to: Name) {
  require follows_title(earlier, later, from, to)

  claim carries_requests(earlier, later, from, to)

  prove every request: Request {
    times_asked(later, request) == times_carried(earlier, from, to, request)
  } by {
    placed_are_carried(earlier.rows, from, to, request)
    waiting_are_carried(earlier.waiting, from, to, request)
  }
}
