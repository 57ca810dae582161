{
  "songbook": {
    "singers": [
      {"name": "Mira", "range": "G3-D5"},
      {"name": "Zoran", "range": "A2-E4"},
      {"name": "Boban", "range": "C3-A4"}
    ],
    "songs": [
      {"title": "Ajde Jano", "key": "Dm", "meter": "7/8", "tempo": 116, "singing": {"singer": "Mira", "melody": "C4-Bb4"}},
      {"title": "Čačak", "key": "D", "meter": "2/4", "tempo": 152},
      {"title": "Đurđevdan", "key": "Am", "meter": "4/4", "tempo": 96, "singing": {"singer": "Boban", "melody": "G3-C5"}},
      {"title": "Jovano, Jovanke", "key": "Gm", "meter": "7/8", "tempo": 108, "singing": {"singer": "Zoran", "melody": "C4-Eb5"}},
      {"title": "Makedonsko devojče", "key": "C", "meter": "7/8", "tempo": 126, "singing": {"singer": "Mira", "melody": "G3-C5"}},
      {"title": "Mesečina", "key": "Dm", "meter": "2/4", "tempo": 132, "singing": {"singer": "Boban", "melody": "D4-F5"}},
      {"title": "Moravac", "key": "G", "meter": "2/4", "tempo": 128},
      {"title": "Niška Banja", "key": "Em", "meter": "9/8", "tempo": 138, "singing": {"singer": "Mira", "melody": "D4-E5"}},
      {"title": "Oj, Moravo", "key": "F", "meter": "2/4", "tempo": 104, "singing": {"singer": "Zoran", "melody": "C4-D5"}},
      {"title": "Tamo daleko", "key": "Am", "meter": "3/4", "tempo": 92, "singing": {"singer": "Zoran", "melody": "E3-A4"}},
      {"title": "Užičko kolo", "key": "A", "meter": "2/4", "tempo": 140},
      {"title": "Zapevala sojka ptica", "key": "Em", "meter": "4/4", "tempo": 88, "singing": {"singer": "Mira", "melody": "B3-E5"}}
    ]
  },
  "lineup": {
    "rows": [
      {"medley": "Welcome"},
      {"song": {"song": "Zapevala sojka ptica"}},
      {"song": {"song": "Đurđevdan", "guests": ["Kum Pera"]}},
      {"song": {"song": "Oj, Moravo"}},
      "end",
      {"medley": "First dance"},
      {"song": {"song": "Jovano, Jovanke"}},
      {"song": {"song": "Ajde Jano"}},
      {"song": {"song": "Makedonsko devojče"}},
      {"medley": "Kolos"},
      {"song": {"song": "Moravac"}},
      {"song": {"song": "Užičko kolo", "pin": "A"}},
      {"song": {"song": "Čačak"}},
      "end",
      "end"
    ],
    "waiting": [
      {"guest": "Baba Rada", "song": "Mesečina"},
      {"guest": "Teča Mile", "song": "Svilen konac"}
    ]
  }
}
