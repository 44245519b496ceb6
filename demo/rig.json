{
  "devices": {
    "stage": "http://127.0.0.1:7400/stage",
    "desk": "http://127.0.0.1:7400/desk",
    "amp": "http://127.0.0.1:7400/amp"
  },
  "outputs": ["amp/house", "amp/wedge", "amp/foyer"],
  "max_gain": 50,
  "playing": [["desk/music", "desk/main", "amp/house"]]
}
