{
  "stage/vocal": {"gain": 35},
  "stage/keys": {"gain": 10},
  "desk/music": {"gain": -12},
  "desk/echo": {"from": {"stage/vocal": {}}},
  "desk/reverb": {"from": {"desk/echo": {"gain": -6}}},
  "desk/main": {"from": {"desk/music": {}, "stage/vocal": {}, "desk/reverb": {"gain": -10}}},
  "desk/monitor": {"from": {"stage/keys": {}}},
  "amp/house": {"gain": 6, "from": {"desk/main": {}}},
  "amp/wedge": {"from": {"desk/monitor": {}}},
  "amp/foyer": {"gain": -6, "from": {"desk/music": {}}}
}
