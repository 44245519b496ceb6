{
  "stage/vocal": {"gain": 42},
  "desk/reverb": {"from": {"stage/vocal": {}}},
  "desk/echo": {"from": {"desk/reverb": {"gain": -6}}},
  "desk/main": {"from": {"desk/music": {}, "stage/vocal": {"gain": -4}, "desk/echo": {"gain": -10}}},
  "desk/monitor": {"from": {"stage/keys": {"gain": 3.5}}}
}
