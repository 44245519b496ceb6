import ./sketch { sketch }

test "a name is a whole channel's or a whole device's" {
  left_out = Exceptions { names: ["amp", "desk/bus"] }
  expect left_out.covers(each("amp/house", "amp/zone/2", "desk/bus"))
  expect not left_out.covers(each("amp2/house", "desk/amp", "desk/bus2", "desk/bus/1"))
}

test "a name has to match something" {
  setups = [sketch("stage/vocal < !rack/echo"), sketch("old/sub")]
  known = each("stage", "stage/vocal", "rack", "rack/echo", "old", "old/sub", "spare")
  unknown = each("", "stag", "stage/", "vocal", "stage/vocl", "spare/out")
  expect Exceptions { names: [known] }.first_unknown(["spare"], setups) is none
  expect Exceptions { names: [known, unknown] }.first_unknown(["spare"], setups) == unknown
}
