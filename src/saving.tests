import ./bench { Tweaks }
import ./model
import ./sketch { sketch }

test "a show is in order of name, with a line for each setting" {
  expect format(sketch("!b:-1.5 < c !a:3\na")) == """
    \{
      "a": \{
        "gain": 0.00,
        "muted": false,
        "from": \{}
      },
      "b": \{
        "gain": -1.50,
        "muted": true,
        "from": \{
          "a": \{
            "gain": 3.00,
            "muted": true
          },
          "c": \{
            "gain": 0.00,
            "muted": false
          }
        }
      }
    }

    """
}

test "a show reads back as it was, whatever its names" (show: Setup) {
  expect json.decode_strict<Setup>(format(show)) == show
}

test "a path is called broken just if it doesn't play" (tweaks: Tweaks) {
  music: SignalPath = ["stage/keys", "desk/main", "amp/left"]
  var show = bench.generated_bench([], [], is_playing: true).original
  for tweak in tweaks { model.apply(edit show, tweak) }
  expect broken_paths(show, [music]).is_empty() == model.plays(show, music)
}
