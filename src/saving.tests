import ./bench/rigs { Tweaks }
import ./model
import ./sketch { sketch }

test "a show is in order of name, with a line for each setting" {
  expect format(sketch("!b:-1.5 < c !a:3\na")) == """
    \{
      "a": \{
        "gain": 0.00,
        "muted": false,
        "from": \{}
      },
      "b": \{
        "gain": -1.50,
        "muted": true,
        "from": \{
          "a": \{
            "gain": 3.00,
            "muted": true
          },
          "c": \{
            "gain": 0.00,
            "muted": false
          }
        }
      }
    }

    """
}

test "a show reads back as it was, whatever its names" (show: Setup) {
  expect json.decode_strict<Setup>(format(show)) == show
}

test "a path is called broken just if it doesn't play" (tweaks: Tweaks) {
  music: SignalPath = ["stage/keys", "desk/main", "amp/left"]
  var show = rigs.generated_bench([], [], is_playing: true).original
  for tweak in tweaks { model.apply(edit show, tweak) }
  expect broken_paths(show, Exceptions { names: [] }, [music]).is_empty()
    == model.plays(show, music)
}

test "a channel that's left out doesn't break a path, or excuse one that's saved" {
  (present, is_broken) = each(
    ("a\n!b:-70\nc < b", false),
    ("a\nc < b", false),
    ("a:-40\nb:-30 < a\nc < b", false),
    ("a:-40\nb:10 < a:10\nc:-39 < b", false),
    ("a:-40\nb:10 < a:10\nc:-40 < b", true),
    ("!a\n!b\nc < b", true),
    ("a\n!b\nc < !b", true),
  )
  broken = broken_paths(sketch(present), Exceptions { names: ["b"] }, [["a", "b", "c"]])
  expect broken.size == if is_broken { 1 } else { 0 }
}
