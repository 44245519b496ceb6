import ./changeover { Rules }
import ./sketch { sketch }

test "a playing send that's only turned down isn't listed as muted" {
  rules = Rules { limit: 10, playing: [["music", "main"]] }
  present = sketch("music\nvocal\nmain < music vocal")
  expect format(Changeover.new(present, sketch("main < music:-5"), rules)) == """
    mute    main: send from music to -5.00 dB, and sends from vocal
    change  main

    """
}
