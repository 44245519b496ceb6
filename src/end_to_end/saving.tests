// Saving a soundcheck as a show.
import file_details
import server/scenarios {
  CommandResult, Peers, check_all_or_nothing, check_concurrent, read_file, run_command, set_peer,
  write_file,
}
import ../bench/faults
import ../fake_rig { FakeRig, HandChange }
import ../main { refusal, saved_show, with_venue }
import ../setup { Decibels, Gain }
import ../sketch { sketch }
import ../venues { club, first_band, no_devices, second_band, small_pa }

with scenarios, Peers = FakeRig {}

test "a save sends no write, keeps what's muted or dead, and loads with no change" {
  odd = "!stage/keys:-3.25\n!desk/dead:-1000 < !rack/gone:2 spare/out\namp/house:10 < desk/main spare/out"
  with_venue(small_pa(odd), "stage/vocal", () => {
    expect run_command("rig band --save") == CommandResult { stdout: "saved 6 channels\n" }
    expect Peers.revisions.all((_, revision) => revision == "booted")
    expect saved_show("band") == Peers.channels
    expect run_command("rig band") == CommandResult { stdout: "amp/house  unchanged\n" }
    expect Peers.history.is_empty()
  })
}

test "a save warns of a playing path that doesn't play" {
  change = each("!desk/music", "desk/main < stage/vocal", "desk/main:-40 < desk/music")
  with_venue(small_pa(change), "stage/vocal", () => {
    expect run_command("rig band --save") == CommandResult {
      stdout: "saved 4 channels\n",
      stderr: "quiet-load: the saved show breaks a path that's marked as playing: desk/music > desk/main > amp/house\n",
    }
  })
}

test "a save is refused where the rig's state would stop a load" {
  change = each("stage/vocal:41", "stage/vocal < desk/main", "stage/vocal < rack/reverb", none)
  with_venue(small_pa(change else "stage/vocal"), "desk/music:-30", () => {
    if change is none {
      if each(true, false) {
        set_peer("amp", :down)
      } else {
        Peers.channels.swap_remove("amp/house")
      }
    }

    expect refusal("rig band --save") == refusal("rig show")
  })
}

// The file

test "a show with no channels is saved, and only --replace replaces it" {
  with_venue(no_devices(), "", () => {
    saved = CommandResult { stdout: "saved 0 channels\n" }
    expect run_command("rig band.json --save") == saved and saved_show("band.json").is_empty()

    write_file("band.json", "edited")
    expect refusal("rig band.json --save")
      == `"band.json": it exists, and only --replace replaces it`
    expect run_command("rig band.json --save --replace") == saved
    expect saved_show("band.json").is_empty()
  })
}

test "a save never takes the place of the rig file or its way back" {
  with_venue(club(), second_band, () => {
    if each(true, false) { write_file("rig.back", "kept") }
    (target, title) = each(("rig", "rig file"), ("rig.back", "way back"))
    file_details.make_symlink(if target == "rig" { "rig" } else { "rig.back" }, "link")
    for name in [target, "./{target}", "/here/{target}", "link"] {
      expect refusal("rig {name} --save --replace")
        == "\"{name}\": a show can't replace the {title}"
    }
  })
}

test "the rig file may be a link" {
  with_venue(club(), second_band, () => {
    file_details.make_symlink("rig", "link")
    expect run_command("link band --save").exit_code == 0
  })
}

test "a show is saved whole or not at all" {
  with_venue(club(), second_band, () => check_all_or_nothing("rig show --save --replace"))
}

test "only one of two saves gets a new name" {
  with_venue(club(), second_band, () => check_concurrent("rig band --save", "rig band --save"))
}

// A rig that's being changed

test "a save has three tries, and a change that's undone still spoils one" {
  spoiled = each(2, 3)
  with_venue(club(), second_band, () => {
    // A try is two reads of three devices.
    nudge: HandChange? = HandChange { name: "stage/keys", gain: 0 }
    Peers.by_hand = List.filled(6 * spoiled, nudge)
    if spoiled == 3 {
      expect refusal("rig band --save") == "stage is still changing after 3 tries"
    } else {
      expect run_command("rig band --save").exit_code == 0
    }
  })
}

type Nudges = List<faults.Device?> where it.size <= 18

test "a saved show is a setup that the rig really had, whoever is changing it" (nudges: Nudges) {
  with_venue(club(), second_band, () => {
    for at, nudged in nudges {
      name = match nudged {
        some(:stage) => "stage/keys"
        some(:desk) => "desk/monitor"
        some(:amp) => "amp/wedge"
        none => {
          Peers.by_hand.push(none)
          continue
        }
      }

      gain = Gain.of(Decibels.units(-1 - at)) else panic("it's small")
      Peers.by_hand.push(HandChange { name, gain })
    }

    if run_command("rig band --save").exit_code == 0 {
      expect ([sketch(first_band)] + Peers.history).has(saved_show("band"))
    } else {
      expect Peers.history.size >= 3 and read_file("band") is none
    }
  })
}
