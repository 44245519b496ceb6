// Channels that a show does without: those on unplugged devices, and those that --except names.
import server/scenarios { CommandResult, Peers, run_command, set_peer, write_file }
import ../fake_rig { FakeRig }
import ../main { house_ready, refusal, saved_show, set_by_hand, with_venue, write_rig, write_show }
import ../sketch { sketch }
import ../venues { RigFile, club, no_devices, second_band, small_pa, small_setup, soundcheck }

with scenarios, Peers = FakeRig {}

// Unplugged devices

const cabled_house = "amp/house:10 < desk/main spare/out"

test "a source that can't be seen has to be declared unplugged" {
  with_venue(club("desk/echo < rack/reverb"), second_band, () => {
    expect refusal().starts_with(`"rig": desk/echo hears rack/reverb, which no device has`)
    write_rig(RigFile { ..club().rig, unplugged: ["rack"] })
    expect run_command("rig show").exit_code == 0
  })
}

test "a channel with a fixed cable from an unplugged device can be changed" {
  Peers.cables = ["spare/out"]
  (show, line) = each(
    ("amp/house:6 < desk/main spare/out", "amp/house  ready  without spare\n"),
    ("amp/house:6 < desk/main !spare/out", "amp/house  ready\n"),
  )
  with_venue(small_pa(cabled_house), show, () => {
    expect run_command("rig show") == CommandResult { stdout: line }
    expect Peers.channels == sketch("{small_setup}\n{show}")
  })
}

test "a show can't add a send from an unplugged device" {
  show = "desk/main < stage/vocal desk/music {each("", "!")}spare/out"
  with_venue(small_pa(cabled_house), show, () => {
    expect refusal() == `"show": the show names spare/out, which no device has`
  })
}

test "an unplugged device has no channel to load, list or play" {
  rig = RigFile { unplugged: ["spare"] }
  with_venue(no_devices(rig), "", () => {
    expect run_command("rig show --dry-run") == CommandResult { stdout: "nothing to change\n" }

    write_file("show", `{"spare/out": {"gain": -6, "muted": true}}`)
    expect refusal() == `"show": the show names spare/out, which no device has`

    write_show("")
    write_rig(RigFile { ..rig, outputs: ["spare/out"] })
    expect refusal() == `"rig": the rig file lists the output spare/out, which no device has`
    write_rig(RigFile { ..rig, playing: [["spare/out"]] })
    expect refusal() == "the present setup breaks a path that's marked as playing, at spare/out"
  })
}

// --except

test "a soundcheck that's saved without its music loads while the music plays" {
  with_venue(small_pa("stage/keys\n!desk/music:-30"), "stage/keys", () => {
    result = run_command("rig band --save")
    expect result.exit_code == 0 and result.stdout == "saved 5 channels\n"
    expect result.stderr.contains("desk/music > desk/main > amp/house")
    expect run_command("rig band --save --except desk/music --replace")
      == CommandResult { stdout: "saved 4 channels\n" }
    expect Peers.revisions.all((_, revision) => revision == "booted")

    set_by_hand("desk/music:-30\nstage/vocal:25")
    expect run_command("rig band") == house_ready
    expect Peers.channels == sketch(soundcheck)
  })
}

test "a save leaves out whole devices, and keeps the sends from them" {
  with_venue(small_pa(), "stage/vocal", () => {
    expect run_command("rig band --save --except stage --except desk")
      == CommandResult { stdout: "saved 1 channel\n" }
    expect saved_show("band") == sketch("amp/house:10 < desk/main")
  })
}

test "a locked preamp can be left out, and still counts toward the gain limit" {
  Peers.locked = ["stage/vocal"]
  with_venue(small_pa("stage/keys"), "stage/vocal:30\namp/house:6 < desk/main", () => {
    command = "rig show --except {each("stage/vocal", "stage")}"
    expect run_command(command)
      == CommandResult { stdout: "amp/house  ready  except stage/vocal\n" }
    expect run_command(command)
      == CommandResult { stdout: "amp/house  unchanged  except stage/vocal\n" }

    write_show("stage/vocal\namp/house:35 < desk/main")
    expect refusal(command).contains("55.00 dB")
  })
}

test "a channel that's left out gets no remark if it's as the show says, or feeds nothing" {
  with_venue(
    small_pa("stage/keys"),
    "stage/vocal:20\nstage/keys:3\namp/house:6 < desk/main",
    () => {
      expect run_command("rig show --except stage --except desk/music") == house_ready
    },
  )
}

test "an unplugged device can be left out of a show" {
  with_venue(small_pa(cabled_house), "spare/out:3\nstage/vocal:25", () => {
    expect run_command("rig show --except spare")
      == CommandResult { stdout: "amp/house  ready  without spare; except spare/out\n" }
  })
}

test "a name to leave out may be only in the rig file or the show, but has to be somewhere" {
  with_venue(no_devices(RigFile { unplugged: ["spare"] }), "spare/out:-6\n!old/sub", () => {
    expect run_command("rig show --except spare --except old/sub --dry-run")
      == CommandResult { stdout: "nothing to change\n" }
    expect run_command("rig band --save --except spare").exit_code == 0
    expect refusal("rig show --except spare --except old --except old/top")
      == "--except old/top matches no channel or device"
    expect refusal("rig show --save --replace --except old")
      == "--except old matches no channel or device"
  })
}

test "listing a device as unplugged doesn't make its channels names to leave out" {
  with_venue(no_devices(RigFile { unplugged: ["spare"] }), "", () => {
    expect refusal("rig show --except spare/out")
      == "--except spare/out matches no channel or device"
  })
}

test "a device that's left out still has to be read" {
  with_venue(club(), second_band, () => {
    set_peer("amp", :down)
    expect refusal("rig {each("show", "band --save")} --except amp")
      .starts_with("amp can't be read")
  })
}
