// Commands that are refused before anything changes.
import file_details
import io
import server/scenarios { Peers, peer_address, run_command, set_peer, write_file }
import ../fake_rig { FakeRig }
import ../main { refusal, refusal_of, with_venue, write_rig, write_show }
import ../venues { RigFile, club, music, no_devices, second_band }

with scenarios, Peers = FakeRig {}

// The command line

test "options that don't go together are refused" {
  with_venue(club(), second_band, () => {
    expect refusal("rig band --save --dry-run").contains("--save can't go with --dry-run")
    expect refusal("rig show --replace").contains("--replace needs --save")
    expect refusal(each("rig --back --save", "rig band --back --save"))
      .contains("--save can't go with --back")
    expect refusal("rig show --back").contains("--back can't go with SHOW")
    expect refusal(each("rig", "rig --save")).contains("SHOW is needed")
  })
}

// Writes a rig file with no devices, and another in a folder.
fn write_empty_rigs() {
  io.make_folders("shows")
  for path in ["rig.json", "shows/rig.json"] { write_rig(RigFile {}, path) }
}

test "a folder that's given as SHOW isn't blamed on the rig file" {
  (command, folder) = each(
    ("rig.json . --save --replace", "."),
    ("rig.json .", "."),
    ("shows/rig.json shows --dry-run", "shows"),
  )
  with_venue(no_devices(), "", () => {
    write_empty_rigs()
    expect refusal(command) == "\"{folder}\": it's a folder, and SHOW has to be a file"
  })
}

test "whatever SHOW names that holds the rig file, the refusal blames SHOW" {
  show = each("shows", "shows/", "./shows", "/here/shows", ".", "link", "shows/rig.json")
  options = each("", " --dry-run", " --save", " --save --replace")
  with_venue(no_devices(), "", () => {
    write_empty_rigs()
    file_details.make_symlink("shows", "link")
    problem = if show != "shows/rig.json" {
      "it's a folder, and SHOW has to be a file"
    } else if options.contains("--save") {
      "a show can't replace the rig file"
    } else {
      "a show can't be the rig file"
    }

    expect refusal("shows/rig.json {show}{options}") == "\"{show}\": {problem}"
  })
}

test "SHOW can't be the rig file or take the way back's name, even with no way back" {
  with_venue(no_devices(), "", () => {
    write_empty_rigs()
    expect refusal("rig.json rig.json") == `"rig.json": a show can't be the rig file`
    expect refusal("rig.json rig.json.back --save --replace")
      == `"rig.json.back": a show can't replace the way back`
  })
}

// The files

test "a mistake in a file is refused" {
  with_venue(club(), second_band, () => {
    write_file("show", `{"stage/vocal": {"mute": true}}`)
    expect refusal().contains("mute")
    write_file("show", `{"stage/vocal": {"gain": 1}, "stage/vocal": {"gain": 2}}`)
    expect refusal() == `"show":1: a value appears twice`

    write_show("")
    rig = club().rig
    write_file("rig", RigFile { ..rig, playing: [] }.fields().put("playng", [music]).finish())
    expect refusal().contains("playng")
    write_rig(RigFile { ..rig, outputs: ["amp/house", "amp/wedge", "amp/bar"] })
    expect refusal() == `"rig": the rig file lists the output amp/bar, which no device has`
    write_rig(RigFile {
      ..rig,
      devices: Map.of(rig.devices.keys(), name => (name, "ftp://{name}")),
    })

    expect refusal() == `"rig": the address of stage isn't an http:// URL`
  })
}

test "a show that breaks a rule is refused, with the place" {
  with_venue(club(), second_band, () => {
    expect refusal_of("stage/vocal < desk/echo")
      == `"show": the show has a feedback loop: stage/vocal > desk/echo > stage/vocal`
    expect refusal_of("stage/vocal:25")
      == `"show": the show has 31.00 dB of gain, which is over the limit: stage/vocal > desk/main > amp/house`
    expect refusal_of("desk/main < stage/vocal")
      == `"show": the show breaks a path that's marked as playing, at desk/main`
    expect refusal_of("desk/echo < stage/vocl")
      == `"show": the show names stage/vocl, which no device has`
  })
}

test "a show that would take the music too low, even between rounds, is refused" {
  with_venue(club("desk/main:-40 < desk/music\namp/house:10 < desk/main"), second_band, () => {
    expect refusal_of("desk/music:-40\ndesk/main < desk/music:-29.99")
      == `"show": the change would dip a path that's marked as playing to -60 dB: desk/music > desk/main > amp/house`
    expect refusal_of("desk/music:-59\ndesk/main:-59 < desk/music:-59")
      == `"show": the show takes a path that's marked as playing down to -167.00 dB: desk/music > desk/main > amp/house`

    write_show("desk/music:-40\ndesk/main < desk/music")
    expect run_command("rig show").exit_code == 0
  })
}

// The devices

test "nothing begins unless every device can be read" {
  with_venue(club(), second_band, () => {
    set_peer("amp", each(:down, :stall, :status(500)))
    expect refusal().starts_with("amp can't be read: ")
  })
}

test "a device that's in the rig file twice is found out before anything changes" {
  with_venue(club(), second_band, () => {
    devices = Map.of(["a", "b"], name => (Text(name), Text(peer_address("stage"))))
    write_rig(RigFile { devices, outputs: ["a/keys"], max_gain: 30 })
    expect refusal_of("a/keys:1").ends_with("was changed by someone else")
  })
}
