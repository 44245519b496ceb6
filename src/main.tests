// These tests run the real main on a simulated machine, against the devices of fake_rig.tests.
import file_details
import io
import json
import tasks
import unix
import server/scenarios {
  CommandResult, Peers, check_all_or_nothing, check_concurrent, main_host, peer_address, read_file,
  run_command, set_disk_fault, set_peer, start_command, wait, write_file,
}
import ./bench
import ./fake_rig { FakeRig, HandChange, Outage }
import ./kept { Kept }
import ./model
import ./setup { Channel, Decibels, Gain, Setup, SignalPath }
import ./sketch { sketch }
import ./venues {
  RigFile, Venue, club, first_band, music, no_devices, pa_with_way_back, second_band, small_pa,
  small_setup, soundcheck,
}

with scenarios, Peers = FakeRig {}

// The scene begins with the venue's rig file in "rig", and the sketched show in "show".
fn with_venue(venue: Venue, show: Str, scene: fn()) {
  Peers.channels = venue.channels
  Peers.expected = venue.expected
  Peers.steps = venue.device_steps
  (rig_json, show_json) = (venue.rig.encoded(), json.encode(sketch(show)))
  scenarios.run(main, autostart: false, files: [("rig", rig_json), ("show", show_json)], scene)
}

fn files() -> Map<Text, List<u8>> { main_host().edit_disk(disk => copy disk.files) }

// Expects the command to change nothing, and returns the reason that it gives.
fn refusal(command: Str = "rig show") -> Text {
  before = (copy Peers.channels, files())
  result = run_command(command)
  expect result.exit_code == 2 and result.stdout == "" and (Peers.channels, files()) == before
  result.stderr.trim_suffix("\nquiet-load: nothing was changed\n").trim_prefix("quiet-load: ")
}

fn write_rig(rig: RigFile, path: Str = "rig") { write_file(path, rig.encoded()) }

fn write_setup(show: Setup, path: Str = "show") { write_file(path, json.encode(show)) }

fn write_show(show: Str, path: Str = "show") { write_setup(sketch(show), path) }

fn refusal_of(show: Str) -> Text {
  write_show(show)
  refusal()
}

test "the plan names each channel and send that's muted" {
  with_venue(club(), second_band, () => {
    expect run_command("rig show --dry-run") == CommandResult {
      stdout: """
        mute     stage/vocal
        mute     desk/main: sends from stage/vocal, desk/echo
        mute     desk/monitor
        change   stage/vocal
        change   desk/main
        change   desk/monitor
        fade up  stage/vocal
        fade up  desk/main: sends from stage/vocal
        fade up  desk/monitor

        """,
    }

    expect Peers.channels == sketch(first_band)
    expect Peers.revisions.all((_, revision) => revision == "booted")
  })
}

test "a show that breaks a rule is refused, with the place" {
  with_venue(club(), second_band, () => {
    expect refusal_of("stage/vocal < desk/echo")
      == `"show": the show has a feedback loop: stage/vocal > desk/echo > stage/vocal`
    expect refusal_of("stage/vocal:25")
      == `"show": the show has 31.00 dB of gain, which is over the limit: stage/vocal > desk/main > amp/house`
    expect refusal_of("desk/main < stage/vocal")
      == `"show": the show breaks a path that's marked as playing, at desk/main`
    expect refusal_of("desk/echo < stage/vocl")
      == `"show": the show names stage/vocl, which no device has`
  })
}

test "a show that would take the music too low, even between rounds, is refused" {
  with_venue(club("desk/main:-40 < desk/music\namp/house:10 < desk/main"), second_band, () => {
    expect refusal_of("desk/music:-40\ndesk/main < desk/music:-29.99")
      == `"show": the change would dip a path that's marked as playing to -60 dB: desk/music > desk/main > amp/house`
    expect refusal_of("desk/music:-59\ndesk/main:-59 < desk/music:-59")
      == `"show": the show takes a path that's marked as playing down to -167.00 dB: desk/music > desk/main > amp/house`

    write_show("desk/music:-40\ndesk/main < desk/music")
    expect run_command("rig show").exit_code == 0
  })
}

test "a mistake in a file is refused" {
  with_venue(club(), second_band, () => {
    write_file("show", `{"stage/vocal": {"mute": true}}`)
    expect refusal().contains("mute")
    write_file("show", `{"stage/vocal": {"gain": 1}, "stage/vocal": {"gain": 2}}`)
    expect refusal() == `"show":1: a value appears twice`

    write_show("")
    rig = club().rig
    write_file("rig", RigFile { ..rig, playing: [] }.fields().put("playng", [music]).finish())
    expect refusal().contains("playng")
    write_rig(RigFile { ..rig, outputs: ["amp/house", "amp/wedge", "amp/bar"] })
    expect refusal() == `"rig": the rig file lists the output amp/bar, which no device has`
    write_rig(RigFile {
      ..rig,
      devices: Map.of(rig.devices.keys(), name => (name, "ftp://{name}")),
    })

    expect refusal() == `"rig": the address of stage isn't an http:// URL`
  })
}

test "nothing begins unless every device can be read" {
  with_venue(club(), second_band, () => {
    set_peer("amp", each(:down, :stall, :status(500)))
    expect refusal().starts_with("amp can't be read: ")
  })
}

test "a source that can't be seen has to be declared unplugged" {
  with_venue(club("desk/echo < rack/reverb"), second_band, () => {
    expect refusal().starts_with(`"rig": desk/echo hears rack/reverb, which no device has`)
    write_rig(RigFile { ..club().rig, unplugged: ["rack"] })
    expect run_command("rig show").exit_code == 0
  })
}

const traded = "desk/music:0\ndesk/main:-30 < stage/vocal desk/music\nstage/vocal:30"

fn expect_always_between(low: Decibels, high: Decibels, path: SignalPath) {
  for channels in Peers.history {
    expect model.open_paths(channels).any(open => open.names == path and low <= open.gain <= high)
  }
}

test "the music stays up through a trade" {
  with_venue(small_pa(), traded, () => {
    expect run_command("rig show") == CommandResult { stdout: "amp/house  ready\n" }
    expect Peers.channels == sketch("{small_setup}\n{traded}")
    expect_always_between(-23, -20, music)
  })
}

test "the music stays up if a trade is refused halfway, and the old setup comes back" {
  Peers.max_gains["desk/music"] = -10
  with_venue(small_pa(), traded, () => {
    result = run_command("rig show")
    expect result.stdout == "amp/house  unchanged  has the old setup, not the show's\n"
    expect result.exit_code == 1 and Peers.channels == sketch(small_setup)
    expect_always_between(-23, -20, music)
  })
}

test "the music stays up whenever the stage box dies, and a second run finishes the trade" {
  Peers.outage = Outage { device: "stage", answers: each(0..=42), obeys: each(true, false) }
  with_venue(small_pa(), traded, () => {
    result = run_command("rig show")
    expect_always_between(-23, -20, music)
    loaded = sketch("{small_setup}\n{traded}")
    if result.exit_code == 0 { expect Peers.channels == loaded }
    if result.stdout.contains("still muted") { expect Peers.channels["stage/vocal"].muted }

    Peers.outage = none
    expect run_command("rig show").exit_code == 0 and Peers.channels == loaded
  })
}

test "a trade of 45 dB is loaded, with a microphone open at the limit" {
  show = "desk/music:-25\ndesk/main:-45 < stage/vocal desk/music\namp/house:50 < desk/main"
  with_venue(small_pa("stage/vocal:40"), show, () => {
    expect simulate(only: [], () => run_command("rig show"))
      == CommandResult { stdout: "amp/house  ready\n" }
    expect_always_between(-23, -20, music)
    expect_always_between(42, 50, ["stage/vocal", "desk/main", "amp/house"])
  })
}

test "a trade adds at most two fades, even if it's refused at its last step" {
  is_refused = each(false, true)
  if is_refused { Peers.max_gains["desk/music"] = -1 }
  with_venue(small_pa(), traded, () => {
    began = Clock.now()
    expect run_command("rig show --fade 1m").exit_code == if is_refused { 1 } else { 0 }
    expect 2m + 50s < Clock.now() - began < 4m + 5s
  })
}

test "the plan lists each step of a trade" {
  with_venue(small_pa(), "desk/music:-24\ndesk/main < stage/vocal:1 desk/music:-6", () => {
    expect run_command("rig show --dry-run") == CommandResult {
      stdout: """
        mute       desk/main: sends from stage/vocal
        turn down  desk/main: send from desk/music to -3.00 dB
        change     desk/main
        turn up    desk/music: level to -27.00 dB
        turn down  desk/main: send from desk/music to -6.00 dB
        turn up    desk/music: level to -24.00 dB
        fade up    desk/main: sends from stage/vocal

        """,
    }

    expect Peers.history.is_empty()
  })
}

test "a signal or a change by hand stops a trade with the music up, and the change muted" {
  with_venue(small_pa("stage/keys"), traded, () => {
    process = start_command("rig show --fade 20s")
    wait(each(28500ms, 29500ms))  // A step is on its way down, or up.
    is_signal = each(true, false)
    if is_signal { process.signal(:int) } else { Peers.turn_down("stage/keys", is_announced: true) }
    expect process.wait_for_exit(1m) == if is_signal { 130 } else { 1 }
    expect process.stdout()
      == "amp/house  still muted  waiting for desk/main, stage/vocal, desk/music\n"
    expect_always_between(-23, -20, music)
    expect run_command("rig show") == CommandResult { stdout: "amp/house  ready\n" }
  })
}

test "whatever fails, the music stays up, and a second run finishes the trade" {
  show = "desk/music:-24\ndesk/main:-6 < stage/vocal desk/music\nstage/vocal:40"
  with_venue(small_pa(), show, () => {
    _ = simulate(() => run_command("rig show"))
    expect_always_between(-23, -20, music)
    expect run_command("rig show").exit_code == 0
    expect Peers.channels == sketch("{small_setup}\n{show}")
  })
}

test "retries don't fade the music while the amplifier fails its writes" {
  traded_gain = each(12, 6)
  show = "desk/music:{-30 - traded_gain}\namp/house:{10 + traded_gain} < desk/main"
  Peers.failing = ["amp"]
  with_venue(small_pa("stage/keys"), show, () => {
    for _ in 0..5 { expect run_command("rig show").exit_code == 1 }
    expect_always_between(-23, -20, music)

    Peers.failing = []
    expect run_command("rig show") == house_ready
    expect_always_between(-23, -20, music)
    expect Peers.channels == sketch("{soundcheck}\n{show}")
  })
}

const cabled_house = "amp/house:10 < desk/main spare/out"

test "a channel with a fixed cable from an unplugged device can be changed" {
  Peers.cables = ["spare/out"]
  (show, line) = each(
    ("amp/house:6 < desk/main spare/out", "amp/house  ready  without spare\n"),
    ("amp/house:6 < desk/main !spare/out", "amp/house  ready\n"),
  )
  with_venue(small_pa(cabled_house), show, () => {
    expect run_command("rig show") == CommandResult { stdout: line }
    expect Peers.channels == sketch("{small_setup}\n{show}")
  })
}

test "a show can't add a send from an unplugged device" {
  show = "desk/main < stage/vocal desk/music {each("", "!")}spare/out"
  with_venue(small_pa(cabled_house), show, () => {
    expect refusal() == `"show": the show names spare/out, which no device has`
  })
}

test "an unplugged device has no channel to load, list or play" {
  rig = RigFile { unplugged: ["spare"] }
  with_venue(no_devices(rig), "", () => {
    expect run_command("rig show --dry-run") == CommandResult { stdout: "nothing to change\n" }

    write_file("show", `{"spare/out": {"gain": -6, "muted": true}}`)
    expect refusal() == `"show": the show names spare/out, which no device has`

    write_show("")
    write_rig(RigFile { ..rig, outputs: ["spare/out"] })
    expect refusal() == `"rig": the rig file lists the output spare/out, which no device has`
    write_rig(RigFile { ..rig, playing: [["spare/out"]] })
    expect refusal() == "the present setup breaks a path that's marked as playing, at spare/out"
  })
}

const all_ready = "amp/house  ready\namp/wedge  ready\namp/foyer  unchanged\n"

test "a show is loaded, and loading it again changes nothing" {
  with_venue(club(), second_band, () => {
    expect run_command("rig show") == CommandResult { stdout: all_ready }
    expect Peers.channels == sketch(second_band)
    expect run_command("rig show")
      == CommandResult { stdout: all_ready.replace("ready", "unchanged") }
  })
}

test "the devices fade at the same time" {
  with_venue(club(), second_band, () => {
    expect run_command("rig show --fade 10s").exit_code == 0
    [down, also_down, up, also_up] = Peers.fades else panic("two devices fade down and up")
    expect also_down - down < 1s and up - down >= 10s and also_up - up < 1s
  })
}

test "where a device refuses, the old setup comes back" {
  says_so = each(true, false)
  if says_so { Peers.locked = ["stage/vocal"] } else { Peers.deaf = ["stage/vocal"] }
  reason = if says_so { "the gain is locked" } else { "it read back other settings" }
  with_venue(club(), second_band, () => {
    expect run_command("rig show") == CommandResult {
      exit_code: 1,
      stdout: """
        amp/house  unchanged  has the old setup, not the show's
        amp/wedge  ready
        amp/foyer  unchanged

        """,
      stderr: "quiet-load: stage/vocal refused to change: {reason}\n",
    }

    expect Peers.channels == sketch("{first_band}\ndesk/monitor:-3 < stage/keys")
  })
}

test "a preamp that rounds its gain, or takes half of a write, is never heard" {
  Peers.slips["stage/vocal"] = each(model.Slip.rounds, :takes_part(0b01))
  with_venue(club(), "{second_band}\nstage/vocal:10 < !stage/keys", () => {
    result = run_command("rig show")
    expect result.exit_code == 1
    expect result.stderr
      == "quiet-load: stage/vocal refused to change: it read back other settings\n"
    expect result.stdout.starts_with("amp/house  unchanged  has the old setup, not the show's\n")
    expect Peers.channels == sketch("{first_band}\ndesk/monitor:-3 < stage/keys")
  })
}

test "a device that's in the rig file twice is found out before anything changes" {
  with_venue(club(), second_band, () => {
    devices = Map.of(["a", "b"], name => (Text(name), Text(peer_address("stage"))))
    write_rig(RigFile { devices, outputs: ["a/keys"], max_gain: 30 })
    expect refusal_of("a/keys:1").ends_with("was changed by someone else")
  })
}

test "an output waits for a device that only feeds it, until a second run" {
  with_venue(club(), "desk/monitor:-3 < stage/keys", () => {
    process = start_command("rig show --fade 10s")
    wait(5s)
    set_peer("stage", each(:down, :stall))
    expect process.wait_for_exit(1m) == 1
    expect process.stderr().starts_with("quiet-load: stage stopped answering: ")
    expect process.stdout().contains("amp/wedge  still muted  waiting for desk/monitor\n")
    expect Peers.channels["desk/monitor"].muted

    set_peer("stage", :ok)
    expect run_command("rig show").exit_code == 0
    expect not Peers.channels["desk/monitor"].muted
  })
}

test "a change on a front panel stops the load" {
  with_venue(club(), second_band, () => {
    process = start_command("rig show --fade 10s")
    wait(5s)
    Peers.turn_down("amp/wedge", is_announced: each(true, false))
    expect process.wait_for_exit(1m) == 1
    expect process.stderr().starts_with("quiet-load: amp was changed by someone else\n")
    expect process.stdout().starts_with("amp/house  still muted")
    expect Peers.channels["stage/vocal"].muted and Peers.channels["amp/wedge"].gain == -1
  })
}

// The fake expects the rules about loops, gain and the music at every write.
test "whatever fails, the rules hold, and a second run finishes the load" {
  with_venue(club(), second_band, () => {
    result = simulate(() => run_command("rig show"))
    if result.exit_code == 0 { expect Peers.channels == sketch(second_band) }
    if result.exit_code == 2 { expect Peers.channels == sketch(first_band) }
    expect run_command("rig show").exit_code == 0
    expect Peers.channels == sketch(second_band)
  })
}

test "on a bad network, an output is as the list says" (seed: u8) {
  with_venue(club(), second_band, () => {
    for name in fake_rig.device_names { set_peer(name, :flaky(10 + seed % 40)) }
    result = run_command("rig show")
    wait(1m)  // Any late writes land in this time.

    monitor = copy Peers.channels["desk/monitor"]
    if result.stdout.contains("wedge  ready") {
      expect monitor == sketch(second_band)["desk/monitor"]
    }

    // Nothing refuses, so nothing is restored.
    expect not result.stdout.contains("wedge  unchanged")
    if result.stdout.contains("wedge  still muted") { expect monitor.muted }
  })
}

// Each show is safe with the first band's setup, and the two together make a loop.
test "two engineers who load at once can't make a loop" (lag: u8) {
  with_venue(club(), second_band, () => {
    write_show("stage/keys:-20 < desk/echo", "show0")
    write_show("desk/echo:-20 < stage/keys", "show1")
    results = simulate(only: [], () => tasks.map_index(2, i => {
      wait(1ms * (i * lag))
      run_command("rig show{i} --fade 50ms")
    }))

    expect results.any(result => result.exit_code != 0)
  })
}

test "a write that an earlier run left in flight can't close a loop with a later one" {
  with_venue(club(), "stage/keys:-20 < desk/echo", () => {
    Peers.delays_unmuting = true
    expect run_command("rig show").stdout.contains("amp/wedge  unconfirmed")

    Peers.delays_unmuting = false
    write_show("desk/echo:-20 < stage/keys")
    expect run_command("rig show").exit_code == 0
    Peers.deliver_late_writes()
    expect Peers.channels["stage/keys"].muted
  })
}

test "Ctrl-C lets the round finish, and lists what it leaves muted" {
  with_venue(club(), second_band, () => {
    process = start_command("rig show --fade 30s")
    wait(1s)
    process.signal(:int)
    expect process.wait_for_exit(1m) == 130
    expect process.stderr() == "quiet-load: stopped by a signal\n"
    expect process.stdout() == """
      amp/house  still muted  waiting for desk/main, stage/vocal
      amp/wedge  still muted  waiting for desk/monitor
      amp/foyer  unchanged

      """
    expect run_command("rig show") == CommandResult { stdout: all_ready }
  })
}

test "a second run that's refused says what the first one left muted" {
  Peers.locked = ["desk/monitor"]
  with_venue(club(), second_band, () => {
    process = start_command("rig show --fade 30s")
    wait(1s)
    process.signal(:int)
    expect process.wait_for_exit(1m) == 130

    result = run_command("rig show")
    expect result.exit_code == 1 and Peers.channels["desk/monitor"].muted
    expect result.stdout == """
      amp/house  ready
      amp/wedge  unchanged  has the old setup, not the show's; has mutes on desk/monitor
      amp/foyer  unchanged

      """
  })
}

test "an output that plays just as it did isn't called muted" {
  with_venue(club(), "desk/music:3\ndesk/monitor:-3 < stage/keys", () => {
    process = start_command("rig show --fade 10s")
    wait(5s)
    set_peer("stage", :down)
    expect process.wait_for_exit(1m) == 1
    expect Peers.channels == sketch("{first_band}\n!desk/monitor:-3 < stage/keys")
    expect process.stdout().lines()[2]
      == "amp/foyer  unchanged    has the old setup, not the show's"
  })
}

test "an output that plays its whole mix isn't called muted while a write is in doubt" {
  obeys = each(true, false)
  Peers.outage = Outage { device: "desk", answers: 3, obeys }  // It's read, claimed and read again.
  with_venue(small_pa("stage/keys"), "desk/main < stage/vocal desk/music !stage/keys", () => {
    result = run_command("rig show")
    expect result.exit_code == 1 and Peers.channels["desk/main"].from.has("stage/keys") == obeys
    expect result.stdout == "amp/house  unconfirmed  may be sounding: check desk/main\n"
  })
}

test "an output isn't plainly unchanged once its device is silent, or no longer has it" {
  with_venue(club(), "desk/echo:-3 < stage/vocal", () => {
    process = start_command("rig show --fade 10s")
    wait(5s)
    if each(true, false) { set_peer("amp", :down) } else { Peers.channels.swap_remove("amp/wedge") }
    expect process.wait_for_exit(1m) == 1
    expect process.stdout().lines()[1] == "amp/wedge  unchanged    as last read, so check amp"
  })
}

// Saving

fn saved_show(path: Str) -> Setup {
  json.decode_strict<Setup>(read_file(path) else panic("it was saved"))
}

test "a show with no channels is saved, and only --replace replaces it" {
  with_venue(no_devices(), "", () => {
    saved = CommandResult { stdout: "saved 0 channels\n" }
    expect run_command("rig band.json --save") == saved and saved_show("band.json").is_empty()

    write_file("band.json", "edited")
    expect refusal("rig band.json --save")
      == `"band.json": it exists, and only --replace replaces it`
    expect run_command("rig band.json --save --replace") == saved
    expect saved_show("band.json").is_empty()
  })
}

test "a save sends no write, keeps what's muted or dead, and loads with no change" {
  odd = "!stage/keys:-3.25\n!desk/dead:-1000 < !rack/gone:2 spare/out\n{cabled_house}"
  with_venue(small_pa(odd), "stage/vocal", () => {
    expect run_command("rig band --save") == CommandResult { stdout: "saved 6 channels\n" }
    expect Peers.revisions.all((_, revision) => revision == "booted")
    expect saved_show("band") == Peers.channels
    expect run_command("rig band") == CommandResult { stdout: "amp/house  unchanged\n" }
    expect Peers.history.is_empty()
  })
}

test "a save warns of a playing path that doesn't play" {
  change = each("!desk/music", "desk/main < stage/vocal", "desk/main:-40 < desk/music")
  with_venue(small_pa(change), "stage/vocal", () => {
    expect run_command("rig band --save") == CommandResult {
      stdout: "saved 4 channels\n",
      stderr: "quiet-load: the saved show breaks a path that's marked as playing: desk/music > desk/main > amp/house\n",
    }
  })
}

test "a save is refused where the rig's state would stop a load" {
  change = each("stage/vocal:41", "stage/vocal < desk/main", "stage/vocal < rack/reverb", none)
  with_venue(small_pa(change else "stage/vocal"), "desk/music:-30", () => {
    if change is none {
      if each(true, false) {
        set_peer("amp", :down)
      } else {
        Peers.channels.swap_remove("amp/house")
      }
    }

    expect refusal("rig band --save") == refusal("rig show")
  })
}

test "a save never takes the place of the rig file or its way back" {
  with_venue(club(), second_band, () => {
    if each(true, false) { write_file("rig.back", "kept") }
    (target, title) = each(("rig", "rig file"), ("rig.back", "way back"))
    file_details.make_symlink(if target == "rig" { "rig" } else { "rig.back" }, "link")
    for name in [target, "./{target}", "/here/{target}", "link"] {
      expect refusal("rig {name} --save --replace")
        == "\"{name}\": a show can't replace the {title}"
    }
  })
}

test "the rig file may be a link" {
  with_venue(club(), second_band, () => {
    file_details.make_symlink("rig", "link")
    expect run_command("link band --save").exit_code == 0
  })
}

test "options that don't go together are refused" {
  with_venue(club(), second_band, () => {
    expect refusal("rig band --save --dry-run").contains("--save can't go with --dry-run")
    expect refusal("rig show --replace").contains("--replace needs --save")
    expect refusal(each("rig --back --save", "rig band --back --save"))
      .contains("--save can't go with --back")
    expect refusal("rig show --back").contains("--back can't go with SHOW")
    expect refusal(each("rig", "rig --save")).contains("SHOW is needed")
  })
}

test "a show is saved whole or not at all" {
  with_venue(club(), second_band, () => check_all_or_nothing("rig show --save --replace"))
}

test "only one of two saves gets a new name" {
  with_venue(club(), second_band, () => check_concurrent("rig band --save", "rig band --save"))
}

test "a save has three tries, and a change that's undone still spoils one" {
  spoiled = each(2, 3)
  with_venue(club(), second_band, () => {
    // A try is two reads of three devices.
    nudge: HandChange? = HandChange { name: "stage/keys", gain: 0 }
    Peers.by_hand = List.filled(6 * spoiled, nudge)
    if spoiled == 3 {
      expect refusal("rig band --save") == "stage is still changing after 3 tries"
    } else {
      expect run_command("rig band --save").exit_code == 0
    }
  })
}

type Nudges = List<bench.Device?> where it.size <= 18

test "a saved show is a setup that the rig really had, whoever is changing it" (nudges: Nudges) {
  with_venue(club(), second_band, () => {
    for at, nudged in nudges {
      name = match nudged {
        some(:stage) => "stage/keys"
        some(:desk) => "desk/monitor"
        some(:amp) => "amp/wedge"
        none => {
          Peers.by_hand.push(none)
          continue
        }
      }

      gain = Gain.of(Decibels.units(-1 - at)) else panic("it's small")
      Peers.by_hand.push(HandChange { name, gain })
    }

    if run_command("rig band --save").exit_code == 0 {
      expect ([sketch(first_band)] + Peers.history).has(saved_show("band"))
    } else {
      expect Peers.history.size >= 3 and read_file("band") is none
    }
  })
}

// Leaving out

const house_ready = CommandResult { stdout: "amp/house  ready\n" }

fn set_by_hand(changes: Str) {
  for name, channel in sketch(changes) { Peers.set_by_hand(name, channel) }
}

test "a soundcheck that's saved without its music loads while the music plays" {
  with_venue(small_pa("stage/keys\n!desk/music:-30"), "stage/keys", () => {
    result = run_command("rig band --save")
    expect result.exit_code == 0 and result.stdout == "saved 5 channels\n"
    expect result.stderr.contains("desk/music > desk/main > amp/house")
    expect run_command("rig band --save --except desk/music --replace")
      == CommandResult { stdout: "saved 4 channels\n" }
    expect Peers.revisions.all((_, revision) => revision == "booted")

    set_by_hand("desk/music:-30\nstage/vocal:25")
    expect run_command("rig band") == house_ready
    expect Peers.channels == sketch(soundcheck)
  })
}

test "a save leaves out whole devices, and keeps the sends from them" {
  with_venue(small_pa(), "stage/vocal", () => {
    expect run_command("rig band --save --except stage --except desk")
      == CommandResult { stdout: "saved 1 channel\n" }
    expect saved_show("band") == sketch("amp/house:10 < desk/main")
  })
}

test "a locked preamp can be left out, and still counts toward the gain limit" {
  Peers.locked = ["stage/vocal"]
  with_venue(small_pa("stage/keys"), "stage/vocal:30\namp/house:6 < desk/main", () => {
    command = "rig show --except {each("stage/vocal", "stage")}"
    expect run_command(command)
      == CommandResult { stdout: "amp/house  ready  except stage/vocal\n" }
    expect run_command(command)
      == CommandResult { stdout: "amp/house  unchanged  except stage/vocal\n" }

    write_show("stage/vocal\namp/house:35 < desk/main")
    expect refusal(command).contains("55.00 dB")
  })
}

test "a channel that's left out gets no remark if it's as the show says, or feeds nothing" {
  with_venue(
    small_pa("stage/keys"),
    "stage/vocal:20\nstage/keys:3\namp/house:6 < desk/main",
    () => {
      expect run_command("rig show --except stage --except desk/music") == house_ready
    },
  )
}

test "an unplugged device can be left out of a show" {
  with_venue(small_pa(cabled_house), "spare/out:3\nstage/vocal:25", () => {
    expect run_command("rig show --except spare")
      == CommandResult { stdout: "amp/house  ready  without spare; except spare/out\n" }
  })
}

test "a name to leave out may be only in the rig file or the show, but has to be somewhere" {
  with_venue(no_devices(RigFile { unplugged: ["spare"] }), "spare/out:-6\n!old/sub", () => {
    expect run_command("rig show --except spare --except old/sub --dry-run")
      == CommandResult { stdout: "nothing to change\n" }
    expect run_command("rig band --save --except spare").exit_code == 0
    expect refusal("rig show --except spare --except old --except old/top")
      == "--except old/top matches no channel or device"
    expect refusal("rig show --save --replace --except old")
      == "--except old matches no channel or device"
  })
}

test "a device that's left out still has to be read" {
  with_venue(club(), second_band, () => {
    set_peer("amp", :down)
    expect refusal("rig {each("show", "band --save")} --except amp")
      .starts_with("amp can't be read")
  })
}

// The way back

const louder = "stage/vocal:30\ndesk/main < stage/vocal desk/music stage/keys"

fn read_kept() -> Kept {
  json.decode_saved<Kept>(read_file("rig.back") else panic("it's there"))
}

fn expect_kept(channels: Str, is_unfinished: Bool) {
  expect read_kept().channels == sketch(channels) and read_kept().is_unfinished == is_unfinished
}

fn stop_once_muted(signal: unix.SignalKind, command: Str = "rig show") {
  process = start_command("{command} --fade 10s")
  wait(5s)
  expect Peers.channels["stage/vocal"].muted
  process.signal(signal)
  expect process.wait_for_exit(1m) is some(code) and code != 0
}

test "a load keeps the channels that it changes, in place of what was kept" {
  with_venue(pa_with_way_back(), "stage/vocal:25\nstage/keys", () => {
    expect run_command("rig show") == house_ready
    expect_kept("stage/vocal:20", is_unfinished: false)
    write_show("amp/house:6 < desk/main\nstage/keys:3")
    expect run_command("rig show --except stage/keys") == house_ready
    expect_kept("amp/house:10 < desk/main", is_unfinished: false)
  })
}

test "without a way back, nothing is kept, and a file of that name is ignored" {
  with_venue(small_pa(), "stage/vocal:25", () => {
    if each(true, false) { write_file("rig.back", "damaged") }
    before = files()
    expect run_command("rig show") == house_ready and files() == before
  })
}

test "a dry run, a load that can't begin and one with nothing to change keep nothing new" {
  with_venue(pa_with_way_back(), "stage/vocal:25", () => {
    if each(true, false) { expect run_command("rig show") == house_ready }
    write_show(louder)
    write_file("same", `{"stage/keys": {}}`)
    write_file("loud", `{"stage/vocal": {"gain": 41}}`)
    before = files()
    expect run_command("rig show --dry-run").exit_code == 0
    expect run_command("rig same").exit_code == 0
    expect run_command("rig loud").exit_code == 2

    // It's read, but not claimed.
    Peers.outage = Outage { device: "amp", answers: 1, obeys: false }
    expect run_command("rig show").exit_code == 2
    expect files() == before
  })
}

test "until a load finishes, others only add channels, and warn of those that they leave out" {
  with_venue(pa_with_way_back(), "stage/vocal:30\nstage/keys:3", () => {
    stop_once_muted(each(:kill, :int))
    expect_kept("stage/vocal:20\nstage/keys", is_unfinished: true)
    expect run_command("rig band --save").stderr
      == "quiet-load: a load is unfinished, so the saved show may have its mutes\n"

    set_by_hand("stage/keys:7")
    write_show("stage/keys:9\namp/house:6 < desk/main")
    warning = "quiet-load: a load is unfinished, and these differ from what's kept, but are left out: stage/vocal\n"
    expect run_command("rig show --dry-run").stderr == warning and read_kept().is_unfinished
    expect run_command("rig show") == CommandResult { ..house_ready, stderr: warning }
    expect_kept("stage/vocal:20\nstage/keys\namp/house:10 < desk/main", is_unfinished: false)
    expect run_command("rig show").stderr == ""
    expect run_command("rig band --save --replace").stderr == ""
  })
}

test "a load that's partly refused is unfinished, and one with nothing to change finishes it" {
  Peers.locked = ["stage/vocal"]
  with_venue(pa_with_way_back(), "stage/vocal:30\nstage/keys:3", () => {
    expect run_command("rig show").exit_code == 1
    expect_kept("stage/keys", is_unfinished: true)
    write_show("stage/keys:3")
    expect run_command("rig show") == CommandResult { stdout: "amp/house  unchanged\n" }
    expect_kept("stage/keys", is_unfinished: false)
  })
}

test "no load begins if the way back is damaged, but a save goes ahead" {
  with_venue(pa_with_way_back(), louder, () => {
    write_file("rig.back", each(`{"desk/main": {"ga`, "", `{}`, `{"stage/vocal": {"gain": 3}}`))
    problem = refusal(each("rig show", "rig show --dry-run", "rig --back"))
    expect problem.starts_with(`the way back is damaged: "rig.back": `)
    expect run_command("rig band --save")
      == CommandResult { stdout: "saved 5 channels\n", stderr: "quiet-load: {problem}\n" }
  })
}

test "a damaged way back stops even a load with nothing to change" {
  with_venue(no_devices(), "", () => {
    write_rig(RigFile { way_back: true }, "rig.json")
    write_file("rig.json.back", `{"desk/main": {"ga`)
    expect refusal("rig.json show").contains("rig.json.back")
  })
}

test "no load begins if the way back can't be read or written" {
  with_venue(pa_with_way_back(), louder, () => {
    if each(true, false) {
      main_host().edit_disk(disk => disk.denied = ["rig.back"])
      expect refusal() == `the way back can't be read: "rig.back": access is denied`
    } else {
      set_disk_fault(:full)
      expect refusal().starts_with(`the way back can't be written: "rig.back": `)
    }
  })
}

test "a load that can't print its list, or be marked as finished, doesn't exit with 0" {
  with_venue(pa_with_way_back(), "stage/vocal:30", () => {
    process = start_command("rig show --fade 10s", has_piped_output: true)
    wait(5s)
    if each(true, false) { process.close_output() } else { set_disk_fault(:full) }
    expect process.wait_for_exit(1m) == 3
    expect_kept("stage/vocal:20", is_unfinished: true)
  })
}

// Going back

test "--back undoes a killed load, even after a second run was refused, and can be repeated" {
  with_venue(pa_with_way_back(), louder, () => {
    stop_once_muted(:kill)
    Peers.max_gains["stage/vocal"] = 29
    expect run_command("rig show").exit_code == 1 and Peers.channels["stage/vocal"].muted
    expect run_command("rig --back") == house_ready and Peers.channels == sketch(soundcheck)
    expect run_command("rig --back") == CommandResult { stdout: "amp/house  unchanged\n" }
  })
}

test "--back undoes the last load that changed something, and no more" {
  with_venue(pa_with_way_back(), "stage/vocal:25", () => {
    expect refusal("rig --back") == "nothing to go back to"
    expect run_command("rig show").exit_code == 0
    write_show("stage/vocal:30")
    for _ in 0..2 { expect run_command("rig show").exit_code == 0 }

    set_by_hand("stage/keys:3")
    expect run_command("rig --back") == house_ready
    expect Peers.channels == sketch("{soundcheck}\nstage/vocal:25\nstage/keys:3")

    write_rig(small_pa().rig)
    expect refusal("rig --back") == "nothing to go back to"
  })
}

test "--back can be unfinished, and then the next load keeps what it was going back to" {
  with_venue(pa_with_way_back(), "stage/vocal:30", () => {
    expect run_command("rig show") == house_ready
    stop_once_muted(each(:kill, :int), "rig --back")
    expect_kept("stage/vocal:20", is_unfinished: true)
    expect run_command("rig show") == house_ready
    expect run_command("rig --back") == house_ready and Peers.channels == sketch(soundcheck)
  })
}

test "--back has a load's rules and options" {
  with_venue(pa_with_way_back(), "stage/vocal\namp/house:20 < desk/main", () => {
    expect run_command("rig show") == house_ready
    expect run_command("rig --back --dry-run --except stage").stdout
      == "turn down  amp/house: level to 10.00 dB\n"
    set_by_hand("desk/main:25 < stage/vocal desk/music")
    expect refusal("rig --back")
      == `"rig.back": the show has 55.00 dB of gain, which is over the limit: stage/vocal > desk/main > amp/house`
    expect run_command("rig --back --except stage")
      == CommandResult { stdout: "amp/house  ready  except stage/vocal\n" }
    expect_kept("stage/vocal:20\namp/house:10 < desk/main", is_unfinished: false)
  })
}

test "a refusal while going back restores what that run found" {
  with_venue(pa_with_way_back(), "stage/vocal:30", () => {
    expect run_command("rig show") == house_ready
    Peers.locked = ["stage/vocal"]
    expect run_command("rig --back").exit_code == 1
    expect Peers.channels == sketch("{soundcheck}\nstage/vocal:30")
    expect_kept("stage/vocal:20", is_unfinished: false)
  })
}

test "--back restores the dead cables that a load dropped" {
  with_venue(pa_with_way_back(), "desk/main < stage/vocal:-5 desk/music", () => {
    set_by_hand("desk/main < stage/vocal desk/music spare/out !old/out")
    found = copy Peers.channels
    expect run_command("rig show") == house_ready
    expect run_command("rig --back")
      == CommandResult { stdout: "amp/house  ready  without spare\n" }
    expect Peers.channels == found
    expect run_command("rig --back") == CommandResult { stdout: "amp/house  unchanged\n" }
  })
}

test "--back doesn't restore an unmuted send from a source that could be anywhere" {
  with_venue(pa_with_way_back(), "desk/main < stage/vocal desk/music", () => {
    set_by_hand("desk/main < stage/vocal desk/music stage/keys")
    expect run_command("rig show") == house_ready
    Peers.channels.swap_remove("stage/keys")
    expect refusal("rig --back") == `"rig.back": the show names stage/keys, which no device has`
  })
}

test "a kept channel on an unplugged device has to be left out of --back" {
  rig = RigFile { unplugged: ["spare"], way_back: true }
  back = `{"last_load":1,"is_unfinished":false,"channels":{"spare/out":{"gain":-6.00,"muted":false,"from":{}}}}`
  with_venue(no_devices(rig), "", () => {
    write_file("rig.back", back + "\n")
    expect refusal("rig --back") == `"rig.back": the show names spare/out, which no device has`
    before = files()
    expect run_command("rig --back --except spare --dry-run")
      == CommandResult { stdout: "nothing to change\n" }
    expect files() == before
  })
}

// Any send that a load can begin with. `spare` is unplugged, and the rig file doesn't know the
// rest.
table Cable     | send: Text {
  live          | "stage/keys:-2"
  unplugged     | "spare/out:-3"
  also_muted    | "!spare/aux"
  unknown       | "!old/out:4"
  gone_from_box | "!stage/gone"
}

data Patch { cable: Cable, is_into_amp: Bool, is_dropped: Bool }
type Patches = List<Patch> where 1 <= it.size <= 4

fn patched(patches: [Patch]) -> Text {
  sends = patches.map(patch => (patch.is_into_amp, patch.cable.send))
  into_desk = sends.filter_map(((is_into_amp, send)) => if is_into_amp { none } else { send })
  into_amp = sends.filter_map(((is_into_amp, send)) => if is_into_amp { send } else { none })
  "desk/main < stage/vocal desk/music {into_desk.join(" ")}\namp/house:10 < desk/main {into_amp.join(" ")}"
}

test "--back restores any sends that a load began with, wherever it stopped" (
  patches: Patches,
  stop: Stop?,
) {
  with_venue(
    pa_with_way_back(),
    "stage/vocal:25\n{patched(patches.filter(patch => not patch.is_dropped))}",
    () => {
      set_by_hand(patched(patches))
      found = copy Peers.channels
      expect exit_code_of("rig show", stop) != 2
      expect run_command("rig --back").exit_code == 0 and Peers.channels == found
    },
  )
}

// Going back after a refusal

fn load_of(show: Str) -> CommandResult {
  write_show(show)
  run_command("rig show")
}

fn save_warning() -> Text { run_command("rig band --save --replace").stderr }

test "a load that's refused and changes nothing leaves the way back as it was" {
  Peers.max_gains["stage/vocal"] = 38
  with_venue(pa_with_way_back(), "stage/vocal:39", () => {
    expect run_command("rig show").exit_code == 1
    expect refusal("rig --back") == "nothing to go back to"

    expect load_of("stage/vocal:25") == house_ready
    expect load_of("stage/vocal:39").exit_code == 1 and save_warning() == ""
    expect run_command("rig --back") == house_ready and Peers.channels == sketch(soundcheck)
  })
}

test "--back doesn't bring up the gain that a refused channel once had" {
  Peers.max_gains["stage/vocal"] = 38
  with_venue(pa_with_way_back(), "stage/vocal:39\nstage/keys:3", () => {
    expect run_command("rig show").exit_code == 1
    expect Peers.channels == sketch("{soundcheck}\nstage/keys:3")

    set_by_hand("stage/vocal:8")
    result = load_of("stage/vocal:12")
    expect result.exit_code == 0 and result.stderr.ends_with("are left out: stage/keys\n")
    expect run_command("rig --back") == house_ready
    expect Peers.channels == sketch("{soundcheck}\nstage/vocal:8")
  })
}

test "a refused load doesn't forget or finish what a killed one kept" {
  with_venue(pa_with_way_back(), "stage/vocal:30", () => {
    stop_once_muted(:kill)
    Peers.max_gains["stage/vocal"] = 29
    expect run_command("rig show").exit_code == 1
    expect save_warning().contains("a load is unfinished")
    expect run_command("rig --back") == house_ready and Peers.channels == sketch(soundcheck)
  })
}

test "a change by hand that stops a load before it changes anything doesn't cost the way back" {
  with_venue(pa_with_way_back(), "stage/vocal:25", () => {
    expect run_command("rig show") == house_ready
    write_show("stage/vocal:30")
    Peers.slow_request = Peers.requests + 5  // The last device is claimed.
    process = start_command("rig show --timeout 5m")
    wait(1s)
    set_by_hand("stage/keys:3")
    expect process.wait_for_exit(5m) == 1
    expect_kept("stage/vocal:20", is_unfinished: false)
  })
}

test "a refused load that can't write the way back says so, and has the same list and exit code" {
  Peers.locked = ["stage/vocal"]
  with_venue(pa_with_way_back(), "stage/vocal:30", () => {
    process = start_command("rig show --fade 10s")
    wait(5s)
    set_disk_fault(:full)
    expect process.wait_for_exit(1m) == 1
    expect process.stdout() == "amp/house  unchanged  has the old setup, not the show's\n"
    expect process.stderr().contains("is still kept: the way back can't be written")
    expect_kept("stage/vocal:20", is_unfinished: true)
  })
}

table Input | channel: Text {
  vocal     | "stage/vocal"
  keys      | "stage/keys"
}

type InputGain = Gain where it == 0 or it == 8 or it == 20

// The signal comes during the mutes, or during the next fade.
data Stop { is_kill: Bool, is_early: Bool }

// There's no show if the run goes back.
data Run { by_hand: (Input, InputGain)?, show: [InputGain; 2]?, locked: Input?, stop: Stop? }
type Runs = List<Run> where 2 <= it.size <= 4

// What the way back should hold.
data Expected { channels: Setup = Map(), is_unfinished: Bool = false }

fn exit_code_of(command: Str, stop: Stop?) -> Int {
  process = start_command("{command} --fade 10s")
  if stop is some(how) {
    wait(if how.is_early { 5s } else { 15s })
    if process.exit_code() is none {
      process.signal(if how.is_kill { :kill } else { :int })
    }
  }

  process.wait_for_exit(1m) else panic("it ends")
}

fn Expected.after(self, found: Setup, show: Setup, is_going_back: Bool, code: Int) -> Expected {
  changing = show.keys().filter(name => show[name] != found[name])
  is_killed = code == 137
  if code != 0 and not is_killed and Peers.channels == found { return self }

  carries_over = @is_unfinished or is_going_back or changing.is_empty()
  var channels: Setup = if carries_over { copy @channels } else { Map() }
  for name in changing {
    if not channels.has(name) and (is_killed or Peers.channels[name] != found[name]) {
      channels[name] = found[name]
    }
  }

  Expected { channels, is_unfinished: code != 0 }
}

test "after any runs, the way back has just what they may have left changed" (runs: Runs) {
  with_venue(pa_with_way_back(), "stage/keys", () => {
    var expected = Expected {}
    for run in runs {
      if run.by_hand is some((input, gain)) { set_by_hand("{input.channel}:{gain}") }
      Peers.locked = if run.locked is some(input) { [input.channel] } else { [] }
      show = run.show.map(gains => sketch("stage/vocal:{gains[0]}\nstage/keys:{gains[1]}"))
        else copy expected.channels
      write_setup(show)

      found = copy Peers.channels
      code = exit_code_of(if run.show is none { "rig --back" } else { "rig show" }, run.stop)
      expect (code == 2) == show.is_empty()
      expected = expected.after(found, show, run.show is none, code)
      held = if read_file("rig.back") is none { kept.nothing() } else { read_kept() }
      expect Expected { channels: held.channels, is_unfinished: held.is_unfinished } == expected
    }
  })
}

test "whenever a device dies, a channel is only forgotten if it's sure to be as it was" {
  Peers.locked = ["stage/vocal"]
  Peers.outage = Outage {
    device: each("stage", "amp"),
    answers: each(2..=11),
    obeys: each(true, false),
  }

  with_venue(pa_with_way_back(), "stage/vocal:30", () => {
    list = run_command("rig show").stdout
    if list.contains("unchanged") {
      expect_kept("", is_unfinished: false)
    } else if list.contains("still muted") or list.contains("check stage/vocal") {
      expect_kept("stage/vocal:20", is_unfinished: true)
    } else {
      expect list == ""
    }
  })
}

// Never losing the way back

const other_show = "stage/vocal:10\namp/house:6 < desk/main"

// Going back has to undo everything, though there may be nothing to undo.
fn expect_way_back_to_soundcheck() {
  result = run_command("rig --back")
  expect result.exit_code == 0 or result.stderr.contains("nothing to go back to")
  expect Peers.channels == sketch(soundcheck)
}

test "whatever stops a load, and whatever follows it, the settings from before it aren't lost" {
  with_venue(pa_with_way_back(), louder, () => {
    write_show(other_show, "other")
    _ = simulate(() => run_command("rig show"))
    if Peers.channels != sketch("{soundcheck}\n{louder}") { stop_once_muted(:kill, "rig other") }
    expect_way_back_to_soundcheck()
  })
}

test "whatever stops a second run or a --back, the settings from before the first aren't lost" {
  set_time_limit(120s)
  with_venue(pa_with_way_back(), louder, () => {
    write_show(other_show, "other")
    stop_once_muted(:kill)
    command = each("rig other", "rig --back")
    _ = simulate(() => run_command(command))
    expect_way_back_to_soundcheck()
  })
}

const requests_in_a_load = 27

test "the next test covers every request of its load" {
  with_venue(pa_with_way_back(), "stage/vocal:30\nstage/keys:3", () => {
    expect run_command("rig show") == house_ready and Peers.requests == requests_in_a_load
  })
}

test "a load that's overtaken at any request neither replaces nor finishes the other's way back" {
  Peers.slow_request = each(0..requests_in_a_load)
  if each(false, true) { Peers.max_gains["stage/vocal"] = 29 }
  with_venue(pa_with_way_back(), "stage/vocal:30\nstage/keys:3", () => {
    write_show(other_show, "other")
    slow = start_command("rig show --timeout 5m --fade 0s")
    wait(1s)
    expect slow.exit_code() is none

    finishes = each(true, false)
    if finishes {
      expect run_command("rig other").exit_code == 0
    } else {
      stop_once_muted(:kill, "rig other")
    }

    expect slow.wait_for_exit(5m) is not none
    expect read_kept().is_unfinished != finishes
    expect_way_back_to_soundcheck()
  })
}

// The run reads the way back while a load of the vocal is ending, and only begins after that.
fn across_the_end_of_a_load(command: Str, exit_code: Int, meanwhile: fn()) -> CommandResult {
  write_show("stage/vocal:30", "first")
  first = start_command("rig first --timeout 5m --fade 10s")
  wait(15s)
  Peers.slow_request = Peers.requests + 2  // This is in the last read-back.
  wait(15s)
  expect first.exit_code() is none
  meanwhile()

  Peers.slow_request = Peers.requests + 3  // The first device is claimed.
  second = start_command("{command} --timeout 5m")
  expect first.wait_for_exit(5m) == exit_code and second.exit_code() is none
  code = second.wait_for_exit(5m) else panic("it ends")
  CommandResult { exit_code: code, stdout: second.stdout(), stderr: second.stderr() }
}

test "a refused load leaves the way back as it was when it began, and not when it was first read" {
  Peers.max_gains["stage/vocal"] = 38
  with_venue(pa_with_way_back(), "stage/vocal:39", () => {
    expect across_the_end_of_a_load("rig show", 0, () => {}).exit_code == 1
    expect_kept("stage/vocal:20", is_unfinished: false)
  })
}

test "--back doesn't change a channel that has been forgotten since it read the way back" {
  Peers.max_gains["stage/vocal"] = 29
  with_venue(pa_with_way_back(), "stage/keys", () => {
    result = across_the_end_of_a_load("rig --back", 1, () => set_by_hand("stage/vocal:8"))
    expect result.exit_code == 2 and result.stderr.contains("another load has just ended")
    expect Peers.channels == sketch("{soundcheck}\nstage/vocal:8")
  })
}

test "three engineers who load at once don't lose the way back" (lags: [u8; 3]) {
  Peers.locked = ["stage/keys"]  // None of them can finish.
  with_venue(pa_with_way_back(), louder, () => {
    for i in 0..3 {
      write_show("stage/keys:1\nstage/vocal:{i}\namp/house:{i} < desk/main", "show{i}")
    }

    _ = simulate(only: [], () => tasks.map_index(3, i => {
      wait(1ms * lags[i])
      run_command("rig show{i} --fade 20ms")
    }))

    expect_way_back_to_soundcheck()
  })
}

// Muted outputs

const live_wedge = "amp/wedge < stage/vocal"

// The wedge is its only output.
fn pa_with_wedge(wedge: Str) -> Venue {
  var venue = pa_with_way_back(wedge)
  venue.rig.outputs = ["amp/wedge"]
  venue
}

test "a dead wedge is only put down to a show that mutes it" {
  with_venue(pa_with_wedge("!{live_wedge}"), "", () => {
    write_show("stage/vocal:22\n{live_wedge}")
    expect run_command("rig show --except amp/wedge")
      == CommandResult { stdout: "amp/wedge  ready  muted, as it was; except amp/wedge\n" }
    expect load_of("stage/vocal:23")
      == CommandResult { stdout: "amp/wedge  ready  muted, as it was\n" }
    expect load_of("stage/vocal:24\n!{live_wedge}")
      == CommandResult { stdout: "amp/wedge  ready  muted, as the show says\n" }
  })
}

test "the list says who muted an output, whatever the show, --except and --back ask for" {
  was_muted = each(false, true)
  is_muted_in_show = each(none, false, true)
  left_out = each("", "--except amp/wedge", "--except amp", "--except desk")
  is_going_back = each(false, true)
  with_venue(pa_with_wedge(if was_muted { "!{live_wedge}" } else { live_wedge }), "", () => {
    var show = sketch("stage/vocal:{each(20, 22)}")
    if is_muted_in_show is some(muted) {
      show["amp/wedge"] = Channel { ..Peers.channels["amp/wedge"], muted }
    }

    write_setup(show)
    write_file("rig.back", json.encode(Kept { last_load: 1, is_unfinished: false, channels: show }))
    result = run_command("rig {if is_going_back { "--back" } else { "show" }} {left_out}".trim())
    expect result.exit_code == 0

    is_asked_for = is_muted_in_show == true and not left_out.contains("amp")
    is_meant = is_asked_for and result.stdout.contains("ready")
    expect result.stdout.contains("as the show says") == is_meant
    expect result.stdout.contains("muted, as it was")
      == (Peers.channels["amp/wedge"].muted and not is_meant)
    if result.stdout.contains("as it was") { expect was_muted }
  })
}

// Messages

test "music that's only turned down isn't said to be muted" {
  Peers.locked = ["desk/music"]
  with_venue(small_pa(), "desk/music:-33", () => {
    expect run_command("rig show --dry-run")
      == CommandResult { stdout: "turn down  desk/music: level to -33.00 dB\n" }
    result = run_command("rig show")
    expect result.exit_code == 1
    expect result.stderr == "quiet-load: desk/music refused to turn down: the gain is locked\n"
  })
}

test "a channel that refuses a mute is said to, even while another is only turned down" {
  Peers.max_gains["stage/vocal"] = 0  // So it refuses every write.
  with_venue(small_pa(), "stage/vocal:25\ndesk/music:-33", () => {
    result = run_command("rig show")
    expect result.exit_code == 1
    expect result.stderr == "quiet-load: stage/vocal refused to mute: the gain is out of range\n"
  })
}

// Writes a rig file with no devices, and another in a folder.
fn write_empty_rigs() {
  io.make_folders("shows")
  for path in ["rig.json", "shows/rig.json"] { write_rig(RigFile {}, path) }
}

test "a folder that's given as SHOW isn't blamed on the rig file" {
  (command, folder) = each(
    ("rig.json . --save --replace", "."),
    ("rig.json .", "."),
    ("shows/rig.json shows --dry-run", "shows"),
  )
  with_venue(no_devices(), "", () => {
    write_empty_rigs()
    expect refusal(command) == "\"{folder}\": it's a folder, and SHOW has to be a file"
  })
}

test "whatever SHOW names that holds the rig file, the refusal blames SHOW" {
  show = each("shows", "shows/", "./shows", "/here/shows", ".", "link", "shows/rig.json")
  options = each("", " --dry-run", " --save", " --save --replace")
  with_venue(no_devices(), "", () => {
    write_empty_rigs()
    file_details.make_symlink("shows", "link")
    problem = if show != "shows/rig.json" {
      "it's a folder, and SHOW has to be a file"
    } else if options.contains("--save") {
      "a show can't replace the rig file"
    } else {
      "a show can't be the rig file"
    }

    expect refusal("shows/rig.json {show}{options}") == "\"{show}\": {problem}"
  })
}

// Gain steps

fn steps_alone(steps: Str) -> Venue {
  no_devices(RigFile { unplugged: ["spare", "old"], gain_steps: steps })
}

fn any_command() -> Str {
  each("rig show", "rig show --dry-run", "rig --back", "rig band --save")
}

test "a step is from 0.01 to 10 dB, and its device may be unplugged" {
  with_venue(steps_alone(`{"spare": 0.01, "old": 10}`), "", () => {
    expect run_command("rig show --dry-run") == CommandResult { stdout: "nothing to change\n" }
  })
}

test "any other step refuses every command" {
  step = each("0", "0.125", "10.01", "-1", "1e400", "null", `"fine"`)
  with_venue(steps_alone("\{\"spare\": {step}}"), "", () => {
    expect refusal(any_command())
      == `"rig": gain_steps must give spare a step from 0.01 to 10 dB, with at most two decimal places`
  })
}

test "a step for an unknown device refuses every command" {
  name = each("dsek", "spare/out")
  with_venue(steps_alone("\{\"spare\": 1, \"{name}\": 0.5}"), "", () => {
    expect refusal(any_command())
      == "\"rig\": gain_steps names {name}, which is in neither devices nor unplugged"
  })
}

const usual_steps = `{"stage": 1, "desk": 0.5}`

// The devices refuse any gain between their steps.
fn pa_with_steps(steps: Str) -> Venue {
  var venue = pa_with_way_back()
  venue.rig.gain_steps = steps
  venue.device_steps = json.decode<Map<Text, Gain>>(steps)
  venue
}

fn warning_of(names: Str) -> Text { "quiet-load: rounded to their devices' steps: {names}\n" }

test "a show's gains are rounded, and loading it again changes nothing" {
  house = "amp/house:6.25 < desk/main"
  show = "stage/vocal:22.4\ndesk/main < stage/vocal:-3.3 desk/music\n{house}"
  with_venue(pa_with_steps(usual_steps), show, () => {
    stderr = warning_of("desk/main, stage/vocal")
    expect run_command("rig show") == CommandResult { ..house_ready, stderr }
    expect Peers.channels
      == sketch("{soundcheck}\nstage/vocal:22\ndesk/main < stage/vocal:-3.5 desk/music\n{house}")

    changes = Peers.history.size
    expect run_command("rig show") == CommandResult { stdout: "amp/house  unchanged\n", stderr }
    expect Peers.history.size == changes and saved_show("show") == sketch(show)
  })
}

test "a tie goes to the lower gain" {
  with_venue(pa_with_steps(usual_steps), "stage/vocal:22.5\nstage/keys:-2.5", () => {
    loaded = CommandResult { ..house_ready, stderr: warning_of("stage/keys, stage/vocal") }
    expect run_command("rig show") == loaded
    expect Peers.channels == sketch("{soundcheck}\nstage/vocal:22\nstage/keys:-3")

    write_show("stage/vocal:22.51\nstage/keys:-2.49")
    expect run_command("rig show") == loaded
    expect Peers.channels == sketch("{soundcheck}\nstage/vocal:23\nstage/keys:-2")
  })
}

test "the plan and the remarks go by the rounded gains, and the warning omits what's left out" {
  with_venue(pa_with_steps(usual_steps), "stage/vocal:20.3", () => {
    expect run_command("rig show --dry-run")
      == CommandResult { stdout: "nothing to change\n", stderr: warning_of("stage/vocal") }

    write_show("stage/vocal:20.3\namp/house:6 < desk/main")
    expect run_command("rig show --except stage/vocal") == house_ready
    write_show("stage/vocal:20.6\namp/house:4 < desk/main")
    expect run_command("rig show --except stage/vocal")
      == CommandResult { stdout: "amp/house  ready  except stage/vocal\n" }
  })
}

test "a device that reads back another step than it was sent has refused" {
  Peers.takes_instead = 21
  with_venue(pa_with_steps(usual_steps), "stage/vocal:22.4", () => {
    result = run_command("rig show")
    expect result.stdout == "amp/house  unchanged  has the old setup, not the show's\n"
    expect result.exit_code == 1 and Peers.channels == sketch(soundcheck)
    expect Peers.history.any(channels => channels["stage/vocal"].gain == 21)
  })
}

test "a show is judged by its rounded gains" {
  with_venue(pa_with_steps(usual_steps), "stage/vocal:39.6\namp/house:10.4 < desk/main", () => {
    expect refusal().starts_with("rounded to their devices' steps: stage/vocal\n")
    expect refusal().contains("50.40 dB of gain")
    expect refusal_of("desk/music:-59.75").contains("breaks a path that's marked as playing")

    write_show("stage/vocal:40.5")
    expect run_command("rig show").exit_code == 0
  })
}

test "a gain that a device has between its steps is saved, left alone and gone back to" {
  with_venue(
    pa_with_steps(usual_steps),
    "stage/vocal:25\ndesk/main < stage/vocal desk/music",
    () => {
      Peers.steps = Map()
      set_by_hand("stage/vocal:20.3\ndesk/main < stage/vocal:-0.2 desk/music")
      found = copy Peers.channels
      expect run_command("rig band --save") == CommandResult { stdout: "saved 5 channels\n" }
      expect run_command("rig band") == CommandResult { stdout: "amp/house  unchanged\n" }

      expect run_command("rig show") == house_ready
      expect run_command("rig --back") == house_ready and Peers.channels == found
    },
  )
}

const uneven_trade =
  "desk/music:-20\ndesk/main:-3 < stage/vocal desk/music\namp/house:3 < desk/main"

test "a trade keeps to its devices' steps, and so does its way back if it's refused" {
  is_refused = each(false, true)
  if is_refused { Peers.max_gains["desk/music"] = -22 }
  with_venue(pa_with_steps(`{"desk": 1, "amp": 0.5}`), uneven_trade, () => {
    result = run_command("rig show")
    expect result.exit_code == if is_refused { 1 } else { 0 }
    expect not result.stderr.contains("between its steps")
    expect Peers.channels
      == sketch(if is_refused { soundcheck } else { "{soundcheck}\n{uneven_trade}" })
    expect_always_between(-23, -20, music)
    if is_refused {
      expect refusal("rig --back") == "nothing to go back to"
    } else {
      expect run_command("rig --back").exit_code == 0 and Peers.channels == sketch(soundcheck)
    }
  })
}

test "a trade that its devices' steps are too coarse for is refused" {
  with_venue(
    pa_with_steps(`{"desk": 6}`),
    "desk/music:-24\ndesk/main:-6 < stage/vocal desk/music",
    () => {
      expect refusal(each("rig show", "rig show --dry-run"))
        == `"show": gain_steps are too coarse to trade gain on a path that's marked as playing: desk/music > desk/main > amp/house`
    },
  )
}
