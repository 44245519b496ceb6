// The way back: what a load keeps, and how --back puts it back.
import json
import tasks
import unix
import server/scenarios {
  CommandResult, Peers, main_host, read_file, run_command, set_disk_fault, start_command, wait,
  write_file,
}
import ../fake_rig { FakeRig, Outage }
import ../kept { Kept }
import ../main {
  files, house_ready, load_of, refusal, saved_show, set_by_hand, with_venue, write_rig, write_setup,
  write_show,
}
import ../setup { Gain, Setup }
import ../sketch { sketch }
import ../venues { RigFile, no_devices, pa_with_way_back, small_pa, soundcheck }

with scenarios, Peers = FakeRig {}

const louder = "stage/vocal:30\ndesk/main < stage/vocal desk/music stage/keys"

fn read_kept() -> Kept {
  json.decode_saved<Kept>(read_file("rig.back") else panic("it's there"))
}

fn expect_kept(channels: Str, is_unfinished: Bool) {
  expect read_kept().channels == sketch(channels) and read_kept().is_unfinished == is_unfinished
}

fn save_warning() -> Text { run_command("rig band --save --replace").stderr }

fn stop_once_muted(signal: unix.SignalKind, command: Str = "rig show") {
  process = start_command("{command} --fade 10s")
  wait(5s)
  expect Peers.channels["stage/vocal"].muted
  process.signal(signal)
  expect process.wait_for_exit(1m) is some(code) and code != 0
}

// The signal comes during the mutes, or during the next fade.
data Stop { is_kill: Bool, is_early: Bool }

fn exit_code_of(command: Str, stop: Stop?) -> Int {
  process = start_command("{command} --fade 10s")
  if stop is some(how) {
    wait(if how.is_early { 5s } else { 15s })
    if process.exit_code() is none {
      process.signal(if how.is_kill { :kill } else { :int })
    }
  }

  process.wait_for_exit(1m) else panic("it ends")
}

// What a load keeps

test "a load keeps the channels that it changes, in place of what was kept" {
  with_venue(pa_with_way_back(), "stage/vocal:25\nstage/keys", () => {
    expect run_command("rig show") == house_ready
    expect_kept("stage/vocal:20", is_unfinished: false)
    write_show("amp/house:6 < desk/main\nstage/keys:3")
    expect run_command("rig show --except stage/keys") == house_ready
    expect_kept("amp/house:10 < desk/main", is_unfinished: false)
  })
}

test "without a way back, nothing is kept, and a file of that name is ignored" {
  with_venue(small_pa(), "stage/vocal:25", () => {
    if each(true, false) { write_file("rig.back", "damaged") }
    before = files()
    expect run_command("rig show") == house_ready and files() == before
  })
}

test "a dry run, a load that can't begin and one with nothing to change keep nothing new" {
  with_venue(pa_with_way_back(), "stage/vocal:25", () => {
    if each(true, false) { expect run_command("rig show") == house_ready }
    write_show(louder)
    write_file("same", `{"stage/keys": {}}`)
    write_file("loud", `{"stage/vocal": {"gain": 41}}`)
    before = files()
    expect run_command("rig show --dry-run").exit_code == 0
    expect run_command("rig same").exit_code == 0
    expect run_command("rig loud").exit_code == 2

    // It's read, but not claimed.
    Peers.outage = Outage { device: "amp", answers: 1, obeys: false }
    expect run_command("rig show").exit_code == 2
    expect files() == before
  })
}

test "until a load finishes, others only add channels, and warn of those that they leave out" {
  with_venue(pa_with_way_back(), "stage/vocal:30\nstage/keys:3", () => {
    stop_once_muted(each(:kill, :int))
    expect_kept("stage/vocal:20\nstage/keys", is_unfinished: true)
    expect run_command("rig band --save").stderr
      == "quiet-load: a load is unfinished, so the saved show may have its mutes\n"

    set_by_hand("stage/keys:7")
    write_show("stage/keys:9\namp/house:6 < desk/main")
    warning = "quiet-load: a load is unfinished, and these differ from what's kept, but are left out: stage/vocal\n"
    expect run_command("rig show --dry-run").stderr == warning and read_kept().is_unfinished
    expect run_command("rig show") == CommandResult { ..house_ready, stderr: warning }
    expect_kept("stage/vocal:20\nstage/keys\namp/house:10 < desk/main", is_unfinished: false)
    expect run_command("rig show").stderr == ""
    expect run_command("rig band --save --replace").stderr == ""
  })
}

// The only channel that's kept is on the unplugged device.
fn write_kept_spare(is_unfinished: Bool) {
  channels = sketch("spare/out:-6")
  write_file("rig.back", json.encode(Kept { last_load: 4, is_unfinished, channels }))
}

test "a dry run and a save warn of an unfinished load, even of a channel that no device has" {
  with_venue(no_devices(RigFile { unplugged: ["spare"], way_back: true }), "", () => {
    write_kept_spare(is_unfinished: true)
    before = files()
    expect run_command("rig show --dry-run") == CommandResult {
      stdout: "nothing to change\n",
      stderr: "quiet-load: a load is unfinished, and these differ from what's kept, but are left out: spare/out\n",
    }

    expect files() == before
    expect run_command("rig band --save") == CommandResult {
      stdout: "saved 0 channels\n",
      stderr: "quiet-load: a load is unfinished, so the saved show may have its mutes\n",
    }

    expect saved_show("band").is_empty() and files()["rig.back"] == before["rig.back"]
  })
}

test "a load that's partly refused is unfinished, and one with nothing to change finishes it" {
  Peers.locked = ["stage/vocal"]
  with_venue(pa_with_way_back(), "stage/vocal:30\nstage/keys:3", () => {
    expect run_command("rig show").exit_code == 1
    expect_kept("stage/keys", is_unfinished: true)
    write_show("stage/keys:3")
    expect run_command("rig show") == CommandResult { stdout: "amp/house  unchanged\n" }
    expect_kept("stage/keys", is_unfinished: false)
  })
}

// What an unfinished load forgets

test "a load that's refused and changes nothing leaves the way back as it was" {
  Peers.max_gains["stage/vocal"] = 38
  with_venue(pa_with_way_back(), "stage/vocal:39", () => {
    expect run_command("rig show").exit_code == 1
    expect refusal("rig --back") == "nothing to go back to"

    expect load_of("stage/vocal:25") == house_ready
    expect load_of("stage/vocal:39").exit_code == 1 and save_warning() == ""
    expect run_command("rig --back") == house_ready and Peers.channels == sketch(soundcheck)
  })
}

test "--back doesn't bring up the gain that a refused channel once had" {
  Peers.max_gains["stage/vocal"] = 38
  with_venue(pa_with_way_back(), "stage/vocal:39\nstage/keys:3", () => {
    expect run_command("rig show").exit_code == 1
    expect Peers.channels == sketch("{soundcheck}\nstage/keys:3")

    set_by_hand("stage/vocal:8")
    result = load_of("stage/vocal:12")
    expect result.exit_code == 0 and result.stderr.ends_with("are left out: stage/keys\n")
    expect run_command("rig --back") == house_ready
    expect Peers.channels == sketch("{soundcheck}\nstage/vocal:8")
  })
}

test "a refused load doesn't forget or finish what a killed one kept" {
  with_venue(pa_with_way_back(), "stage/vocal:30", () => {
    stop_once_muted(:kill)
    Peers.max_gains["stage/vocal"] = 29
    expect run_command("rig show").exit_code == 1
    expect save_warning().contains("a load is unfinished")
    expect run_command("rig --back") == house_ready and Peers.channels == sketch(soundcheck)
  })
}

test "a change by hand that stops a load before it changes anything doesn't cost the way back" {
  with_venue(pa_with_way_back(), "stage/vocal:25", () => {
    expect run_command("rig show") == house_ready
    write_show("stage/vocal:30")
    Peers.slow_request = Peers.requests + 5  // The last device is claimed.
    process = start_command("rig show --timeout 5m")
    wait(1s)
    set_by_hand("stage/keys:3")
    expect process.wait_for_exit(5m) == 1
    expect_kept("stage/vocal:20", is_unfinished: false)
  })
}

test "whenever a device dies, a channel is only forgotten if it's sure to be as it was" {
  Peers.locked = ["stage/vocal"]
  Peers.outage = Outage {
    device: each("stage", "amp"),
    answers: each(2..=11),
    obeys: each(true, false),
  }

  with_venue(pa_with_way_back(), "stage/vocal:30", () => {
    list = run_command("rig show").stdout
    if list.contains("unchanged") {
      expect_kept("", is_unfinished: false)
    } else if list.contains("still muted") or list.contains("check stage/vocal") {
      expect_kept("stage/vocal:20", is_unfinished: true)
    } else {
      expect list == ""
    }
  })
}

table Input | channel: Text {
  vocal     | "stage/vocal"
  keys      | "stage/keys"
}

type InputGain = Gain where it == 0 or it == 8 or it == 20

// There's no show if the run goes back.
data Run { by_hand: (Input, InputGain)?, show: [InputGain; 2]?, locked: Input?, stop: Stop? }
type Runs = List<Run> where 2 <= it.size <= 4

// What the way back should hold.
data Expected { channels: Setup = Map(), is_unfinished: Bool = false }

fn Expected.after(self, found: Setup, show: Setup, is_going_back: Bool, code: Int) -> Expected {
  changing = show.keys().filter(name => show[name] != found[name])
  is_killed = code == 137
  if code != 0 and not is_killed and Peers.channels == found { return self }

  carries_over = @is_unfinished or is_going_back or changing.is_empty()
  var channels: Setup = if carries_over { copy @channels } else { Map() }
  for name in changing {
    if not channels.has(name) and (is_killed or Peers.channels[name] != found[name]) {
      channels[name] = found[name]
    }
  }

  Expected { channels, is_unfinished: code != 0 }
}

test "after any runs, the way back has just what they may have left changed" (runs: Runs) {
  with_venue(pa_with_way_back(), "stage/keys", () => {
    var expected = Expected {}
    for run in runs {
      if run.by_hand is some((input, gain)) { set_by_hand("{input.channel}:{gain}") }
      Peers.locked = if run.locked is some(input) { [input.channel] } else { [] }
      show = run.show.map(gains => sketch("stage/vocal:{gains[0]}\nstage/keys:{gains[1]}"))
        else copy expected.channels
      write_setup(show)

      found = copy Peers.channels
      code = exit_code_of(if run.show is none { "rig --back" } else { "rig show" }, run.stop)
      expect (code == 2) == show.is_empty()
      expected = expected.after(found, show, run.show is none, code)
      held = if read_file("rig.back") is none { kept.nothing() } else { read_kept() }
      expect Expected { channels: held.channels, is_unfinished: held.is_unfinished } == expected
    }
  })
}

// A file that can't be read or written

test "no load begins if the way back is damaged, but a save goes ahead" {
  with_venue(pa_with_way_back(), louder, () => {
    write_file("rig.back", each(`{"desk/main": {"ga`, "", `{}`, `{"stage/vocal": {"gain": 3}}`))
    problem = refusal(each("rig show", "rig show --dry-run", "rig --back"))
    expect problem.starts_with(`the way back is damaged: "rig.back": `)
    expect run_command("rig band --save")
      == CommandResult { stdout: "saved 5 channels\n", stderr: "quiet-load: {problem}\n" }
  })
}

test "a damaged way back stops even a load with nothing to change" {
  with_venue(no_devices(), "", () => {
    write_rig(RigFile { way_back: true }, "rig.json")
    write_file("rig.json.back", `{"desk/main": {"ga`)
    expect refusal("rig.json show").contains("rig.json.back")
  })
}

test "a save with no channels goes ahead, and leaves a damaged way back alone" {
  damaged = `{"last_load": 4, "is_unf`
  with_venue(no_devices(RigFile { way_back: true }), "", () => {
    write_file("rig.back", damaged)
    result = run_command("rig band --save")
    expect result.exit_code == 0 and result.stdout == "saved 0 channels\n"
    expect result.stderr.contains("damaged")
    expect saved_show("band").is_empty() and read_file("rig.back") == damaged
  })
}

test "no load begins if the way back can't be read or written" {
  with_venue(pa_with_way_back(), louder, () => {
    if each(true, false) {
      main_host().edit_disk(disk => disk.denied = ["rig.back"])
      expect refusal() == `the way back can't be read: "rig.back": access is denied`
    } else {
      set_disk_fault(:full)
      expect refusal().starts_with(`the way back can't be written: "rig.back": `)
    }
  })
}

test "a load that can't print its list, or be marked as finished, doesn't exit with 0" {
  with_venue(pa_with_way_back(), "stage/vocal:30", () => {
    process = start_command("rig show --fade 10s", has_piped_output: true)
    wait(5s)
    if each(true, false) { process.close_output() } else { set_disk_fault(:full) }
    expect process.wait_for_exit(1m) == 3
    expect_kept("stage/vocal:20", is_unfinished: true)
  })
}

test "a refused load that can't write the way back says so, and has the same list and exit code" {
  Peers.locked = ["stage/vocal"]
  with_venue(pa_with_way_back(), "stage/vocal:30", () => {
    process = start_command("rig show --fade 10s")
    wait(5s)
    set_disk_fault(:full)
    expect process.wait_for_exit(1m) == 1
    expect process.stdout() == "amp/house  unchanged  has the old setup, not the show's\n"
    expect process.stderr().contains("is still kept: the way back can't be written")
    expect_kept("stage/vocal:20", is_unfinished: true)
  })
}

// Going back

test "--back undoes a killed load, even after a second run was refused, and can be repeated" {
  with_venue(pa_with_way_back(), louder, () => {
    stop_once_muted(:kill)
    Peers.max_gains["stage/vocal"] = 29
    expect run_command("rig show").exit_code == 1 and Peers.channels["stage/vocal"].muted
    expect run_command("rig --back") == house_ready and Peers.channels == sketch(soundcheck)
    expect run_command("rig --back") == CommandResult { stdout: "amp/house  unchanged\n" }
  })
}

test "--back undoes the last load that changed something, and no more" {
  with_venue(pa_with_way_back(), "stage/vocal:25", () => {
    expect refusal("rig --back") == "nothing to go back to"
    expect run_command("rig show").exit_code == 0
    write_show("stage/vocal:30")
    for _ in 0..2 { expect run_command("rig show").exit_code == 0 }

    set_by_hand("stage/keys:3")
    expect run_command("rig --back") == house_ready
    expect Peers.channels == sketch("{soundcheck}\nstage/vocal:25\nstage/keys:3")

    write_rig(small_pa().rig)
    expect refusal("rig --back") == "nothing to go back to"
  })
}

test "there's nothing to go back to unless the rig file asks for a way back" {
  with_venue(no_devices(RigFile { unplugged: ["spare"] }), "", () => {
    write_kept_spare(is_unfinished: false)
    expect refusal("rig --back") == "nothing to go back to"
  })
}

test "--back can be unfinished, and then the next load keeps what it was going back to" {
  with_venue(pa_with_way_back(), "stage/vocal:30", () => {
    expect run_command("rig show") == house_ready
    stop_once_muted(each(:kill, :int), "rig --back")
    expect_kept("stage/vocal:20", is_unfinished: true)
    expect run_command("rig show") == house_ready
    expect run_command("rig --back") == house_ready and Peers.channels == sketch(soundcheck)
  })
}

test "--back has a load's rules and options" {
  with_venue(pa_with_way_back(), "stage/vocal\namp/house:20 < desk/main", () => {
    expect run_command("rig show") == house_ready
    expect run_command("rig --back --dry-run --except stage").stdout
      == "turn down  amp/house: level to 10.00 dB\n"
    set_by_hand("desk/main:25 < stage/vocal desk/music")
    expect refusal("rig --back")
      == `"rig.back": the show has 55.00 dB of gain, which is over the limit: stage/vocal > desk/main > amp/house`
    expect run_command("rig --back --except stage")
      == CommandResult { stdout: "amp/house  ready  except stage/vocal\n" }
    expect_kept("stage/vocal:20\namp/house:10 < desk/main", is_unfinished: false)
  })
}

test "a refusal while going back restores what that run found" {
  with_venue(pa_with_way_back(), "stage/vocal:30", () => {
    expect run_command("rig show") == house_ready
    Peers.locked = ["stage/vocal"]
    expect run_command("rig --back").exit_code == 1
    expect Peers.channels == sketch("{soundcheck}\nstage/vocal:30")
    expect_kept("stage/vocal:20", is_unfinished: false)
  })
}

test "--back restores the dead cables that a load dropped" {
  with_venue(pa_with_way_back(), "desk/main < stage/vocal:-5 desk/music", () => {
    set_by_hand("desk/main < stage/vocal desk/music spare/out !old/out")
    found = copy Peers.channels
    expect run_command("rig show") == house_ready
    expect run_command("rig --back")
      == CommandResult { stdout: "amp/house  ready  without spare\n" }
    expect Peers.channels == found
    expect run_command("rig --back") == CommandResult { stdout: "amp/house  unchanged\n" }
  })
}

test "--back doesn't restore an unmuted send from a source that could be anywhere" {
  with_venue(pa_with_way_back(), "desk/main < stage/vocal desk/music", () => {
    set_by_hand("desk/main < stage/vocal desk/music stage/keys")
    expect run_command("rig show") == house_ready
    Peers.channels.swap_remove("stage/keys")
    expect refusal("rig --back") == `"rig.back": the show names stage/keys, which no device has`
  })
}

test "a kept channel on an unplugged device has to be left out of --back" {
  rig = RigFile { unplugged: ["spare"], way_back: true }
  back = `{"last_load":1,"is_unfinished":false,"channels":{"spare/out":{"gain":-6.00,"muted":false,"from":{}}}}`
  with_venue(no_devices(rig), "", () => {
    write_file("rig.back", back + "\n")
    expect refusal("rig --back") == `"rig.back": the show names spare/out, which no device has`
    before = files()
    expect run_command("rig --back --except spare --dry-run")
      == CommandResult { stdout: "nothing to change\n" }
    expect files() == before
  })
}

// Any send that a load can begin with. `spare` is unplugged, and the rig file doesn't know the
// rest.
table Cable     | send: Text {
  live          | "stage/keys:-2"
  unplugged     | "spare/out:-3"
  also_muted    | "!spare/aux"
  unknown       | "!old/out:4"
  gone_from_box | "!stage/gone"
}

data Patch { cable: Cable, is_into_amp: Bool, is_dropped: Bool }
type Patches = List<Patch> where 1 <= it.size <= 4

fn patched(patches: [Patch]) -> Text {
  sends = patches.map(patch => (patch.is_into_amp, patch.cable.send))
  into_desk = sends.filter_map(((is_into_amp, send)) => if is_into_amp { none } else { send })
  into_amp = sends.filter_map(((is_into_amp, send)) => if is_into_amp { send } else { none })
  "desk/main < stage/vocal desk/music {into_desk.join(" ")}\namp/house:10 < desk/main {into_amp.join(" ")}"
}

test "--back restores any sends that a load began with, wherever it stopped" (
  patches: Patches,
  stop: Stop?,
) {
  with_venue(
    pa_with_way_back(),
    "stage/vocal:25\n{patched(patches.filter(patch => not patch.is_dropped))}",
    () => {
      set_by_hand(patched(patches))
      found = copy Peers.channels
      expect exit_code_of("rig show", stop) != 2
      expect run_command("rig --back").exit_code == 0 and Peers.channels == found
    },
  )
}

// Kills, power cuts and runs that overlap

const other_show = "stage/vocal:10\namp/house:6 < desk/main"

// Going back has to undo everything, though there may be nothing to undo.
fn expect_way_back_to_soundcheck() {
  result = run_command("rig --back")
  expect result.exit_code == 0 or result.stderr.contains("nothing to go back to")
  expect Peers.channels == sketch(soundcheck)
}

test "whatever stops a load, and whatever follows it, the settings from before it aren't lost" {
  with_venue(pa_with_way_back(), louder, () => {
    write_show(other_show, "other")
    _ = simulate(() => run_command("rig show"))
    if Peers.channels != sketch("{soundcheck}\n{louder}") { stop_once_muted(:kill, "rig other") }
    expect_way_back_to_soundcheck()
  })
}

test "whatever stops a second run or a --back, the settings from before the first aren't lost" {
  set_time_limit(120s)
  with_venue(pa_with_way_back(), louder, () => {
    write_show(other_show, "other")
    stop_once_muted(:kill)
    command = each("rig other", "rig --back")
    _ = simulate(() => run_command(command))
    expect_way_back_to_soundcheck()
  })
}

const requests_in_a_load = 27

test "the next test covers every request of its load" {
  with_venue(pa_with_way_back(), "stage/vocal:30\nstage/keys:3", () => {
    expect run_command("rig show") == house_ready and Peers.requests == requests_in_a_load
  })
}

test "a load that's overtaken at any request neither replaces nor finishes the other's way back" {
  Peers.slow_request = each(0..requests_in_a_load)
  if each(false, true) { Peers.max_gains["stage/vocal"] = 29 }
  with_venue(pa_with_way_back(), "stage/vocal:30\nstage/keys:3", () => {
    write_show(other_show, "other")
    slow = start_command("rig show --timeout 5m --fade 0s")
    wait(1s)
    expect slow.exit_code() is none

    finishes = each(true, false)
    if finishes {
      expect run_command("rig other").exit_code == 0
    } else {
      stop_once_muted(:kill, "rig other")
    }

    expect slow.wait_for_exit(5m) is not none
    expect read_kept().is_unfinished != finishes
    expect_way_back_to_soundcheck()
  })
}

// The run reads the way back while a load of the vocal is ending, and only begins after that.
fn across_the_end_of_a_load(command: Str, exit_code: Int, meanwhile: fn()) -> CommandResult {
  write_show("stage/vocal:30", "first")
  first = start_command("rig first --timeout 5m --fade 10s")
  wait(15s)
  Peers.slow_request = Peers.requests + 2  // This is in the last read-back.
  wait(15s)
  expect first.exit_code() is none
  meanwhile()

  Peers.slow_request = Peers.requests + 3  // The first device is claimed.
  second = start_command("{command} --timeout 5m")
  expect first.wait_for_exit(5m) == exit_code and second.exit_code() is none
  code = second.wait_for_exit(5m) else panic("it ends")
  CommandResult { exit_code: code, stdout: second.stdout(), stderr: second.stderr() }
}

test "a refused load leaves the way back as it was when it began, and not when it was first read" {
  Peers.max_gains["stage/vocal"] = 38
  with_venue(pa_with_way_back(), "stage/vocal:39", () => {
    expect across_the_end_of_a_load("rig show", 0, () => {}).exit_code == 1
    expect_kept("stage/vocal:20", is_unfinished: false)
  })
}

test "--back doesn't change a channel that has been forgotten since it read the way back" {
  Peers.max_gains["stage/vocal"] = 29
  with_venue(pa_with_way_back(), "stage/keys", () => {
    result = across_the_end_of_a_load("rig --back", 1, () => set_by_hand("stage/vocal:8"))
    expect result.exit_code == 2 and result.stderr.contains("another load has just ended")
    expect Peers.channels == sketch("{soundcheck}\nstage/vocal:8")
  })
}

test "three engineers who load at once don't lose the way back" (lags: [u8; 3]) {
  Peers.locked = ["stage/keys"]  // None of them can finish.
  with_venue(pa_with_way_back(), louder, () => {
    for i in 0..3 {
      write_show("stage/keys:1\nstage/vocal:{i}\namp/house:{i} < desk/main", "show{i}")
    }

    _ = simulate(only: [], () => tasks.map_index(3, i => {
      wait(1ms * lags[i])
      run_command("rig show{i} --fade 20ms")
    }))

    expect_way_back_to_soundcheck()
  })
}
