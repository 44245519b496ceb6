// Devices that only take some gains.
import json
import server/scenarios { CommandResult, Peers, run_command }
import ../fake_rig { FakeRig }
import ../main {
  expect_always_between, house_ready, refusal, refusal_of, saved_show, set_by_hand, with_venue,
  write_show,
}
import ../setup { Gain }
import ../sketch { sketch }
import ../venues { RigFile, Venue, music, no_devices, pa_with_way_back, soundcheck }

with scenarios, Peers = FakeRig {}

// The rig file's gain_steps

fn steps_alone(steps: Str) -> Venue {
  no_devices(RigFile { unplugged: ["spare", "old"], gain_steps: steps })
}

fn any_command() -> Str {
  each("rig show", "rig show --dry-run", "rig --back", "rig band --save")
}

test "a step is from 0.01 to 10 dB, and its device may be unplugged" {
  with_venue(steps_alone(`{"spare": 0.01, "old": 10}`), "", () => {
    expect run_command("rig show --dry-run") == CommandResult { stdout: "nothing to change\n" }
  })
}

test "any other step refuses every command" {
  step = each("0", "0.125", "10.01", "-1", "1e400", "null", `"fine"`)
  with_venue(steps_alone("\{\"spare\": {step}}"), "", () => {
    expect refusal(any_command())
      == `"rig": gain_steps must give spare a step from 0.01 to 10 dB, with at most two decimal places`
  })
}

test "a step for an unknown device refuses every command" {
  name = each("dsek", "spare/out")
  with_venue(steps_alone("\{\"spare\": 1, \"{name}\": 0.5}"), "", () => {
    expect refusal(any_command())
      == "\"rig\": gain_steps names {name}, which is in neither devices nor unplugged"
  })
}

test "a bad step is reported before a bad address" {
  rig = RigFile { devices: Map.of_pairs([("desk", "ftp://desk")]), gain_steps: `{"desk": 11}` }
  with_venue(no_devices(rig), "", () => {
    expect refusal().starts_with(`"rig": gain_steps must give desk a step`)
  })
}

// Rounding a show

const usual_steps = `{"stage": 1, "desk": 0.5}`

// The devices refuse any gain between their steps.
fn pa_with_steps(steps: Str) -> Venue {
  var venue = pa_with_way_back()
  venue.rig.gain_steps = steps
  venue.device_steps = json.decode<Map<Text, Gain>>(steps)
  venue
}

fn warning_of(names: Str) -> Text { "quiet-load: rounded to their devices' steps: {names}\n" }

test "a show's gains are rounded, and loading it again changes nothing" {
  house = "amp/house:6.25 < desk/main"
  show = "stage/vocal:22.4\ndesk/main < stage/vocal:-3.3 desk/music\n{house}"
  with_venue(pa_with_steps(usual_steps), show, () => {
    stderr = warning_of("desk/main, stage/vocal")
    expect run_command("rig show") == CommandResult { ..house_ready, stderr }
    expect Peers.channels
      == sketch("{soundcheck}\nstage/vocal:22\ndesk/main < stage/vocal:-3.5 desk/music\n{house}")

    changes = Peers.history.size
    expect run_command("rig show") == CommandResult { stdout: "amp/house  unchanged\n", stderr }
    expect Peers.history.size == changes and saved_show("show") == sketch(show)
  })
}

test "a tie goes to the lower gain" {
  with_venue(pa_with_steps(usual_steps), "stage/vocal:22.5\nstage/keys:-2.5", () => {
    loaded = CommandResult { ..house_ready, stderr: warning_of("stage/keys, stage/vocal") }
    expect run_command("rig show") == loaded
    expect Peers.channels == sketch("{soundcheck}\nstage/vocal:22\nstage/keys:-3")

    write_show("stage/vocal:22.51\nstage/keys:-2.49")
    expect run_command("rig show") == loaded
    expect Peers.channels == sketch("{soundcheck}\nstage/vocal:23\nstage/keys:-2")
  })
}

test "the plan and the remarks go by the rounded gains, and the warning omits what's left out" {
  with_venue(pa_with_steps(usual_steps), "stage/vocal:20.3", () => {
    expect run_command("rig show --dry-run")
      == CommandResult { stdout: "nothing to change\n", stderr: warning_of("stage/vocal") }

    write_show("stage/vocal:20.3\namp/house:6 < desk/main")
    expect run_command("rig show --except stage/vocal") == house_ready
    write_show("stage/vocal:20.6\namp/house:4 < desk/main")
    expect run_command("rig show --except stage/vocal")
      == CommandResult { stdout: "amp/house  ready  except stage/vocal\n" }
  })
}

test "a device that reads back another step than it was sent has refused" {
  Peers.takes_instead = 21
  with_venue(pa_with_steps(usual_steps), "stage/vocal:22.4", () => {
    result = run_command("rig show")
    expect result.stdout == "amp/house  unchanged  has the old setup, not the show's\n"
    expect result.exit_code == 1 and Peers.channels == sketch(soundcheck)
    expect Peers.history.any(channels => channels["stage/vocal"].gain == 21)
  })
}

test "a show is judged by its rounded gains" {
  with_venue(pa_with_steps(usual_steps), "stage/vocal:39.6\namp/house:10.4 < desk/main", () => {
    expect refusal().starts_with("rounded to their devices' steps: stage/vocal\n")
    expect refusal().contains("50.40 dB of gain")
    expect refusal_of("desk/music:-59.75").contains("breaks a path that's marked as playing")

    write_show("stage/vocal:40.5")
    expect run_command("rig show").exit_code == 0
  })
}

test "a gain that a device has between its steps is saved, left alone and gone back to" {
  with_venue(
    pa_with_steps(usual_steps),
    "stage/vocal:25\ndesk/main < stage/vocal desk/music",
    () => {
      Peers.steps = Map()
      set_by_hand("stage/vocal:20.3\ndesk/main < stage/vocal:-0.2 desk/music")
      found = copy Peers.channels
      expect run_command("rig band --save") == CommandResult { stdout: "saved 5 channels\n" }
      expect run_command("rig band") == CommandResult { stdout: "amp/house  unchanged\n" }

      expect run_command("rig show") == house_ready
      expect run_command("rig --back") == house_ready and Peers.channels == found
    },
  )
}

// Trades on steps

const uneven_trade =
  "desk/music:-20\ndesk/main:-3 < stage/vocal desk/music\namp/house:3 < desk/main"

test "a trade keeps to its devices' steps, and so does its way back if it's refused" {
  is_refused = each(false, true)
  if is_refused { Peers.max_gains["desk/music"] = -22 }
  with_venue(pa_with_steps(`{"desk": 1, "amp": 0.5}`), uneven_trade, () => {
    result = run_command("rig show")
    expect result.exit_code == if is_refused { 1 } else { 0 }
    expect not result.stderr.contains("between its steps")
    expect Peers.channels
      == sketch(if is_refused { soundcheck } else { "{soundcheck}\n{uneven_trade}" })
    expect_always_between(-23, -20, music)
    if is_refused {
      expect refusal("rig --back") == "nothing to go back to"
    } else {
      expect run_command("rig --back").exit_code == 0 and Peers.channels == sketch(soundcheck)
    }
  })
}

test "a trade that its devices' steps are too coarse for is refused" {
  with_venue(
    pa_with_steps(`{"desk": 6}`),
    "desk/music:-24\ndesk/main:-6 < stage/vocal desk/music",
    () => {
      expect refusal(each("rig show", "rig show --dry-run"))
        == `"show": gain_steps are too coarse to trade gain on a path that's marked as playing: desk/music > desk/main > amp/house`
    },
  )
}
