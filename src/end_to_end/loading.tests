// Loading a show: the plan, and what happens when devices, the network or people get in the way.
import tasks
import server/scenarios { CommandResult, Peers, run_command, set_peer, start_command, wait }
import ../fake_rig { FakeRig }
import ../main { with_venue, write_show }
import ../model
import ../sketch { sketch }
import ../venues { club, first_band, second_band, small_pa }

with scenarios, Peers = FakeRig {}

const all_ready = "amp/house  ready\namp/wedge  ready\namp/foyer  unchanged\n"

test "a show is loaded, and loading it again changes nothing" {
  with_venue(club(), second_band, () => {
    expect run_command("rig show") == CommandResult { stdout: all_ready }
    expect Peers.channels == sketch(second_band)
    expect run_command("rig show")
      == CommandResult { stdout: all_ready.replace("ready", "unchanged") }
  })
}

test "the devices fade at the same time" {
  with_venue(club(), second_band, () => {
    expect run_command("rig show --fade 10s").exit_code == 0
    [down, also_down, up, also_up] = Peers.fades else panic("two devices fade down and up")
    expect also_down - down < 1s and up - down >= 10s and also_up - up < 1s
  })
}

test "the plan names each channel and send that's muted" {
  with_venue(club(), second_band, () => {
    expect run_command("rig show --dry-run") == CommandResult {
      stdout: """
        mute     stage/vocal
        mute     desk/main: sends from stage/vocal, desk/echo
        mute     desk/monitor
        change   stage/vocal
        change   desk/main
        change   desk/monitor
        fade up  stage/vocal
        fade up  desk/main: sends from stage/vocal
        fade up  desk/monitor

        """,
    }

    expect Peers.channels == sketch(first_band)
    expect Peers.revisions.all((_, revision) => revision == "booted")
  })
}

test "music that's only turned down isn't said to be muted" {
  Peers.locked = ["desk/music"]
  with_venue(small_pa(), "desk/music:-33", () => {
    expect run_command("rig show --dry-run")
      == CommandResult { stdout: "turn down  desk/music: level to -33.00 dB\n" }
    result = run_command("rig show")
    expect result.exit_code == 1
    expect result.stderr == "quiet-load: desk/music refused to turn down: the gain is locked\n"
  })
}

// Devices that refuse

test "where a device refuses, the old setup comes back" {
  says_so = each(true, false)
  if says_so { Peers.locked = ["stage/vocal"] } else { Peers.deaf = ["stage/vocal"] }
  reason = if says_so { "the gain is locked" } else { "it read back other settings" }
  with_venue(club(), second_band, () => {
    expect run_command("rig show") == CommandResult {
      exit_code: 1,
      stdout: """
        amp/house  unchanged  has the old setup, not the show's
        amp/wedge  ready
        amp/foyer  unchanged

        """,
      stderr: "quiet-load: stage/vocal refused to change: {reason}\n",
    }

    expect Peers.channels == sketch("{first_band}\ndesk/monitor:-3 < stage/keys")
  })
}

test "a preamp that rounds its gain, or takes half of a write, is never heard" {
  Peers.slips["stage/vocal"] = each(model.Slip.rounds, :takes_part(0b01))
  with_venue(club(), "{second_band}\nstage/vocal:10 < !stage/keys", () => {
    result = run_command("rig show")
    expect result.exit_code == 1
    expect result.stderr
      == "quiet-load: stage/vocal refused to change: it read back other settings\n"
    expect result.stdout.starts_with("amp/house  unchanged  has the old setup, not the show's\n")
    expect Peers.channels == sketch("{first_band}\ndesk/monitor:-3 < stage/keys")
  })
}

test "a channel that refuses a mute is said to, even while another is only turned down" {
  Peers.max_gains["stage/vocal"] = 0  // So it refuses every write.
  with_venue(small_pa(), "stage/vocal:25\ndesk/music:-33", () => {
    result = run_command("rig show")
    expect result.exit_code == 1
    expect result.stderr == "quiet-load: stage/vocal refused to mute: the gain is out of range\n"
  })
}

// Devices and networks that fail

test "an output waits for a device that only feeds it, until a second run" {
  with_venue(club(), "desk/monitor:-3 < stage/keys", () => {
    process = start_command("rig show --fade 10s")
    wait(5s)
    set_peer("stage", each(:down, :stall))
    expect process.wait_for_exit(1m) == 1
    expect process.stderr().starts_with("quiet-load: stage stopped answering: ")
    expect process.stdout().contains("amp/wedge  still muted  waiting for desk/monitor\n")
    expect Peers.channels["desk/monitor"].muted

    set_peer("stage", :ok)
    expect run_command("rig show").exit_code == 0
    expect not Peers.channels["desk/monitor"].muted
  })
}

// The fake expects the rules about loops, gain and the music at every write.
test "whatever fails, the rules hold, and a second run finishes the load" {
  with_venue(club(), second_band, () => {
    result = simulate(() => run_command("rig show"))
    if result.exit_code == 0 { expect Peers.channels == sketch(second_band) }
    if result.exit_code == 2 { expect Peers.channels == sketch(first_band) }
    expect run_command("rig show").exit_code == 0
    expect Peers.channels == sketch(second_band)
  })
}

test "on a bad network, an output is as the list says" (seed: u8) {
  with_venue(club(), second_band, () => {
    for name in fake_rig.device_names { set_peer(name, :flaky(10 + seed % 40)) }
    result = run_command("rig show")
    wait(1m)  // Any late writes land in this time.

    monitor = copy Peers.channels["desk/monitor"]
    if result.stdout.contains("wedge  ready") {
      expect monitor == sketch(second_band)["desk/monitor"]
    }

    // Nothing refuses, so nothing is restored.
    expect not result.stdout.contains("wedge  unchanged")
    if result.stdout.contains("wedge  still muted") { expect monitor.muted }
  })
}

test "a write that an earlier run left in flight can't close a loop with a later one" {
  with_venue(club(), "stage/keys:-20 < desk/echo", () => {
    Peers.delays_unmuting = true
    expect run_command("rig show").stdout.contains("amp/wedge  unconfirmed")

    Peers.delays_unmuting = false
    write_show("desk/echo:-20 < stage/keys")
    expect run_command("rig show").exit_code == 0
    Peers.deliver_late_writes()
    expect Peers.channels["stage/keys"].muted
  })
}

// Other people

test "a change on a front panel stops the load" {
  with_venue(club(), second_band, () => {
    process = start_command("rig show --fade 10s")
    wait(5s)
    Peers.turn_down("amp/wedge", is_announced: each(true, false))
    expect process.wait_for_exit(1m) == 1
    expect process.stderr().starts_with("quiet-load: amp was changed by someone else\n")
    expect process.stdout().starts_with("amp/house  still muted")
    expect Peers.channels["stage/vocal"].muted and Peers.channels["amp/wedge"].gain == -1
  })
}

// Each show is safe with the first band's setup, and the two together make a loop.
test "two engineers who load at once can't make a loop" (lag: u8) {
  with_venue(club(), second_band, () => {
    write_show("stage/keys:-20 < desk/echo", "show0")
    write_show("desk/echo:-20 < stage/keys", "show1")
    results = simulate(only: [], () => tasks.map_index(2, i => {
      wait(1ms * (i * lag))
      run_command("rig show{i} --fade 50ms")
    }))

    expect results.any(result => result.exit_code != 0)
  })
}

test "Ctrl-C lets the round finish, and lists what it leaves muted" {
  with_venue(club(), second_band, () => {
    process = start_command("rig show --fade 30s")
    wait(1s)
    process.signal(:int)
    expect process.wait_for_exit(1m) == 130
    expect process.stderr() == "quiet-load: stopped by a signal\n"
    expect process.stdout() == """
      amp/house  still muted  waiting for desk/main, stage/vocal
      amp/wedge  still muted  waiting for desk/monitor
      amp/foyer  unchanged

      """
    expect run_command("rig show") == CommandResult { stdout: all_ready }
  })
}
