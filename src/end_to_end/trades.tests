// Trading gain between the levels of a playing path.
import server/scenarios { CommandResult, Peers, run_command, start_command, wait }
import ../fake_rig { FakeRig, Outage }
import ../main { expect_always_between, house_ready, with_venue }
import ../sketch { sketch }
import ../venues { music, small_pa, small_setup, soundcheck }

with scenarios, Peers = FakeRig {}

const traded = "desk/music:0\ndesk/main:-30 < stage/vocal desk/music\nstage/vocal:30"

test "the music stays up through a trade" {
  with_venue(small_pa(), traded, () => {
    expect run_command("rig show") == CommandResult { stdout: "amp/house  ready\n" }
    expect Peers.channels == sketch("{small_setup}\n{traded}")
    expect_always_between(-23, -20, music)
  })
}

test "the plan lists each stage of a trade" {
  with_venue(small_pa(), "desk/music:-24\ndesk/main < stage/vocal:1 desk/music:-6", () => {
    expect run_command("rig show --dry-run") == CommandResult {
      stdout: """
        mute       desk/main: sends from stage/vocal
        turn down  desk/main: send from desk/music to -3.00 dB
        change     desk/main
        turn up    desk/music: level to -27.00 dB
        turn down  desk/main: send from desk/music to -6.00 dB
        turn up    desk/music: level to -24.00 dB
        fade up    desk/main: sends from stage/vocal

        """,
    }

    expect Peers.history.is_empty()
  })
}

test "a trade of 45 dB is loaded, with a microphone open at the limit" {
  show = "desk/music:-25\ndesk/main:-45 < stage/vocal desk/music\namp/house:50 < desk/main"
  with_venue(small_pa("stage/vocal:40"), show, () => {
    expect simulate(only: [], () => run_command("rig show"))
      == CommandResult { stdout: "amp/house  ready\n" }
    expect_always_between(-23, -20, music)
    expect_always_between(42, 50, ["stage/vocal", "desk/main", "amp/house"])
  })
}

test "a trade adds at most two fades, even if it's refused at its last stage" {
  is_refused = each(false, true)
  if is_refused { Peers.max_gains["desk/music"] = -1 }
  with_venue(small_pa(), traded, () => {
    began = Clock.now()
    expect run_command("rig show --fade 1m").exit_code == if is_refused { 1 } else { 0 }
    expect 2m + 50s < Clock.now() - began < 4m + 5s
  })
}

// Trades that are cut short

test "the music stays up if a trade is refused halfway, and the old setup comes back" {
  Peers.max_gains["desk/music"] = -10
  with_venue(small_pa(), traded, () => {
    result = run_command("rig show")
    expect result.stdout == "amp/house  unchanged  has the old setup, not the show's\n"
    expect result.exit_code == 1 and Peers.channels == sketch(small_setup)
    expect_always_between(-23, -20, music)
  })
}

test "the music stays up whenever the stage box dies, and a second run finishes the trade" {
  Peers.outage = Outage { device: "stage", answers: each(0..=42), obeys: each(true, false) }
  with_venue(small_pa(), traded, () => {
    result = run_command("rig show")
    expect_always_between(-23, -20, music)
    loaded = sketch("{small_setup}\n{traded}")
    if result.exit_code == 0 { expect Peers.channels == loaded }
    if result.stdout.contains("still muted") { expect Peers.channels["stage/vocal"].muted }

    Peers.outage = none
    expect run_command("rig show").exit_code == 0 and Peers.channels == loaded
  })
}

test "a signal or a change by hand stops a trade with the music up, and the change muted" {
  with_venue(small_pa("stage/keys"), traded, () => {
    process = start_command("rig show --fade 20s")
    wait(each(28500ms, 29500ms))  // A stage is on its way down, or up.
    is_signal = each(true, false)
    if is_signal { process.signal(:int) } else { Peers.turn_down("stage/keys", is_announced: true) }
    expect process.wait_for_exit(1m) == if is_signal { 130 } else { 1 }
    expect process.stdout()
      == "amp/house  still muted  waiting for desk/main, stage/vocal, desk/music\n"
    expect_always_between(-23, -20, music)
    expect run_command("rig show") == CommandResult { stdout: "amp/house  ready\n" }
  })
}

test "whatever fails, the music stays up, and a second run finishes the trade" {
  show = "desk/music:-24\ndesk/main:-6 < stage/vocal desk/music\nstage/vocal:40"
  with_venue(small_pa(), show, () => {
    _ = simulate(() => run_command("rig show"))
    expect_always_between(-23, -20, music)
    expect run_command("rig show").exit_code == 0
    expect Peers.channels == sketch("{small_setup}\n{show}")
  })
}

test "retries don't fade the music while the amplifier fails its writes" {
  traded_gain = each(12, 6)
  show = "desk/music:{-30 - traded_gain}\namp/house:{10 + traded_gain} < desk/main"
  Peers.failing = ["amp"]
  with_venue(small_pa("stage/keys"), show, () => {
    for _ in 0..5 { expect run_command("rig show").exit_code == 1 }
    expect_always_between(-23, -20, music)

    Peers.failing = []
    expect run_command("rig show") == house_ready
    expect_always_between(-23, -20, music)
    expect Peers.channels == sketch("{soundcheck}\n{show}")
  })
}
