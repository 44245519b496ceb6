// What the list says of each output.
import json
import server/scenarios {
  CommandResult, Peers, run_command, set_peer, start_command, wait, write_file,
}
import ../fake_rig { FakeRig, Outage }
import ../kept { Kept }
import ../main { load_of, with_venue, write_setup, write_show }
import ../setup { Channel }
import ../sketch { sketch }
import ../venues { Venue, club, first_band, pa_with_way_back, second_band, small_pa }

with scenarios, Peers = FakeRig {}

test "a second run that's refused says what the first one left muted" {
  Peers.locked = ["desk/monitor"]
  with_venue(club(), second_band, () => {
    process = start_command("rig show --fade 30s")
    wait(1s)
    process.signal(:int)
    expect process.wait_for_exit(1m) == 130

    result = run_command("rig show")
    expect result.exit_code == 1 and Peers.channels["desk/monitor"].muted
    expect result.stdout == """
      amp/house  ready
      amp/wedge  unchanged  has the old setup, not the show's; has mutes on desk/monitor
      amp/foyer  unchanged

      """
  })
}

test "an output that plays just as it did isn't called muted" {
  with_venue(club(), "desk/music:3\ndesk/monitor:-3 < stage/keys", () => {
    process = start_command("rig show --fade 10s")
    wait(5s)
    set_peer("stage", :down)
    expect process.wait_for_exit(1m) == 1
    expect Peers.channels == sketch("{first_band}\n!desk/monitor:-3 < stage/keys")
    expect process.stdout().lines()[2]
      == "amp/foyer  unchanged    has the old setup, not the show's"
  })
}

test "an output that plays its whole mix isn't called muted while a write is in doubt" {
  obeys = each(true, false)
  Peers.outage = Outage { device: "desk", answers: 3, obeys }  // It's read, claimed and read again.
  with_venue(small_pa("stage/keys"), "desk/main < stage/vocal desk/music !stage/keys", () => {
    result = run_command("rig show")
    expect result.exit_code == 1 and Peers.channels["desk/main"].from.has("stage/keys") == obeys
    expect result.stdout == "amp/house  unconfirmed  may be sounding: check desk/main\n"
  })
}

test "an output isn't plainly unchanged once its device is silent, or no longer has it" {
  with_venue(club(), "desk/echo:-3 < stage/vocal", () => {
    process = start_command("rig show --fade 10s")
    wait(5s)
    if each(true, false) { set_peer("amp", :down) } else { Peers.channels.swap_remove("amp/wedge") }
    expect process.wait_for_exit(1m) == 1
    expect process.stdout().lines()[1] == "amp/wedge  unchanged    as last read, so check amp"
  })
}

// Who muted an output

const live_wedge = "amp/wedge < stage/vocal"

// The wedge is its only output.
fn pa_with_wedge(wedge: Str) -> Venue {
  var venue = pa_with_way_back(wedge)
  venue.rig.outputs = ["amp/wedge"]
  venue
}

test "a dead wedge is only put down to a show that mutes it" {
  with_venue(pa_with_wedge("!{live_wedge}"), "", () => {
    write_show("stage/vocal:22\n{live_wedge}")
    expect run_command("rig show --except amp/wedge")
      == CommandResult { stdout: "amp/wedge  ready  muted, as it was; except amp/wedge\n" }
    expect load_of("stage/vocal:23")
      == CommandResult { stdout: "amp/wedge  ready  muted, as it was\n" }
    expect load_of("stage/vocal:24\n!{live_wedge}")
      == CommandResult { stdout: "amp/wedge  ready  muted, as the show says\n" }
  })
}

test "the list says who muted an output, whatever the show, --except and --back ask for" {
  was_muted = each(false, true)
  is_muted_in_show = each(none, false, true)
  left_out = each("", "--except amp/wedge", "--except amp", "--except desk")
  is_going_back = each(false, true)
  with_venue(pa_with_wedge(if was_muted { "!{live_wedge}" } else { live_wedge }), "", () => {
    var show = sketch("stage/vocal:{each(20, 22)}")
    if is_muted_in_show is some(muted) {
      show["amp/wedge"] = Channel { ..Peers.channels["amp/wedge"], muted }
    }

    write_setup(show)
    write_file("rig.back", json.encode(Kept { last_load: 1, is_unfinished: false, channels: show }))
    result = run_command("rig {if is_going_back { "--back" } else { "show" }} {left_out}".trim())
    expect result.exit_code == 0

    is_asked_for = is_muted_in_show == true and not left_out.contains("amp")
    is_meant = is_asked_for and result.stdout.contains("ready")
    expect result.stdout.contains("as the show says") == is_meant
    expect result.stdout.contains("muted, as it was")
      == (Peers.channels["amp/wedge"].muted and not is_meant)
    if result.stdout.contains("as it was") { expect was_muted }
  })
}
