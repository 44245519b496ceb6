# Load the Show Quietly

`quiet-load RIG SHOW` loads a band's routing and levels into a mixer, stage boxes and amplifiers,
all at once, while the house music keeps playing. It mutes just the sends and channels that change,
changes them, reads every device back, and then fades up. Where a device refuses, the old setup
comes back. Devices are reached over HTTP, as [PROTOCOL.md](PROTOCOL.md) describes.

## Try it

    stet build
    python3 demo/devices.py demo/first-band.json &     # pretend devices, for ten minutes
    sleep 1
    tmp/main demo/rig.json demo/second-band.json --dry-run
    tmp/main demo/rig.json demo/second-band.json

The first run prints the plan, and the second prints this:

    amp/house  ready
    amp/wedge  ready
    amp/foyer  unchanged

To see a refusal, start the devices with `--lock stage/vocal`. The command's other options are
`--fade 1s` and `--timeout 2s`, which is how long a device has for each of three tries.

## The files

The rig file ([demo/rig.json](demo/rig.json)) has these. A channel is named `DEVICE/CHANNEL`.

| Field | What it is |
|-|-|
| `devices` | Each device's name and http:// address |
| `outputs` | The channels to report on |
| `max_gain` | The most gain, in dB, that any unmuted path may have |
| `playing` | Optional. Paths that mustn't be interrupted or fall to -60 dB, each a list of channels from the source on |
| `unplugged` | Optional. Devices that are gone, though others still have sends from them |
| `way_back` | Optional. If it's `true`, a load keeps the settings that it replaces, for `--back` |
| `gain_steps` | Optional. For devices that only take some gains, the step between them in dB, as in `{"stage": 1, "desk": 0.5}` |

A show ([demo/second-band.json](demo/second-band.json)) gives each channel a `gain`, whether it's
`muted`, and its sends in `from`, each with its own `gain` and `muted`. What's left out of a channel
is 0 dB, unmuted and no sends. A channel that's left out of the show stays as it is. A gain is from
-1000 to 1000 dB, with at most two decimal places.

A show may only name a send whose source no device has if the channel has that send already, and
either the show mutes it or its device is listed as `unplugged`. So a dead cable can stay. `--back`
also restores such a send to a channel that no longer has it.

## Devices with gain steps

A device in `gain_steps` only takes whole multiples of its step, for its channels' own gains and for
the sends into them. A step is from 0.01 to 10 dB, with at most two decimal places, and its device
has to be in `devices` or `unplugged`. A device that isn't listed takes any gain.

A load or a dry run rounds each of the show's gains to the nearest step, and a tie to the lower. The
file is left alone, but the rounded gains then count as the show's. One warning names the channels,
apart from any that `--except` leaves out:

    quiet-load: rounded to their devices' steps: desk/main, stage/vocal

A gain that the device has already isn't rounded, and nor are those that `--back` puts back. A
device that reads back other settings than it was sent has still refused them. To try it, give the
demo's devices `--step stage=1`.

## Saving a soundcheck

`quiet-load RIG SHOW --save` reads the devices, and stores every channel's settings in SHOW, as they
all were at one moment. It only replaces a file with `--replace`, and never the rig file or its way
back. It's refused if the rig is still changing after three tries, or couldn't begin a load. Playing
paths needn't play, but a warning names any that the saved channels break.

## Going back

With `"way_back": true`, a load first keeps the settings of the channels that it's to change, in a
file with the rig file's name plus `.back`. `quiet-load RIG --back` loads those as a show, and can
be repeated.

A load is unfinished until one ends with exit code 0. Meanwhile, later loads only add channels to
what's kept, so `--back` still leads to the setup from before the first. They warn of kept channels
that they leave out and that now differ. No load begins if the way back is damaged. Remove it to
start afresh.

When a load ends without finishing, the way back forgets each channel that this load added to it and
has confirmed to be as it found it. If that's true of every channel that the load was to change, as
after a clean refusal, the way back is as it was before that load. Neither happens if the load is
killed, or another has begun meanwhile.

## Leaving channels out

`--except NAME` leaves a channel or a whole device out of a save, a load or `--back`, and may be
repeated. If such a channel lacks the show's settings, each `ready` or `unchanged` output that it
is or feeds says so, as in `amp/house  ready  except stage/vocal`. A device that no longer answers
also has to be moved to `unplugged`, and its channels taken out of `outputs` and `playing`.

## Trading gain under the music

A show may turn one level on a playing path up, and another down. This is called a trade, and a
large one goes in stages. In each stage, levels go down by at most 3 dB, the devices are read back,
and other levels come up. So wherever the load stops, the music's total gain is no more than 3 dB
below the lower of its old and new totals, and isn't above the higher. The stages keep to
`gain_steps` and share one fade between them, and a restore takes the same stages back. `--dry-run`
lists them as `turn down` and `turn up`.

Running a stopped show again doesn't take the music lower than the first run was allowed to, apart
from the cases under [Limits](#limits). Where it has to, a trade in stages turns up before it turns
down. So the music stays at or above its floor, which is 3 dB below the show's total, or the total
that the run found if that's lower.

## The list of outputs

| State | What it means |
|-|-|
| `ready` | It and all that feeds it have been read back with the show's settings. The line adds `without spare` if the unplugged device `spare` would be heard there |
| `unchanged` | It has the setup that this run found. The line says so if the show wanted another, and names any mutes that the show would have lifted, and any device feeding it that no longer answers |
| `still muted` | It doesn't play all that it did, or a change that feeds it hasn't been faded up. Paths that don't change still play, and so may its other changes |
| `unconfirmed` | A device is in an unknown or wrong state, or a change is unfinished with no path to the output muted, so it may be sounding |

A muted `ready` output has the remark `muted, as the show says` if the show mutes it and `--except`
doesn't leave it out, and otherwise `muted, as it was`.

The exit code is 0 if the whole show is loaded, 1 if it isn't, 2 if the command was refused and
nothing was changed, and 3 if the list couldn't be printed or the way back couldn't be marked as
finished. After Ctrl-C, or once a faulty device is put right, run the same command again, and it
finishes the load.

## Limits

**Equipment**
- The program has never been run against real audio equipment. It only speaks the protocol in
  PROTOCOL.md, so real equipment needs a bridge.
- It only knows the paths inside the rig. It can't see sound that travels through the air, from a
  speaker to a microphone.
- It can't mend a rig that already has a loop or too much gain. A load is refused then, even of a
  show that would put things right.
- A device that rounds gains needs to be in `gain_steps`. Otherwise a trade may send it any
  hundredth of a decibel, and it can refuse a show whose own gains it could take. A level on a
  playing path can't be muted while it's tried, so a gain that's rounded there is heard until it's
  restored, and can pass `max_gain` or leave the music's range by that much.
- A rig with more devices than the limit on open files (`ulimit -n`) can stop a load halfway.

**Trades**
- A show is refused if `gain_steps` are too coarse to keep the music in its range and every path
  within `max_gain`. Leave one of the levels as it is, or load the show while the path isn't marked
  as playing.
- The search for an order of gain steps gives up after backing out of 50,000 moves, and then calls
  the steps too coarse, even if some order would do. That can happen with as few as five like zones,
  and where many playing paths cross, even on steps of 1 dB. Where paths cross, reordering `playing`
  can help.
- A trade that's stopped on steps of over 1 dB can have both the show and `--back` refused, with any
  other changes still muted. That's because each run counts the music's range from the total that it
  finds. Running `--back --except` one of the trade's channels, and then `--back`, can be a way out.
- A trade may find no order that keeps the music at its floor. That can happen on steps of over
  1 dB, or where each level that could come up would take another playing path above its range, or
  any path over `max_gain`. The run then goes as little below the floor as it can, in halves of a
  decibel, and at most 3 dB below the total that it found. Later runs count from where that one
  leaves the music.
- A trade under music near -60 dB needs many small stages, and can take a minute or more. If the
  music has no room to dip at all, the show is refused.

**The way back**
- The way back goes by the rig file's name, so a link to the rig file has its own.
- Any load with exit code 0 finishes an unfinished one, even if it has nothing to change, or leaves
  that one's mutes in place. The next load that changes something then replaces what was kept.
- Without a way back, a channel that one run left muted stays muted until a show names it. Later
  runs don't remark on it unless it's an output.

## What's proved, and what's tested

A load goes in rounds, each sent to all the devices at once. The proofs are about the rig as it was
last read, in every order in which the devices may obey, and with any writes that were never
confirmed. They assume that devices keep to PROTOCOL.md, and that nobody else changes them during a
round. They hold for `--back` and `--except` too. That a load is given the right show, and the rig
file's limit, playing paths and steps, is only tested.

**Checked before every round, by checks that are proved.** A round that fails one isn't sent.
- No mix of the present and written settings has an unmuted loop, or a path over the gain limit. A
  round of mutes or a trade's step down is exempt, since it's proved to make nothing louder.
- No such mix breaks a playing path, or takes its total gain or any of its levels to -60 dB. The
  show's own settings are checked for this before it begins, too. If a faulty device has already put
  a path in doubt, a round may go ahead that takes nothing more from it.
- No such mix takes a playing path more than 3 dB below the lower of its old and new totals, or
  above the higher. A path is only exempt once a channel on it has read back settings that are
  neither what it was sent nor what it had.
- A device in `gain_steps` is never sent a gain between its steps, unless the device had that gain
  during this run, or the show has it. So this covers a trade's levels, and relies on rounding for
  the show's own.

**Proved.**
- Only a fade-up or a trade's step up makes anything louder than it was last read. It comes straight
  after a read-back. A step up only moves levels on playing paths, and lifts no mute.
- Wherever either can be heard, every device that feeds that place has confirmed its settings. It
  answered the read-back, has no write in flight, and hasn't refused the old setup. Each of its
  channels was read with the settings that it's to end up with, apart from mutes, and from levels on
  a playing path. Before a fade-up, no trade has left a level that feeds that place above its goal.
- A write counts as possibly in flight until its device has been read back, and for good if the
  device is lost. So if the readings are true, the checks cover the real rig.
- If a channel is to stay unmuted at the gain that it has, no round mutes it or changes that gain,
  or touches a send into it that's already right.
- A change that's read back with other settings than were sent is given up, and so is every other
  that feeds the same place. Their goal is then the old setup. Only a refusal gives anything up.
- An output that's `ready` was read with the show's settings, and one that's `unchanged` with the old
  ones. So were all the channels that feed it, and none has a write in flight.
- An output that's `still muted` can only play what it's to end up with, and no louder, apart from
  the playing levels of an unfinished trade. That anything there is really muted or turned down is
  only tested.
- The load sends each round as it was checked, once, and takes in new readings before the next. A
  device's reading only counts if it was taken when the write could no longer land. A dry run
  writes nothing.
- Rounding takes each gain to the nearest step that's within 1000 dB, and a tie to the lower, unless
  the device has that gain now. It changes nothing else, and gives the same gain again once the
  device has it. That each channel gets its own device's step, and that a load rounds its show while
  `--back` doesn't, is only tested.
- A save sends no write to a device.
- A load loses nothing that an earlier, unfinished one kept, and `--back` doesn't change what's
  kept. Otherwise, a load that changes something keeps just those channels, as it found them, before
  its first round. A load is only marked as finished if its list gave exit code 0, and no later load
  has begun to change things.
- A load only forgets channels that it added, and that were last read as it found them, with no
  write in flight. It only puts back the earlier way back if that's so of all that it was to change.
  It does neither once another load has begun. That it does them when it should, remembers the
  earlier way back, and reads and writes the file, is only tested. Nothing proves that `--back` will
  accept what was kept.

A load that sent nothing, and called every output `unconfirmed`, would satisfy those proofs. So the
tests matter too.

**Only tested.** Generated rigs are run against a slow model, with devices that go silent, refuse,
take part of a write or round a gain. The whole command is run on simulated devices, with lost and
late requests, kills and a second engineer, and on a rig of 41 devices and 33,000 sends, which loads
in about a second plus its fades, or two with a trade of 30 dB.
- A safe show passes the checks and gets loaded, unless a trade has no room to dip above -60 dB, or
  its gain steps are too coarse. A path that it doesn't change is never muted.
- However often a show is stopped and run again, the music keeps to the first run's range, within
  the limit above. The check before each round only goes by the total that its own run found.
- A trade finishes in one run, and adds at most two fades. If it's stopped, a second run finishes
  it, though gain steps of over 1 dB may prevent that (see Limits). A show that trades nothing has
  no steps.
- With one short playing path, gain steps of up to 1 dB don't stop a trade that's well above -60 dB,
  and coarser ones only do if no order of single steps keeps the rules. With several paths, a trade
  may be refused though some order would do, and where many cross, even on steps of 1 dB.
- A rounded show that's loaded again changes nothing.
- A show may name just the sends from absent devices that are described above.
- After any number of refusals the old setup really comes back, and only where it has to. A change
  only stays muted if a faulty device, or a trade that one has held up, is heard in the same place,
  or the load is stopped.
- An output is only `unconfirmed` if a channel that feeds it is really in doubt, or has an
  unfinished change or trade while no path to the output is known to be muted.
- An output isn't `still muted` on the strength of a mute that wasn't confirmed, or if it's known to
  have its old setup with nothing muted, or if it plays all that it did and has nothing waiting to
  be faded up.
- A device that takes part of a write breaks no rule. Nor does one that rounds a gain, unless that's
  on a playing path (see Limits).
- A saved show is a setup that the rig really had, even while it's being changed by hand, and
  loading it changes nothing. It's written whole or not at all, and never over the rig file or its
  way back.
- `--back` restores the setup from before an unfinished load, after kills, power cuts, disk faults
  and overlapping runs, with any dead cables that the load dropped. But it may be refused if a trade
  stopped halfway on steps of over 1 dB (see Limits).
- The files are read, each round is split among the devices, their answers are gathered, and the
  plan, the list, its remarks, the warnings and the exit code are given, correctly.
