# Reviews

Since these were written, both bugs of the first review have been fixed. So have the second's gaps
1 to 3, apart from the Ctrl-C in a last fade. Its bug stands, and README.md now allows for it.

## 2027-01-09, of 150d897

### What was tried
All of it ran the built program against pretend devices on HTTP.
- About 14,000 random rigs with gain steps, each loaded with a refusal, a dead device, a change by
  hand, Ctrl-C, a kill or no fault. Then came `--back`, half of the time after a second run. None
  had a loop, too much gain, music out of range, a gain between steps, a wrong `ready` or
  `unchanged`, or a panic.
- About 44,000 dry runs of trades across 2 to 16 zones. None took over 2 s, and none with steps of
  up to 1 dB was refused.
- Odd steps, broken JSON, odd channel names, links, pipes, a full disk for the list, a way back
  that's cut short, two loads at once, and a save during a load.
- One device with 120,000 sends, which was saved, loaded and put back in under 2 s each.

### Bugs, worst first

**1. `--back` is refused if the load dropped a send from a device that's unplugged.**

The rig has `"way_back": true` and `"unplugged": ["spare"]`. desk/main has sends from stage/vocal,
desk/music and spare/out, all at 0 dB, and feeds amp/house. Load this show, and then run `--back`:

    {"desk/main": {"from": {"stage/vocal": {"gain": -5}, "desk/music": {}}}}

- Right: the settings from before the load come back, at least all that can be heard. README.md
  says that `--back` loads them, and rule 8 that they're never lost. The file is the program's own.
- Seen: the load exits with 0 and no warning. `--back` exits with 2, and says
  `"rig.json.back": the show names spare/out, which no device has`. So do `--back --except spare`
  and `--back --except spare/out`.
- If the load is killed after its change round, `--back` is refused too, and the vocal's send stays
  muted. `--back --except desk/main` runs, but leaves that whole channel as it is.
- It also happens if the source was a working device, which died during the load and was then moved
  to `unplugged`, as README.md advises.

**2. The list says `muted, as the show says` of an output that the show doesn't mute.**

amp/wedge is an output, is fed by stage/vocal at 20 dB, and is muted. Load this show with
`--except amp/wedge`:

    {"stage/vocal": {"gain": 22}, "amp/wedge": {"muted": false, "from": {"stage/vocal": {}}}}

- Right: the line doesn't put the mute down to the show, which says the opposite (rule 7).
- Seen: `amp/wedge  ready  muted, as the show says; except amp/wedge`, with exit code 0.
- Or begin with amp/wedge unmuted, kill a load of a new gain for it after the mutes, and load
  `{"stage/vocal": {"gain": 22}}`. That prints `amp/wedge  ready  muted, as the show says`, with exit
  code 0. No show asked for that mute, and the engineer is told that the dead wedge is meant.

### For the owner to decide
Each of these was seen. They follow from the rules as written, but could hurt.

1. **Coarse steps can refuse `--back` as well as a second run, and sometimes both.** NOTES.md only
   names the second run. desk/music > amp/house is playing, with both at 0 dB. The show takes them to
   -12 and 8 dB, and changes stage/vocal, which also feeds amp/house. With steps of 3 dB on the desk
   and 4 on the amp, kill the load at -6 and 4 dB. The show and `--back` are then both refused as too
   coarse, and the vocal stays muted. With steps of 2 and 3 dB and a show of -8 and 9 dB, a kill at
   -6 and 6 dB refuses just `--back`. Should such a trade begin?
2. **The search gives up on a rig of 12 channels.** desk/music > desk/main > dsp/N > amp/N is playing
   in each zone N, all at 0 dB, with `"gain_steps": {"desk": 2, "amp": 3}`. The show sets desk/main to
   8 dB, each dsp/N to -2 and each amp/N to -6. Four zones load. Five are refused as too coarse,
   though the zones are alike and the same order would do. The message doesn't say that it gave up.
3. **A rig file that's reached by a link has a second way back.** With today.json a link to rig.json,
   load a vocal of 25 dB over 20 by rig.json, and then one of 30 dB by today.json. `rig.json --back`
   gives 20 dB and not 25, with no warning.
4. **A load that changes nothing can end the way back's protection.** Kill a load with stage/vocal
   muted, and load `{}`, which warns once and finishes it. The next load replaces what was kept, so
   `--back` leaves the vocal muted, and says `ready`.
5. **Without a way back, a killed load's mutes go unremarked.** A show that doesn't name the muted
   vocal prints `amp/house  ready`, and a save stores the mute with no warning.
6. **A whole-decibel device that isn't in `gain_steps` can undo a show of whole decibels.** A trade
   of 7 dB sent such an amplifier 12.33 dB, which it rounded, so the old setup came back.

## 2027-01-09, a second review, of 4795896

The code hasn't changed since the review above, so its bugs and questions stand.

### What was tried
All of it ran the built program against pretend devices on HTTP.
- About 14,000 random loads with up to three kinds of fault at once: refusals, partial writes, lost
  replies, dead or restarted devices, SIGTERM, and channels or sends added or removed by hand. None
  broke a rule or panicked. The check covered `still muted` and the `except` remark, and, unless the
  rig was changed by hand or a device got a mute wrong, the dry run's plan, a second run and `--back`.
- About 5,000 of those, with no `gain_steps`, were repeated with df96698, from before that field.
  The lists, exit codes and writes were the same (rule 13).
- About 220,000 dry runs of trades on steps of 1 dB, half of them in layered rigs whose playing paths
  can cross. 57 of that half were refused (the bug below). None took over 5 s.
- Chunked and close-delimited answers, shuffled and extra fields, odd addresses and file names, nulls
  in a show, options in any order, a fade of 70 s, nohup, a suspended run, and closed outputs.
- 300 devices, a trade across 1,024 zones, and 131,000 sends into 256 outputs, which took 6 s to load.

### Bug

**Steps of 1 dB can refuse a trade, depending on the order of `playing` in the rig file.**

It's rare, and changes nothing on the devices. One device has channels desk/a to desk/l, with
`"gain_steps": {"desk": 1}` and a `max_gain` of 50. It has the sends below, with every gain at 0 dB
and nothing muted. The show gives them these gains:

| Channel | Gain | Sends from | Channel | Gain | Sends from |
|-|-|-|-|-|-|
| a | 6 | | g | 2 | d -1, e 0 |
| b | -1 | | h | -4 | c 5, e 10 |
| c | 0 | a 0 | i | 0 | d 6, f 7 |
| d | -1 | a -5 | j | -1 | e 0, f 2 |
| e | -7 | a -1, b 1 | k | 8 | g -3, h -3, j -1 |
| f | -6 | a -1 | l | -6 | g 5, i 0 |

The outputs are k and l. `playing` has these paths in this order, where `ach` stands for desk/a,
desk/c, desk/h: `adgk ach bejk afil egk adil afjk adgl egl aejk behk`.

- Right: the show loads. README.md says "Gain steps of up to 1 dB don't stop a trade that's well
  above -60 dB", and no total here is below -6 dB. Its warning about several paths, and NOTES.md's
  about giving up, read as being about coarser steps. With the same paths sorted or reversed, the
  program does load it.
- Seen: exit code 2, and `gain_steps are too coarse to trade gain on a path that's marked as playing:
  desk/a > desk/d > desk/g > desk/k`.

### For the owner to decide
Each of these was seen. They follow from the rules as written, but could hurt. They begin with
stage/vocal at 20 dB and desk/music at -30 dB, which is playing. Both feed desk/main, at 0 dB, which
feeds amp/house, at 10 dB. The rig has a way back, and `max_gain` is 50.

1. **After a load that was cleanly refused, `--back` can bring up a stale gain.** The stage box
   refuses a vocal of 39 dB, and the old setup comes back. The engineer turns the vocal down to 8 dB
   by hand, and later loads a show of 12 dB. `--back` gives 20 dB and not 8, and says `ready`, with no
   warning. Likewise, a Ctrl-C in the last fade lists `ready` but leaves the load unfinished, so after
   the next band's load, `--back` goes back two bands.
2. **A load that's cleanly refused still replaces the way back.** Load a vocal of 25 dB, and then one
   of 30 dB that the stage box refuses. `--back` says `unchanged`, and the 20 dB is lost.
3. **Each retry can take the music down another 3 dB.** A show trades 12 dB from desk/music to
   amp/house, and the amplifier hangs up on every write of settings. Four runs leave the music at
   -33, -36, -39 and -42 dB, with nothing turned up. Each says only to check amp/house.
4. **Too much gain can't be mended with the program.** With the vocal raised to 41 dB by hand, both
   `--back` and a show that mutes the vocal are refused.
5. **An amplifier that rounds, and isn't in `gain_steps`, can break the limit.** With the vocal at
   20.4 dB and `max_gain` at 32, a show of 11.6 dB for amp/house was heard at 12 dB until it was
   restored. The message says only that it read back other settings.
6. **A trade under very quiet music has no bound on its time.** With devices that take 20 ms to
   answer, a trade of 20 dB took 5 s where the music's total was -59 dB, 42 s at -59.9 dB, and 104 s
   at -59.96 dB.
7. **A rig with more devices than `ulimit -n` can begin a load that it can't finish.** With 300
   devices and a limit of 256, the load began, said that some had stopped answering, and exited with 1.
