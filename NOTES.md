# Notes

## Rules that must always hold
1. The rig never has an unmuted loop, in whatever order the devices obey.
2. No unmuted path ever has more gain than the limit.
3. A path that's marked as playing is never interrupted. Its total gain is never more than 3 dB
   below the lower of its totals before the run and in the show, and never above the higher. The one
   exception is a device that takes other settings than it was sent. Running a stopped show again
   never takes it lower than the first run was allowed to, within the limit that README.md gives.
4. Nothing comes up at an output, not even a stage of a trade, until every device that feeds it has
   confirmed its settings.
5. A path that the show doesn't change is never muted.
6. When a device refuses, the outputs that depend on the refused change get the old setup back.
7. The list of outputs tells the truth. It never blames a mute on a show that didn't ask for it.
8. With a way back, however a load is stopped or killed, and whatever runs follow or overlap it
   before one finishes, the old settings of every channel that it may have left changed are kept.
9. A saved show is a setup that the rig really had.
10. `--back` and `--except` keep every rule of a load.
11. A device in `gain_steps` is never sent a gain between its steps, even during a trade, unless
    that gain came from the device itself.
12. Loading a show that has just been saved or loaded changes nothing, even if it was rounded.

## Other rules

### Paths and gains
- A path is any chain of unmuted channels and sends, and its gain is the sum of theirs. So a cut
  before or after a boost doesn't excuse it. A loop counts however low its gain is.
- A playing path counts as interrupted if its total, or any level on it, is -60 dB or less.
- A gain whose nearest step is beyond 1000 dB either way is rounded to the last step within that.
- A show is judged by its rounded gains, so rounding can take it over the limit, or its music down
  to -60 dB. The warning comes before such a refusal too.

### Refusing a command
- A refusal names any file or path at fault, and changes no setting or file.
- A SHOW that's a folder, or the rig file itself, is refused before the rig file is read.
- A load doesn't begin unless every device can be read, even one that `--except` names, and every
  path that's marked as playing plays.
- A load doesn't begin if the show sets, or the outputs list, a channel that no device has, even one
  on an unplugged device. Nor does it if a device has an unmuted send from an unknown one that isn't
  unplugged, even for a show that would mute it.
- A name for `--except` has to match a channel or a device. It may be the source of a send, or its
  device, even if no device has it.

### Levels on playing paths
- A level on a playing path glides and is never muted, so it's the one kind of setting that's heard
  before it's read back. Unless it's traded in stages, it goes down with the mutes, or up with the
  fade. If the fade is held back, the path plays on at its lower levels.
- The plan and a refusal say `turn down`, and not `mute`, of a channel whose playing levels go down
  with the mutes, unless it or a send into it is muted too.
- A trade only goes in stages if making it at once would dip by more than 3 dB, or to -60 dB, or
  from within 3 dB of the show's total to more than 3 dB below it. Trades that are heard in the same
  place move together, and stop together. Each level only moves toward its goal.
- A run can't tell whether the music is in an earlier run's dip. So any trade that finds it below
  the show's total may begin by turning up, even in a first run.
- A stage dips by at most half of the way to -60 dB, so that a second run has room too. Unless
  `gain_steps` is in its way, a trade is only refused if that, or 3 dB, is no more than 0.01 dB for
  each level that changes on the path.
- On gain steps, or where a trade begins by turning up, a path that isn't playing may have more gain
  during the trade than before or after it, though never more than the limit.
- A trade stops where it is if one of its devices is unconfirmed, or its next stage would come up
  where such a device is heard. Changes stay muted if they'd be heard with its unfinished levels. A
  level that a device took higher than it was sent is still turned down.

### When a load goes wrong
- A channel that reads back other settings than it was sent has refused them, even if it only took a
  part of them or rounded a gain. That restores every change that's heard in the same place, on any
  device, so that no output is left with half of each setup.
- The old setup is whatever a run finds, and not what the way back holds. So a refusal in a second
  run restores the first run's mutes.
- A device that stops answering, or refuses the old setup too, is unconfirmed. Changes stay muted if
  they could be heard on it or on anything that it feeds, even where they also feed other outputs. A
  device that stops answering doesn't cause a restore.
- If a device is left with a loop or too much gain that can't be muted, or a playing path that's too
  quiet, the load stops before any round that could make things worse.
- If someone else changes a device, by hand or with another run, the load stops where it is, even if
  that channel has nothing to do with the show. The changes stay muted until it's run again.
- Ctrl-C, SIGTERM or a closed terminal stops the load after the round that's under way, and restores
  nothing. A second Ctrl-C stops it at once, with no list.

### The list of outputs
- An output that plays all that it did, and has nothing waiting to be faded up, is never
  `still muted`. A change behind a mute that stays isn't waiting to be heard at a live output.
- An output is `unconfirmed` if a device that stopped answering leaves its sound in doubt, or if its
  trade has stopped halfway with nothing muted, even though every device answers.
- If a playing level's fade is held back, its output is `still muted` or `unconfirmed`, or
  `unchanged` if nothing that feeds it was muted or turned down.
- If a device that the show doesn't need stops answering, its outputs are `unchanged`, and the exit
  code can be 0.
- Names in an `except` remark, as in a saved show, are in the order of their bytes.

### Saving
- Each of a save's three tries reads every device twice. Any change between the two spoils the try,
  even one that's undone again, or is on a channel that's left out.
- A save never takes the way back's name, even if that file doesn't exist or `way_back` is off.
- A save warns of a way back that's unfinished, damaged or can't be read, and goes ahead.
- If a part of a playing path is left out of a save, the saved channels only break it by its total
  if that's -60 dB or less with the omitted levels at 0 dB, or as they are if higher.

### The way back
- With `way_back` off, a `.back` file is ignored, so there's nothing to go back to.
- A dry run is refused if the way back is damaged, and gives a load's warning of kept channels. It
  finishes no load.
- A load with nothing to change only needs to write the way back if there's a load to finish.
- A load is refused if another begins between its reading the way back and writing it, since the
  settings that it would keep may be out of date. So is `--back`, if a channel that it's to change
  is forgotten in that time.
- A load that ends with 0 doesn't finish another that began while it was ending. The way back stays
  unfinished until a load ends after that one.
- A channel counts as confirmed to be as a load found it if it was last read so and has no write in
  flight, even if its device then stopped answering.
- If the way back can't be written as a load ends, it stays as it is, and the list is printed with a
  warning. That only changes the exit code if it would have been 0.
