// Why a changeover can't begin or go on, and how each reason is worded.
import ./playing
import ./range
import ./safety
import ./setup { SignalPath }

// A rule that a setup, or a round of writes, would break.
pub type Danger = hazard(safety.Hazard) | interruption(playing.Interruption) | stray(range.Stray)

pub Danger is Shown {
  fn text(self) -> Text {
    match self {
      :hazard(:feedback(path)) => "has a feedback loop: {path.join(" > ")}"
      :hazard(:too_loud(path, gain)) =>
        "has {gain} dB of gain, which is over the limit: {path.join(" > ")}"
      :interruption(:broken(channel)) => "breaks a path that's marked as playing, at {channel}"
      :interruption(:too_quiet(path, gain)) =>
        "takes a path that's marked as playing down to {gain} dB: {path.join(" > ")}"
      :stray(stray) => "takes a path that's marked as playing out of its range, to {stray.total} dB: {stray.path.join(" > ")}"
    }
  }
}

// Why a changeover can't begin.
pub type Objection =
  | unknown_channel(Text)
  | unknown_source(listener: Text, source: Text)
  | in_present(Danger)
  | in_show(Danger)
  | no_room_to_trade(SignalPath)
  | too_coarse_to_trade(SignalPath)

pub Objection is Shown {
  fn text(self) -> Text {
    match self {
      :unknown_channel(name) => "the show names {name}, which no device has"
      :unknown_source(listener, source) => "{listener} hears {source}, which no device has: list its device in the rig file, under devices or unplugged"
      :in_present(danger) => "the present setup {danger}"
      :in_show(danger) => "the show {danger}"
      :no_room_to_trade(path) =>
        "the change would dip a path that's marked as playing to -60 dB: {path.join(" > ")}"
      :too_coarse_to_trade(path) => "gain_steps are too coarse to trade gain on a path that's marked as playing: {path.join(" > ")}"
    }
  }
}
