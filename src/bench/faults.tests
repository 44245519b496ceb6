// What goes wrong during a run on the bench.
import ../model

pub type Device = stage | desk | amp
pub type RoundNumber = Int where 0 <= it <= 7

// From that round on, the device doesn't answer. It may still obey that round's writes.
pub data Silence { device: Device, round: RoundNumber, obeys: Bool }
pub type Silences = List<Silence> where it.size <= 2

// The channel refuses its writes in that round, and with `for_good` in all the later ones too.
pub data Refusal { spot: model.Spot, round: RoundNumber, for_good: Bool }
pub type Refusals = List<Refusal> where it.size <= 2

// The load's write with that number, counting each channel of each round, isn't taken as it's sent.
pub data Mishap { write: WriteNumber, slip: model.Slip }
type WriteNumber = Int where 0 <= it <= 11
pub type Mishaps = List<Mishap> where it.size <= 4

// Rounds and writes are counted from the end of the bench's head start.
pub data Faults {
  silences: Silences = [],
  refusals: Refusals = [],
  mishaps: Mishaps = [],
  stop: RoundNumber? = none,  // Ctrl-C comes before this round.
}

// Why a channel's device doesn't answer in that round, if it doesn't.
pub fn Faults.silence_of(self, name: Text, round: Int) -> Silence? {
  @silences
    .filter(silence => name.starts_with(silence.device.name) and silence.round <= round)
    .min_by(silence => silence.round)
}

pub fn Faults.refuses(self, name: Text, round: Int) -> Bool {
  @refusals.any(refusal => {
    refusal.spot.name_in_rig == name
      and (round == refusal.round or (refusal.for_good and round > refusal.round))
  })
}

pub fn Faults.slip_of(self, write: Int) -> model.Slip? {
  @mishaps.first_where(mishap => mishap.write == write)?.slip
}
