// The gains that devices can take.
import ./setup { Decibels }

pub type GainStep = Decibels where 0.01 <= it <= 10

// By device. Its channels' gains, and those of the sends into them, are multiples of its step.
pub type GainSteps = Map<Text, GainStep>
