// Short ways to write setups in tests.
import ./setup { Channel, Decibels, Gain, Send, Setup }

// Reads a line for each channel, such as "desk/main:-3 < stage/vocal:6 !stage/bass".
// A gain follows a colon, and "!" marks a muted channel or send.
pub fn sketch(text: Str) -> Setup {
  var channels = Map<Text, Channel>()
  for line in text.lines() {
    (head, sources) = line.cut('<')
    (name, level) = parse_word(head.trim())
    from = Map.of((sources else "").words().list(), word => parse_word(word))
    channels[name] = Channel { gain: level.gain, muted: level.muted, from }
  }

  channels
}

fn parse_word(word: Str) -> (Text, Send) {
  (name, number) = word.trim_prefix("!").cut(':')
  decibels = Decibels.read(number else "0") else panic("not a number")
  gain = Gain.of(decibels) else panic("not a gain")
  (name, Send { gain, muted: word.starts_with("!") })
}
