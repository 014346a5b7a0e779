// Sends the marimba's sounds to the browser. It's a port so that a test can listen in its place.
import browser
import ./rules/marimba
import ./rules/music { Sound }

pub const longest_delay = 0.03

// This is in seconds. A sound can't be called back once it's been sent, so none is sent far ahead.
pub type Delay = F64 where 0.0 <= it <= longest_delay

pub port Speaker {
  // `volume` is from 0 to 1, and `pan` is from -1 (left) to 1 (right).
  play(sound: Sound, delay: Delay, volume: F64, pan: F64)

  // This reaches the notes that are already ringing, and their echo.
  set_muted(is_muted: Bool)
}

data Output { context: AudioContext, mixer: GainNode, fader: GainNode }

// A browser allows sound only after a click or a key press, so this is made for the first note.
var output: Output? = none
var buffers = Map<Sound, AudioBuffer>()

pub data BrowserSpeaker {}

pub BrowserSpeaker is Speaker {
  fn play(self, sound: Sound, delay: Delay, volume: F64, pan: F64) {
    start(sound, delay, volume, pan)
  }

  fn set_muted(self, is_muted: Bool) {
    fade_to(if is_muted { 0.0 } else { 1.0 })
  }
}

// This takes a few hundredths of a second, since a sudden change would click.
fn fade_to(level: F64) {
  Output { context, fader, .. } = @output else return
  fader.gain.set_target_at_time(level, context.current_time, 0.008)
}

fn start(sound: Sound, delay: Delay, volume: F64, pan: F64) {
  if @output is none and window.supports("AudioContext") { @output = open_output() }
  Output { context, mixer, .. } = @output else return
  if not @buffers.has(sound) {
    @buffers[sound] = buffer_of([marimba.samples_of(sound, context.sample_rate)], context)
  }

  source = AudioBufferSourceNode(context, buffer: @buffers.get(sound))
  gain = GainNode(context, gain: volume)
  panner = StereoPannerNode(context, pan: pan)
  source.connect(gain)
  gain.connect(panner)
  panner.connect(mixer)
  source.start(context.current_time + delay)
  if context.state != :running { resume(context) }
}

// A phone suspends the sound for a call, or when it's locked.
action resume(context: AudioContext) {
  overlap if running

  await context.resume() catch _ { Log.line("The browser wouldn't resume the sound.") }
}

// The mixer feeds the speakers both directly and through the forest's echo. A limiter comes next,
// since many notes may be ringing at once, and then the mute button's fader.
fn open_output() -> Output {
  context = AudioContext()
  mixer = GainNode(context, gain: 0.8)
  limiter = DynamicsCompressorNode(context, threshold: -8, knee: 6, ratio: 12, attack: 0.002)
  ears = [1, 2].map(seed => marimba.echo(seed, context.sample_rate))
  echo = ConvolverNode(context, buffer: buffer_of(ears, context))
  echo_level = GainNode(context, gain: 0.3)
  fader = GainNode(context)
  mixer.connect(limiter)
  mixer.connect(echo)
  echo.connect(echo_level)
  echo_level.connect(limiter)
  limiter.connect(fader)
  fader.connect(context.destination)
  Output { context, mixer, fader }
}

fn buffer_of(channels: [List<F32>], context: AudioContext) -> AudioBuffer {
  buffer = context.create_buffer(channels.size, channels[0].size, context.sample_rate)
  for channel, samples in channels { buffer.copy_to_channel(samples[..], channel) }
  buffer
}
