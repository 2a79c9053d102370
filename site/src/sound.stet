// The sounds of a morning, all made from filtered noise. They're off until someone asks for them.
import browser
import ./game
import ./paint/frame { jitter }

data Speaker { context: AudioContext, noise: AudioBuffer }

// A browser allows sound only after a click or a key press, so this is made when it's turned on.
var speaker: Speaker? = none

pub live is_on = @speaker is not none

pub fn toggle() {
  if @speaker is some(playing) {
    silence(playing.context)
    @speaker = none
  } else if window.supports("AudioContext") {
    context = AudioContext()
    @speaker = Speaker { context, noise: white_noise(context) }
  }
}

action silence(context: AudioContext) {
  overlap if running

  await context.close()
}

fn white_noise(context: AudioContext) -> AudioBuffer {
  buffer = context.create_buffer(1, 48_000, 48_000)
  buffer.copy_to_channel(Float32Array(List.filled_by(48_000, i => F32(jitter(i, 0)))), 0)
  buffer
}

// Noise around `pitch` hertz, which swells for `rise` seconds and then dies away for `fall`.
pub data Burst { pitch: F64, sharpness: F64, volume: F64, rise: F64, fall: F64 }

const crack = Burst { pitch: 2600.0, sharpness: 3.0, volume: 0.7, rise: 0.003, fall: 0.35 }
const crunch = Burst { pitch: 170.0, sharpness: 1.2, volume: 0.9, rise: 0.02, fall: 0.6 }

fn gust(force: F64) -> Burst {
  Burst {
    pitch: 260.0 + 60.0 * force,
    sharpness: 1.6,
    volume: 0.06 + 0.03 * force,
    rise: 0.9,
    fall: 2.6,
  }
}

// This is a port so that tests can listen.
pub port Loudspeaker {
  play(burst: Burst)
}

pub data WebAudio {}

pub WebAudio is Loudspeaker {
  fn play(self, burst: Burst) { make_noise(burst) }
}

fn make_noise(burst: Burst) {
  Speaker { context, noise } = @speaker else return
  source = AudioBufferSourceNode(context, buffer: noise, loop_value: true)
  filter = BiquadFilterNode(context, type: :bandpass, frequency: burst.pitch, q: burst.sharpness)
  volume = GainNode(context)
  now = context.current_time
  volume.gain.set_value_at_time(0, now)
  volume.gain.linear_ramp_to_value_at_time(burst.volume, now + burst.rise)
  volume.gain.exponential_ramp_to_value_at_time(0.001, now + burst.rise + burst.fall)
  source.connect(filter)
  filter.connect(volume)
  volume.connect(context.destination)
  source.start(now)
  source.stop(now + burst.rise + burst.fall)
}

live split_count = game.playback?.morning.splits.size else 0
live grounding_count = game.playback?.morning.groundings.size else 0

task blow {
  run while game.phase == :watching

  loop {
    // A hidden tab gets no frames, so its morning waits, and the wind has to wait with it.
    _ = await Window.next_frame()
    Loudspeaker.play(gust(F64(game.wind.force)))
    await sleep(1.1s)
  }
}

task crack_at_each_split {
  restart on @split_count

  if @split_count > 0 { Loudspeaker.play(crack) }
}

task crunch_at_each_grounding {
  restart on @grounding_count

  if @grounding_count > 0 { Loudspeaker.play(crunch) }
}
