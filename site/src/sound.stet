// The game's sounds, which are all made on the spot.
import browser
import storage
import ./draw/scene { noise }
import ./game
import ./rules/round { Event }
import ./rules/swan { run_after, stride }

// Each swan that joins rings the next note of a pentatonic scale. These are in hertz.
const scale = [392.0, 440.0, 523.25, 587.33, 659.25, 783.99, 880.0, 1046.5]

// Every splash is cut from one second of noise, which has this many samples.
const hiss_rate = 22_050

live saved_mute = storage.slot("muted", false)
pub live is_muted = @saved_mute.value

// A browser allows sound only after a click or a key press, so this is made for the first round.
var audio: AudioContext? = none
var hiss: AudioBuffer? = none

pub fn toggle_mute() { @saved_mute.set(not @is_muted) }

pub fn wake() {
  if @audio is not none or not window.supports("AudioContext") { return }
  context = AudioContext()
  buffer = AudioBuffer(length: hiss_rate, sample_rate: hiss_rate)
  buffer.copy_to_channel(List.filled_by(hiss_rate, i => F32(2.0 * noise(i) - 1.0)), 0)
  @audio = context
  @hiss = buffer
}

pub fn play(event: Event) {
  match event {
    :started | :splashed_down => rush(900.0, 0.3, 0.4)
    :lifted_off => rush(450.0, 0.4, 0.9)
    :let_go_too_soon | :ran_out_of_lake => rush(700.0, 0.4, 0.7)
    :found_no_place(_) => {
      honk(330.0, 0.0)
      honk(262.0, 0.22)
    }
    :joined(_, _) => {
      note = scale[game.round.formation.members.size - 2]
      chime(note, 0.2, 1.4)
      chime(note * 1.5, 0.12, 1.4, delay: 0.12)
      honk(note, 0.3)
    }
  }
}

live steps_taken = if game.round.attempt is :running(ticks) { run_after(ticks) / stride } else { 0 }

task patter {
  restart on @steps_taken

  if @steps_taken > 0 { rush(1300.0 + 700.0 * noise(@steps_taken), 0.22, 0.09) }
}

live has_gap_in_reach = game.round.attempt is :running(_) and game.round.destination() is not none

task ping_for_gap {
  run while @has_gap_in_reach

  chime(1318.5, 0.07, 0.18)
}

live landmarks_passed = game.lake.stars_for(game.flight?.whole_kilometers_flown() else 0)

task ring_for_landmark {
  restart on @landmarks_passed

  if @landmarks_passed > 0 { chime(scale[1 + 2 * @landmarks_passed], 0.2, 2.0) }
}

fn chime(frequency: F64, volume: F64, seconds: F64, delay: F64 = 0.0) {
  context = @audio else return
  tone = OscillatorNode(context, frequency: frequency, type: :triangle)
  sound_out(context, tone, frequency, volume, seconds, delay)
}

fn honk(frequency: F64, delay: F64) {
  context = @audio else return
  tone = OscillatorNode(context, frequency: frequency, type: :sawtooth)
  tone.frequency.set_value_at_time(frequency * 0.85, context.current_time + delay)
  tone.frequency.linear_ramp_to_value_at_time(frequency, context.current_time + delay + 0.05)
  sound_out(context, tone, 1000.0, 0.16, 0.35, delay)
}

// A burst of noise, for water and for wings.
fn rush(pitch: F64, volume: F64, seconds: F64) {
  context = @audio else return
  sound_out(context, AudioBufferSourceNode(context, buffer: @hiss), pitch, volume, seconds, 0.0)
}

// Plays what's near `pitch` in a source, with a quick rise and a slow fall.
fn sound_out(
  context: AudioContext,
  source: AudioScheduledSourceNode,
  pitch: F64,
  volume: F64,
  seconds: F64,
  delay: F64,
) {
  if @is_muted { return }
  start = context.current_time + delay
  filter = BiquadFilterNode(context, frequency: pitch, type: :bandpass)
  level = GainNode(context)
  level.gain.set_value_at_time(0.0, start)
  level.gain.linear_ramp_to_value_at_time(volume, start + 0.015)
  level.gain.exponential_ramp_to_value_at_time(0.001, start + seconds)
  source.connect(filter)
  filter.connect(level)
  level.connect(context.destination)
  source.start(start)
  source.stop(start + seconds)
}
