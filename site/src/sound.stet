// A few notes for each thing that happens.
import browser
import storage
import ./events { Event }

live muted = storage.slot("muted", false)
pub live is_muted = @muted.value

var audio: AudioContext? = none

pub fn toggle() {
  @muted.set(not @is_muted)
  wake()
}

// A browser allows sound only from a click or a key press, so their handlers call this.
pub fn wake() {
  if @audio is none and not @is_muted and window.supports("AudioContext") {
    @audio = AudioContext()
  }
}

// These are frequencies in hertz, which are played one after another.
table tune(event: Event) -> List<F64> {
  :picked_up(_) => [1319.0]
  :asked(_, _)  => [392.0, 554.0]
  :served(_, _) => [784.0, 988.0, 1568.0]
  :withdrew(_)  => [247.0, 208.0, 165.0]
  :reassured(_) => [659.0, 523.0]
  :declined(_)  => [330.0, 294.0]
  :took_bite    => [196.0, 262.0, 330.0]
  :lost_bite    => [147.0]
}

pub fn announce(event: Event) { play(tune(event)) }

pub fn ring_closing_bell() { play([523.0, 659.0, 784.0, 1047.0]) }

fn play(notes: [F64]) {
  if @is_muted { return }
  context = @audio else return
  for i, frequency in notes {
    start = context.current_time + 0.08 * F64(i)
    tone = OscillatorNode(context, frequency: frequency, type: :triangle)
    volume = GainNode(context)
    volume.gain.set_value_at_time(0.1, start)
    volume.gain.exponential_ramp_to_value_at_time(0.001, start + 0.3)
    tone.connect(volume)
    volume.connect(context.destination)
    tone.start(start)
    tone.stop(start + 0.3)
  }
}
