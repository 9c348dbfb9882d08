// The way out to the browser's audio. It's a port so that a test can listen.
import browser
import ./synth { Note, render, sample_rate }

pub port Loudspeaker {
  wake()
  play(notes: [Note])
  hush()
}

// A browser allows sound only after a click or a key press, so this is made when one comes.
var audio: AudioContext? = none

// All that's sounding goes through this, and is silenced by unplugging it.
var bus: GainNode? = none

pub data WebAudio {}

pub WebAudio is Loudspeaker {
  fn wake(self) { open_audio() }
  fn play(self, notes: [Note]) { start(render(notes)) }
  fn hush(self) { unplug() }
}

action open_audio() {
  overlap if running

  if @audio is none and window.supports("AudioContext") { @audio = AudioContext() }
  context = @audio else return

  // If the browser refuses, the play goes on in silence, and the next click asks again.
  if context.state != :running {
    await context.resume() catch _ {}
  }
}

fn start(samples: [F32]) {
  if samples.is_empty() { return }
  context = @audio else return

  // A context that isn't running saves up its sounds, and would play them all at once. The latest
  // is kept, since the context may just be starting.
  if context.state != :running { unplug() }
  buffer = context.create_buffer(1, samples.size, sample_rate)
  buffer.copy_to_channel(samples, 0)
  source = AudioBufferSourceNode(context, buffer: buffer)
  source.connect(plugged_bus(context))
  source.start()
}

fn plugged_bus(context: AudioContext) -> GainNode {
  if @bus is some(existing) { return existing }
  fresh = GainNode(context, gain: 0.7)
  fresh.connect(context.destination)
  @bus = fresh
  fresh
}

fn unplug() {
  if @bus.take() is some(old_bus) { old_bus.disconnect() }
}
