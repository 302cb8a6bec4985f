// This runs before the page does. It puts one clap in place of the choir, and records what the rest
// of the page's sound makes of it, which tells how strongly any held note would come through.
window.clap = { sampleRate: undefined, isConnected: false };

window.AudioContext = class extends OfflineAudioContext {
  constructor() {
    super(2, 4 * clap.sampleRate, clap.sampleRate);

    // It's too soft for the limiter to touch, and comes once that has settled.
    const buffer = this.createBuffer(1, 1, this.sampleRate);
    buffer.getChannelData(0)[0] = 0.1;
    clap.source = new AudioBufferSourceNode(this, { buffer });
    clap.source.start(1);
  }

  async resume() {}

  get destination() {
    clap.isConnected = true;
    return super.destination;
  }
};

AudioWorkletNode.prototype.connect = target => clap.source.connect(target);

// How strong each note from 0 to 1200 cents is, on the left, on the right and in mono. With no
// echo, they would all be 1.
clap.measure = async () => {
  const recording = await clap.source.context.startRendering();
  const [left, right] = [0, 1].map(channel => recording.getChannelData(channel));
  const mono = left.map((sample, i) => (sample + right[i]) / 2);
  return [left, right, mono].map(samples => {
    const direct = samples.reduce((a, b) => Math.max(a, b));
    return Array.from({ length: 1201 }, (_, cents) => strength(samples, cents) / direct);
  });
};

// Goertzel's way to find one frequency in a recording.
function strength(samples, cents) {
  const twiceCosine = 2 * Math.cos((2 * Math.PI * 264 * 2 ** (cents / 1200)) / clap.sampleRate);
  let last = 0;
  let older = 0;
  for (let i = 0; i < samples.length; i++) {
    const next = samples[i] + twiceCosine * last - older;
    older = last;
    last = next;
  }

  return Math.sqrt(last * last + older * older - twiceCosine * last * older);
}
