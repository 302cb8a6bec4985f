// This runs before the page does. It stands just in front of the speaker, so it hears only what the
// page really connects to its destination.
window.microphone = { sampleRate: undefined, context: null, record: () => null };

const speakerOf = Object.getOwnPropertyDescriptor(BaseAudioContext.prototype, "destination").get;

window.AudioContext = class extends AudioContext {
  #inlet = new GainNode(this, { channelCount: 2, channelCountMode: "explicit" });

  constructor(options) {
    super({ sampleRate: microphone.sampleRate, ...options });
    const splitter = new ChannelSplitterNode(this, { numberOfOutputs: 2 });
    this.#inlet.connect(speakerOf.call(this));
    this.#inlet.connect(splitter);
    const [left, right] = [0, 1].map(
      channel => splitter.connect(new AnalyserNode(this, { fftSize: 32768 }), channel),
    );

    microphone.context = this;
    microphone.record = () => ({ rate: this.sampleRate, left: latest(left), right: latest(right) });
  }

  get destination() {
    return this.#inlet;
  }
};

// About the last 0.7 seconds of one channel.
function latest(analyser) {
  const samples = new Float32Array(analyser.fftSize);
  analyser.getFloatTimeDomainData(samples);
  return Array.from(samples);
}
