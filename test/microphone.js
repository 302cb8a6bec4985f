// This runs before the page does. It stands just in front of the speaker, so it hears only what the
// page really connects to its destination.
window.microphone = { sampleRate: undefined, context: null, record: () => null };

const speakerOf = Object.getOwnPropertyDescriptor(BaseAudioContext.prototype, "destination").get;

window.AudioContext = class extends AudioContext {
  #inlet = new GainNode(this, { channelCount: 2, channelCountMode: "explicit" });

  constructor(options) {
    super({ sampleRate: microphone.sampleRate, ...options });
    const splitter = new ChannelSplitterNode(this, { numberOfOutputs: 2 });
    this.#inlet.connect(speakerOf.call(this));
    this.#inlet.connect(splitter);

    // These are left, right and mono. Two analysers may be read a block apart, which would spoil
    // their sum, so mono has one of its own, which averages the channels as they play.
    const analyser = () => new AnalyserNode(this, { fftSize: 32768 });
    const analysers = [
      splitter.connect(analyser(), 0),
      splitter.connect(analyser(), 1),
      this.#inlet.connect(analyser()),
    ];

    microphone.context = this;
    microphone.record = () => ({ rate: this.sampleRate, channels: analysers.map(latest) });
  }

  get destination() {
    return this.#inlet;
  }
};

// About the last 0.7 seconds of one channel.
function latest(analyser) {
  const samples = new Float32Array(analyser.fftSize);
  analyser.getFloatTimeDomainData(samples);
  return Array.from(samples);
}
