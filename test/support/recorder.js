// Runs before the page does, and keeps every sample that the page sends to the left speaker.
window.recording = { samples: [], rate: 0, contexts: 0 };

window.AudioContext = class extends AudioContext {
  constructor(...options) {
    super(...options);
    recording.contexts += 1;
    recording.rate = this.sampleRate;

    // The page is given this in place of the speakers.
    const speakers = new GainNode(this);
    speakers.connect(this.destination);
    Object.defineProperty(this, "destination", { value: speakers });

    this.audioWorklet.addModule("/worklet.js").then(() => {
      const recorder = new AudioWorkletNode(this, "recorder", { numberOfOutputs: 0 });
      recorder.port.onmessage = ({ data }) => recording.samples.push(...data);
      speakers.connect(recorder);
    });
  }
};
