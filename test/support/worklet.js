// Hands each block of the left channel to recorder.js.
registerProcessor("recorder", class extends AudioWorkletProcessor {
  process([[left = new Float32Array(128)]]) {
    this.port.postMessage(left);
    return true;
  }
});
