// Plays the page with a real pointer and keys, and records what would reach the loudspeakers.

// This runs in the page. The nodes are all Chromium's own, but the audio clock moves only when the
// test says, so a recording is the same on a slow machine.
function installRecorder() {
  window.AudioContext = class extends OfflineAudioContext {
    #state = window.holdsSoundBack ? "suspended" : "running"
    #rendering

    constructor() {
      super({ numberOfChannels: 2, length: window.tapeSeconds * 48000, sampleRate: 48000 })
      window.recorder = this
    }

    get state() { return this.#state }

    async resume() {
      if (!window.holdsSoundBack) this.#state = "running"
    }

    #roll() {
      if (this.#state !== "running") throw new Error("The page left its sound suspended.")
      if (this.#rendering) super.resume()
      else this.#rendering = this.startRendering()
    }

    async advance(seconds) {
      const start = this.currentTime
      const paused = this.suspend(start + seconds)
      this.#roll()
      await paused
      return [start, this.currentTime].map(time => Math.round(time * this.sampleRate))
    }

    async finish(spans) {
      this.#roll()
      const tape = await this.#rendering
      const side = (channel, span) => Array.from(tape.getChannelData(channel).subarray(...span))
      return spans.map(span => ({ left: side(0, span), right: side(1, span), rate: tape.sampleRate }))
    }
  }
}

// Returns a clip for each call that `play` makes of `harp.listen`.
export async function record(browser, play, tapeSeconds = 8) {
  const tab = await browser.openTab(installRecorder)
  const spans = []

  // The page takes a sweep's speed from its events' times, so the test sets those too.
  let timestamp = Date.now() / 1000

  async function pointer(type, string, { shift = false, seconds = 0.02 } = {}) {
    // Every string passes this height in the picture.
    const [x, y] = await tab.run(string => {
      const toScreen = document.querySelectorAll(".string")[string].getScreenCTM()
      const point = new DOMPoint(2, 250).matrixTransform(toScreen)
      return [point.x, point.y]
    }, string)
    timestamp += seconds
    await tab.send("Input.dispatchMouseEvent", {
      type, x, y, timestamp, button: "left", clickCount: 1, modifiers: shift ? 8 : 0,
    })
  }

  const harp = {
    async sweep(from, to, manner) {
      await pointer("mousePressed", from, manner)
      if (to !== from) await pointer("mouseMoved", to, manner)
      await pointer("mouseReleased", to, manner)
    },
    pluck: string => harp.sweep(string, string),
    palm: string => harp.sweep(string, string, { shift: true }),
    async press(...keys) {
      for (const key of keys) {
        await tab.send("Input.dispatchKeyEvent", { type: "keyDown", key })
        await tab.send("Input.dispatchKeyEvent", { type: "keyUp", key })
      }
    },
    holdSoundBack: isHeld => tab.run(isHeld => { window.holdsSoundBack = isHeld }, isHeld),
    wait: seconds => tab.run(seconds => recorder.advance(seconds), seconds),
    async listen(seconds) { spans.push(await harp.wait(seconds)) },
    waitToSee: tab.waitToSee,
  }

  try {
    await tab.run(seconds => { window.tapeSeconds = seconds }, tapeSeconds)
    await play(harp)
    return await tab.run(spans => recorder.finish(spans), spans)
  } finally {
    await tab.close()
  }
}
