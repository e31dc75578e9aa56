// Runs in the built page, for ../sound.mjs. It plays the preview into a recording, on a clock of its
// own, and sends back the tones that are in the samples.
const rate = 44100
const seconds = 8
const recorder = new OfflineAudioContext(1, seconds * rate, rate)
let now = 0
let waiting = []

Object.defineProperty(recorder, "currentTime", { get: () => now })
window.AudioContext = function () { return recorder }
window.requestAnimationFrame = callback => waiting.push(callback)

const settle = () => new Promise(done => setTimeout(done))

async function until(is_ready) {
  while (!is_ready()) await settle()
}

async function open(song) {
  await until(() => document.querySelector("input[type=file]"))
  const field = document.querySelector("input[type=file]")
  const chosen = new DataTransfer()
  chosen.items.add(new File([JSON.stringify(song)], "song.json"))
  field.files = chosen.files
  field.dispatchEvent(new Event("change", { bubbles: true }))
  await until(() => document.querySelector("textarea").value == song.verses[0].text)
}

function set_tempo(tempo) {
  const slider = document.querySelector("input[type=range]")
  slider.value = tempo
  slider.dispatchEvent(new Event("input", { bubbles: true }))
}

// Each stretch of the samples that's at over half the full volume, in windows of 10 ms.
function tones_in(samples) {
  const size = rate / 100
  const tones = []
  for (let at = 0; at < samples.length; at += size) {
    if (Math.max(...samples.subarray(at, at + size)) < 0.125) continue
    if (tones.at(-1)?.to == at) tones.at(-1).to += size
    else tones.push({ from: at, to: at + size })
  }

  return tones.map(({ from, to }) => {
    const rises = []
    for (let at = from + 2 * size; at < to; at++) {
      if (samples[at - 1] < 0 && samples[at] >= 0) rises.push(at)
    }

    const hertz = (rate * (rises.length - 1)) / (rises.at(-1) - rises[0])
    return { hertz, from: from / rate, to: to / rate }
  })
}

async function record() {
  const { song, tempo_after_1s } = await (await fetch("/case")).json()
  await open(song)
  document.querySelector(".transport button").click()
  for (let frame = 0; frame < 50 * seconds; frame++) {
    await settle()
    now = frame / 50
    if (frame == 50 && tempo_after_1s) set_tempo(tempo_after_1s)
    for (const callback of waiting.splice(0)) callback(1000 * now)
  }

  return tones_in((await recorder.startRendering()).getChannelData(0))
}

record()
  .catch(error => `${error}`)
  .then(heard => fetch("/heard", { method: "POST", body: JSON.stringify(heard) }))
