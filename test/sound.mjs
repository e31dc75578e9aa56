#!/usr/bin/env node
// Records the built page in Chromium, and measures its tones. site/src/listening.tests stops at the
// Synthesizer port, so this is what covers the Web Audio behind it.
import { spawn } from "node:child_process"
import { once } from "node:events"
import { existsSync, mkdtempSync, readFileSync, rmSync } from "node:fs"
import { createServer } from "node:http"
import { tmpdir } from "node:os"
import { join } from "node:path"
import { json } from "node:stream/consumers"

const notes = [
  { pitch: 69, length: "quarter", may_divide: false },
  { pitch: 69, length: "quarter", stretch: "required" },
  { pitch: 72, length: "half" },
]
const song = text => ({ tune: { notes, tempo: 60 }, verses: [{ id: 1, text }] })

// A tone is its hertz, its start, its end, and the length of its last note.
const cases = [
  { song: song("one two"), tones: [[440, 0, 2, 1], [523.25, 2, 4, 2]] },
  { song: song("one two three"), tones: [[440, 0, 2, 1], [523.25, 2, 3, 1], [523.25, 3, 4, 1]] },
  { song: song("one two"), tempo_after_1s: 30, tones: [[440, 0, 3, 2], [523.25, 3, 7, 4]] },
]

async function listen(example) {
  const server = createServer(async (request, response) => {
    const send = (type, body) => response.setHeader("content-type", type).end(body)
    const file = join(process.env.SITE, request.url)
    if (request.url == "/") {
      const page = readFileSync(join(file, "index.html"), "utf8")
      send("text/html", page.replace("<title>", '<script src="/in_page.js"></script><title>'))
    } else if (request.url == "/in_page.js") {
      send("text/javascript", readFileSync("test/sound/in_page.js"))
    } else if (request.url == "/case") {
      send("application/json", JSON.stringify(example))
    } else if (request.url == "/heard") {
      server.emit("heard", await json(request))
    } else if (file.endsWith(".js") && existsSync(file)) {
      send("text/javascript", readFileSync(file))
    } else {
      response.writeHead(404).end()
    }
  })
  await once(server.listen(0, "127.0.0.1"), "listening")

  // Chromium won't start its sandbox as root, and only opens this project's own page.
  const profile = mkdtempSync(join(tmpdir(), "sound-"))
  const browser = spawn(
    process.env.CHROME_PATH ?? process.env.CHROME ?? "chromium",
    ["--headless", "--no-sandbox", `--user-data-dir=${profile}`, `http://127.0.0.1:${server.address().port}/`],
    { stdio: ["ignore", "ignore", "pipe"] },
  )

  // Its helpers outlive it, and write to the profile. The pipe closes once they've gone too.
  browser.stderr.resume()
  const closed = once(browser, "close")
  try {
    return (await once(server, "heard", { signal: AbortSignal.timeout(120_000) }))[0]
  } finally {
    browser.kill()
    await closed
    server.close().closeAllConnections()
    rmSync(profile, { recursive: true })
  }
}

function is_right(heard, [hertz, start, end, last_note]) {
  return Math.abs(heard.hertz - hertz) < 0.1
    && Math.abs(heard.from - start) < 0.05
    && end - last_note / 5 < heard.to
    && heard.to < end + 0.05
}

for (const example of cases) {
  const heard = await listen(example)
  if (heard.length != example.tones.length || !example.tones.every((it, at) => is_right(heard[at], it))) {
    console.error("Expected", example.tones, "but heard", heard)
    process.exitCode = 1
  }
}
