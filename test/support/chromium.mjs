// Opens the built site in Chromium, for what a page test can't do: to see where each thing on the
// canvas is painted, and to set the browser's font size.
import { spawn } from "node:child_process"
import { mkdtempSync, readFileSync, rmSync } from "node:fs"
import { createServer } from "node:http"
import { tmpdir } from "node:os"
import { extname, join } from "node:path"
import { after } from "node:test"

const types = { ".html": "text/html", ".js": "text/javascript", ".svg": "image/svg+xml" }

function serve(request, response) {
  const file = join(process.env.SITE, request.url === "/" ? "index.html" : request.url)
  try {
    const body = readFileSync(file)
    response.writeHead(200, { "content-type": types[extname(file)] ?? "text/plain" }).end(body)
  } catch {
    response.writeHead(404).end()
  }
}

// Starts the browser, which is closed after the script's last test. Gives a function that opens a tab.
export async function startChromium() {
  const server = createServer(serve)
  await new Promise(listening => server.listen(0, "127.0.0.1", listening))
  const profile = mkdtempSync(join(tmpdir(), "flock-"))
  const flags = ["--headless", "--remote-debugging-pipe", `--user-data-dir=${profile}`]

  // Chromium won't start its sandbox as root.
  if (process.getuid() === 0) flags.push("--no-sandbox")
  const browser = spawn(process.env.CHROME_PATH ?? "chromium", flags, {
    stdio: ["ignore", "ignore", "ignore", "pipe", "pipe"],
  })
  const closed = new Promise(done => browser.on("close", done))
  const send = connect(browser.stdio[3], browser.stdio[4])
  after(async () => {
    browser.kill()
    await closed
    server.close()
    rmSync(profile, { recursive: true, force: true, maxRetries: 5 })
  })

  return (device = {}) => openTab(send, `http://127.0.0.1:${server.address().port}/`, device)
}

// Gives a function that sends a command of the DevTools protocol, and waits for its answer.
function connect(commands, answers) {
  const waiting = new Map()
  let lastId = 0, unread = ""
  answers.setEncoding("utf8").on("data", chunk => {
    const messages = (unread + chunk).split("\0")
    unread = messages.pop()
    for (const { id, result, error } of messages.map(message => JSON.parse(message))) {
      if (error) waiting.get(id).reject(new Error(error.message))
      else waiting.get(id)?.resolve(result)
    }
  })

  return (method, params, sessionId) => new Promise((resolve, reject) => {
    waiting.set(++lastId, { resolve, reject })
    setTimeout(() => reject(new Error(`Chromium didn't answer ${method}`)), 120_000).unref()
    commands.write(JSON.stringify({ id: lastId, method, params, sessionId }) + "\0")
  })
}

// This runs in the page, which then has a frame only when the test calls `frame`.
function takeOverFrames() {
  let now = 0, callbacks = []
  window.requestAnimationFrame = callback => callbacks.push(callback)
  window.frame = async milliseconds => {
    now += milliseconds
    for (const callback of callbacks.splice(0)) callback(now)
    await scheduler.yield()
  }
}

async function openTab(sendToBrowser, url, { fontSize = 16, hasTouch = false, records = {} }) {
  const { browserContextId } = await sendToBrowser("Target.createBrowserContext")
  const { targetId } = await sendToBrowser("Target.createTarget", { url: "about:blank", browserContextId })
  const { sessionId } = await sendToBrowser("Target.attachToTarget", { targetId, flatten: true })
  const send = (method, params) => sendToBrowser(method, params, sessionId)
  const source = (fn, args) => `(${fn})(...${JSON.stringify(args)})`
  const tab = {
    // Runs a function in the page.
    async run(fn, ...args) {
      const { result, exceptionDetails } = await send("Runtime.evaluate", {
        expression: source(fn, args),
        awaitPromise: true,
        returnByValue: true,
      })
      if (exceptionDetails) throw new Error(exceptionDetails.exception.description)
      return result.value
    },

    resize: (width, height) =>
      send("Emulation.setDeviceMetricsOverride", { width, height, deviceScaleFactor: 1, mobile: hasTouch }),

    // The game takes at most 100 milliseconds from each frame.
    wait: milliseconds => tab.run(async left => {
      for (; left > 0; left -= 100) await frame(Math.min(left, 100))
    }, milliseconds),

    click: label => tab.run(label => {
      const buttons = [...document.querySelectorAll("button")]
      buttons.findLast(button => (button.ariaLabel ?? button.textContent).startsWith(label)).click()
    }, label),

    key: (type, key) => tab.run((type, key) => {
      document.querySelector("main").dispatchEvent(new KeyboardEvent(type, { key }))
    }, type, key),

    texts: selector =>
      tab.run(selector => [...document.querySelectorAll(selector)].map(it => it.textContent), selector),

    close: () => sendToBrowser("Target.disposeBrowserContext", { browserContextId }),
  }

  await send("Page.enable")
  await send("Page.setFontSizes", { fontSizes: { standard: fontSize } })
  await send("Emulation.setTouchEmulationEnabled", { enabled: hasTouch })
  await send("Emulation.setFocusEmulationEnabled", { enabled: true })
  for (const script of [
    source(takeOverFrames, []),
    source(saved => localStorage.setItem("records", saved), [JSON.stringify({ kilometers: records })]),
  ]) {
    await send("Page.addScriptToEvaluateOnNewDocument", { source: script })
  }

  await tab.resize(568, 320)
  await send("Page.navigate", { url })
  await tab.run(async () => {
    while (!document.querySelector(".menu")) await new Promise(later => setTimeout(later, 10))
  })
  await tab.wait(200)
  return tab
}

const ticksASecond = { "Dawn Mere": 90, "Little Tarn": 100, "Gale Loch": 130, "Misty Fen": 100, "Northern Light": 120 }

// Starts a lake from the menu, and plays it up to a tick. Each run is the tick that it starts at,
// and how many it lasts.
export async function play(tab, lake, runs, lastTick) {
  await tab.click(lake)
  await tab.click(`Play ${lake}`)

  // Half a tick more keeps rounding from mattering.
  let now = -0.5
  const waitFor = async tick => {
    await tab.wait((tick - now) * 1000 / ticksASecond[lake])
    now = tick
  }

  for (const [start, held] of runs) {
    await waitFor(start)
    await tab.key("keydown", " ")
    await waitFor(start + held)
    await tab.key("keyup", " ")
  }

  await waitFor(lastTick)
}
