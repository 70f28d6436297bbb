// Serves the built site, and plays it in a Chromium whose CSS animations run. A page test skips to
// the end of each one, so it can't see what they do to the layout.
import { spawn } from "node:child_process"
import { once } from "node:events"
import { mkdtempSync, readFileSync, rmSync } from "node:fs"
import { createServer } from "node:http"
import { tmpdir } from "node:os"
import { extname, join } from "node:path"
import { setTimeout as sleep } from "node:timers/promises"

const types = { ".html": "text/html", ".js": "text/javascript", ".css": "text/css" }

const server = createServer((request, response) => {
  const path = new URL(request.url, "http://site").pathname.replace(/\/$/, "/index.html")
  try {
    const body = readFileSync(join(process.env.SITE, path))
    response.writeHead(200, { "content-type": types[extname(path)] ?? "image/svg+xml" }).end(body)
  } catch {
    response.writeHead(404).end()
  }
}).listen(0, "127.0.0.1")
await once(server, "listening")

// Chromium keeps its sandbox unless it can't start with one. That's so for root, and in some
// containers, where the page tests need this variable too.
const lacksSandbox = process.getuid?.() === 0 || process.env.STET_NO_BROWSER_SANDBOX === "1"

const profile = mkdtempSync(join(tmpdir(), "chromium-"))
const chromium = spawn(
  process.env.CHROME_PATH ?? process.env.CHROME ?? "chromium",
  ["--headless", "--mute-audio", "--remote-debugging-pipe", `--user-data-dir=${profile}`]
    .concat(lacksSandbox ? ["--no-sandbox"] : []),
  { stdio: ["ignore", "ignore", "ignore", "pipe", "pipe"] },
)
process.on("exit", () => chromium.kill())
setTimeout(() => { throw new Error("the script took over five minutes") }, 300_000).unref()

// The DevTools protocol is JSON, with a zero byte after each message.
const waiting = new Map()
let unread = ""
chromium.stdio[4].setEncoding("utf8").on("data", data => {
  const messages = (unread + data).split("\0")
  unread = messages.pop()
  for (const message of messages.map(text => JSON.parse(text))) waiting.get(message.id)?.(message)
})

async function send(method, params = {}, sessionId) {
  const id = waiting.size + 1
  chromium.stdio[3].write(JSON.stringify({ id, method, params, sessionId }) + "\0")
  const { result, error } = await new Promise(resolve => waiting.set(id, resolve))
  if (error) throw new Error(`${method}: ${error.message}`)
  return result
}

export async function close() {
  send("Browser.close")
  await once(chromium, "exit")
  server.close()
  rmSync(profile, { recursive: true, force: true, maxRetries: 10 })
}

// A phone with nothing saved, at Monday's memo.
export async function openPhone(width, height) {
  const { browserContextId } = await send("Target.createBrowserContext")
  const { targetId } = await send("Target.createTarget", { url: "about:blank", browserContextId })
  const { sessionId } = await send("Target.attachToTarget", { targetId, flatten: true })

  const phone = {
    send: (method, params) => send(method, params, sessionId),

    async run(code, ...values) {
      const expression = `(${code})(...${JSON.stringify(values)})`
      const answer = await phone.send("Runtime.evaluate", { expression, returnByValue: true })
      if (answer.exceptionDetails) throw new Error(answer.result.description)
      return answer.result.value
    },

    async waitFor(selector) {
      while (!(await phone.run(it => document.querySelector(it) !== null, selector))) await sleep(50)
    },

    // Presses a button, and waits for what that brings up.
    async press(selector, next) {
      await phone.waitFor(selector)
      await phone.run(it => document.querySelector(it).click(), selector)
      await phone.waitFor(next)
    },

    // The page takes the edited save for another tab's.
    async letAllFall() {
      await phone.run(() => {
        const week = JSON.parse(localStorage.week)
        const { shift } = week.today
        shift.places = shift.places.map(place => place === "belt" ? "floor" : place)
        shift.travel = 99_000
        localStorage.week = JSON.stringify(week)
        dispatchEvent(new StorageEvent("storage", { key: "week", storageArea: localStorage }))
      })
      await phone.waitFor(".closing")
    },

    // Goes from Monday's memo to the verdict. It stops at four screens of each day to call `visit`,
    // and lets whatever that leaves on the belt fall.
    async playWeek(visit = () => {}) {
      for (let day = 1; day <= 5; day++) {
        await visit("memo", day)
        await phone.press(".memo .brass", ".bench")
        await visit("bench", day)
        await phone.letAllFall()
        await visit("closing time", day)
        await phone.press(".closing .brass", ".newsletter")
        await visit("newsletter", day)
        await phone.press(".newsletter .brass", ".memo, .review")
      }
    },

    close: () => send("Target.disposeBrowserContext", { browserContextId }),
  }

  await phone.send("Emulation.setDeviceMetricsOverride", { width, height, deviceScaleFactor: 1, mobile: true })
  await phone.send("Emulation.setTouchEmulationEnabled", { enabled: true })
  await phone.send("Page.navigate", { url: `http://127.0.0.1:${server.address().port}/` })

  // The first screen comes as HTML, and the script then puts the week in the address.
  while (!(await phone.run(() => location.search))) await sleep(50)
  return phone
}
