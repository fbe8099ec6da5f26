// Serves the built site on the loopback address, and drives Chromium by its DevTools protocol.
import { spawn } from "node:child_process"
import { once } from "node:events"
import { existsSync } from "node:fs"
import { mkdtemp, readFile, rm } from "node:fs/promises"
import { createServer } from "node:http"
import { tmpdir } from "node:os"
import { delimiter, join } from "node:path"
import { setTimeout as sleep } from "node:timers/promises"

function findChromium() {
  const names = ["chrome-headless-shell", "chromium", "chromium-browser", "google-chrome"]
  const folders = process.env.PATH.split(delimiter)
  const found = process.env.CHROME_PATH
    ?? names.flatMap(name => folders.map(folder => join(folder, name))).find(existsSync)
  if (!found) throw new Error("Chromium isn't on PATH, and CHROME_PATH isn't set.")
  return found
}

async function serve(site) {
  const server = createServer(async (request, response) => {
    const path = new URL(request.url, "http://127.0.0.1").pathname
    const body = await readFile(join(site, path === "/" ? "index.html" : path)).catch(() => null)
    const type = path.endsWith(".js") ? "text/javascript" : "text/html"
    response.writeHead(body ? 200 : 404, { "content-type": type }).end(body)
  })

  await once(server.listen(0, "127.0.0.1"), "listening")
  return server
}

// Each message on the pipe is JSON, and ends with a zero byte.
function connect(chromium) {
  const waiting = new Map()
  let lastId = 0, unread = ""
  chromium.stdio[4].setEncoding("utf8").on("data", text => {
    const messages = (unread + text).split("\0")
    unread = messages.pop()
    for (const reply of messages.map(message => JSON.parse(message))) waiting.get(reply.id)?.(reply)
  })

  return (method, params = {}, sessionId) => new Promise((resolve, reject) => {
    const id = ++lastId
    waiting.set(id, ({ result, error }) => error ? reject(new Error(error.message)) : resolve(result))
    chromium.stdio[3].write(JSON.stringify({ id, method, params, sessionId }) + "\0")
  })
}

function launch(program, profile) {
  const flags = ["--headless", "--remote-debugging-pipe", "--disable-background-networking"]

  // This is the same switch that Stet's own page tests go by.
  if (process.env.STET_NO_BROWSER_SANDBOX === "1") flags.push("--no-sandbox")
  const chromium = spawn(program, [...flags, `--user-data-dir=${profile}`], {
    stdio: ["ignore", "ignore", "ignore", "pipe", "pipe"],
  })
  const call = connect(chromium)
  const complain = () => { throw new Error("Chromium ended before the tests did.") }
  chromium.on("exit", complain)

  function endBy(ending) {
    chromium.off("exit", complain)
    return Promise.all([once(chromium, "exit"), ending()])
  }

  return {
    call,
    close: () => endBy(() => call("Browser.close")),
    kill: () => endBy(() => chromium.kill("SIGKILL")),
  }
}

export async function startBrowser(site) {
  const program = findChromium()
  const server = await serve(site)
  const profile = await mkdtemp(join(tmpdir(), "harp-"))
  let chromium = launch(program, profile)

  return {
    // `prepare` runs in the tab before the page's own script does.
    async openTab(prepare = () => {}) {
      const { call } = chromium
      const { targetId } = await call("Target.createTarget", { url: "about:blank" })
      const { sessionId } = await call("Target.attachToTarget", { targetId, flatten: true })
      const send = (method, params) => call(method, params, sessionId)
      await send("Page.enable")
      await send("Emulation.setDeviceMetricsOverride", {
        width: 1280, height: 800, deviceScaleFactor: 1, mobile: false,
      })
      await send("Page.addScriptToEvaluateOnNewDocument", { source: `(${prepare})()` })
      await send("Page.navigate", { url: `http://127.0.0.1:${server.address().port}/` })

      async function run(code, ...values) {
        const { result, exceptionDetails } = await send("Runtime.evaluate", {
          expression: `(${code})(...${JSON.stringify(values)})`,
          awaitPromise: true,
          returnByValue: true,
        })
        if (exceptionDetails) throw new Error(result.description)
        return result.value
      }

      async function waitUntil(code, ...values) {
        const deadline = Date.now() + 60_000
        while (!await run(code, ...values)) {
          if (Date.now() > deadline) throw new Error(`This never came true: ${code} ${values}`)
          await sleep(50)
        }
      }

      const waitToSee = words => waitUntil(words => document.body?.innerText.includes(words), words)
      await waitToSee("Seven Pedal Harp")
      return { send, run, waitUntil, waitToSee, close: () => call("Target.closeTarget", { targetId }) }
    },

    async crashAndRestart() {
      await chromium.kill()
      chromium = launch(program, profile)
    },

    async stop() {
      await chromium.close()
      server.close()
      await rm(profile, { recursive: true, force: true, maxRetries: 10 })
    },
  }
}
