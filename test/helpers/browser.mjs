// Opens the built page in Chromium, with settings that Stet's own test tabs don't have.
import { spawn } from "node:child_process"
import { once } from "node:events"
import { mkdtempSync, readFileSync, rmSync } from "node:fs"
import { createServer } from "node:http"
import { tmpdir } from "node:os"
import { extname, join } from "node:path"

const types = { ".html": "text/html", ".js": "text/javascript", ".svg": "image/svg+xml" }

function serve(request, response) {
  const file = request.url == "/" ? "index.html" : request.url
  try {
    const body = readFileSync(join(process.env.SITE, file))
    response.writeHead(200, { "content-type": types[extname(file)] }).end(body)
  } catch {
    response.writeHead(404).end()
  }
}

// The page only gets the frames that a test gives it, each a tenth of a second after the last.
function takeOverFrames() {
  let waiting = [], now = 0
  window.requestAnimationFrame = callback => waiting.push(callback)
  window.nextFrame = async () => {
    now += 100
    for (const callback of waiting.splice(0)) callback(now)
    await scheduler.yield()
  }
}

// Calls `test` with a page that has nothing saved. `flags` are for Chromium.
export async function withPage(flags, test) {
  const server = createServer(serve).listen(0, "127.0.0.1")
  await once(server, "listening")
  const profile = mkdtempSync(join(tmpdir(), "mattress-"))
  const chromium = spawn("chromium", [
    "--headless", "--remote-debugging-pipe", "--mute-audio", `--user-data-dir=${profile}`, ...flags,
    ...(process.env.STET_NO_BROWSER_SANDBOX ? ["--no-sandbox"] : []),
  ], { stdio: ["ignore", "ignore", "ignore", "pipe", "pipe"] })
  const closed = once(chromium, "close")

  const replies = new Map()
  let unread = "", lastId = 0, sessionId
  chromium.stdio[4].setEncoding("utf8").on("data", text => {
    const messages = (unread + text).split("\0")
    unread = messages.pop()
    for (const message of messages.map(it => JSON.parse(it))) replies.get(message.id)?.(message)
  })

  async function send(method, params) {
    chromium.stdio[3].write(JSON.stringify({ id: ++lastId, sessionId, method, params }) + "\0")
    const { error, result } = await new Promise(resolve => replies.set(lastId, resolve))
    if (error) throw new Error(`${method}: ${error.message}`)
    return result
  }

  // Runs a function in the page.
  async function run(code, ...values) {
    const expression = `(${code})(...${JSON.stringify(values)})`
    const reply = await send("Runtime.evaluate", { expression, awaitPromise: true, returnByValue: true })
    if (reply.exceptionDetails) throw new Error(reply.exceptionDetails.exception.description)
    return reply.result.value
  }

  const draw = () => run(async () => {
    await nextFrame()
    for (const animation of document.getAnimations()) animation.finish()
  })

  const space = type => send("Input.dispatchKeyEvent", { type, key: " ", code: "Space" })

  const page = {
    send,
    run,
    draw,
    async load() {
      await send("Page.navigate", { url: `http://127.0.0.1:${server.address().port}/` })
      await run(async () => {
        while (!document.querySelector("canvas")) await new Promise(done => setTimeout(done, 20))
      })
      await draw()
    },
    async resize(width, height) {
      await send("Emulation.setDeviceMetricsOverride", { width, height, deviceScaleFactor: 1, mobile: false })
    },
    async click(label) {
      await run(label => {
        const buttons = [...document.querySelectorAll("button")]
        buttons.find(it => (it.ariaLabel ?? it.textContent) == label).click()
      }, label)
      await draw()
    },
    async goTo(moment) {
      await run(moment => {
        const slider = document.querySelector(".track input")
        slider.value = moment
        slider.dispatchEvent(new Event("input", { bubbles: true }))
      }, moment)
      await draw()
    },
    // Holds Space until the page shows some words.
    async holdUntil(words) {
      await space("keyDown")
      await run(async words => {
        for (let frames = 0; !document.body.textContent.includes(words); frames++) {
          if (frames == 1000) throw new Error(`the page never said "${words}"`)
          await nextFrame()
        }
      }, words)
      await space("keyUp")
      await draw()
    },
  }

  try {
    const { targetId } = await send("Target.createTarget", { url: "about:blank" })
    ;({ sessionId } = await send("Target.attachToTarget", { targetId, flatten: true }))
    await send("Page.enable")
    await send("Page.addScriptToEvaluateOnNewDocument", { source: `(${takeOverFrames})()` })
    await page.resize(1280, 800)
    await page.load()
    await test(page)
  } finally {
    sessionId = undefined
    send("Browser.close")
    await closed
    server.close()
    rmSync(profile, { recursive: true, force: true, maxRetries: 5 })
  }
}
