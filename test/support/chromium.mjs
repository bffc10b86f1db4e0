// Serves the built site, and opens it in a Chromium that's driven by the DevTools protocol.
import { spawn } from "node:child_process"
import { once } from "node:events"
import { mkdtempSync, readFileSync, rmSync } from "node:fs"
import { createServer } from "node:http"
import { tmpdir } from "node:os"
import { extname, join } from "node:path"

const types = { ".html": "text/html", ".js": "text/javascript", ".css": "text/css" }

function serve(request, response) {
  const path = request.url === "/" ? "/index.html" : request.url
  try {
    const body = readFileSync(join(process.env.SITE, path))
    response.writeHead(200, { "content-type": types[extname(path)] ?? "text/plain" }).end(body)
  } catch {
    response.writeHead(404).end()
  }
}

// Returns a function that sends Chromium a command, and waits for its result.
function connect(chromium) {
  const waiting = new Map()
  let unread = ""
  chromium.stdio[4].setEncoding("utf8").on("data", text => {
    const messages = (unread + text).split("\0")
    unread = messages.pop()
    for (const reply of messages.map(message => JSON.parse(message))) waiting.get(reply.id)?.(reply)
  })

  return async (method, params = {}, sessionId) => {
    const id = waiting.size + 1
    chromium.stdio[3].write(JSON.stringify({ id, method, params, sessionId }) + "\0")
    const reply = await new Promise(resolve => waiting.set(id, resolve))
    if (reply.error) throw new Error(`${method}: ${reply.error.message}`)
    return reply.result
  }
}

export async function withTab(flags, play) {
  const server = createServer(serve).listen(0, "127.0.0.1")
  await once(server, "listening")
  const profile = mkdtempSync(join(tmpdir(), "mudballs-"))

  // Root can't have Chromium's sandbox, and this one is only shown the game.
  const chromium = spawn(
    process.env.CHROME_PATH ?? "chromium",
    ["--headless", "--no-sandbox", "--remote-debugging-pipe", `--user-data-dir=${profile}`, ...flags],
    { stdio: ["ignore", "ignore", "ignore", "pipe", "pipe"] },
  )

  const sendToBrowser = connect(chromium)
  const closed = once(chromium, "close")
  try {
    const { targetId } = await sendToBrowser("Target.createTarget", { url: "about:blank" })
    const { sessionId } = await sendToBrowser("Target.attachToTarget", { targetId, flatten: true })
    const send = (method, params) => sendToBrowser(method, params, sessionId)

    // Calls a function in the page.
    async function run(code, ...args) {
      const expression = `(${code})(...${JSON.stringify(args)})`
      const reply = await send("Runtime.evaluate", { expression, awaitPromise: true, returnByValue: true })
      if (reply.exceptionDetails) throw new Error(reply.result.description)
      return reply.result.value
    }

    await play({ send, run, sendToBrowser, address: `http://127.0.0.1:${server.address().port}/` })
  } finally {
    sendToBrowser("Browser.close")
    await closed
    server.close()
    rmSync(profile, { recursive: true, force: true, maxRetries: 10 })
  }
}
