// Serves the built site, and opens it in a Chromium whose printer saves a PDF without asking.
import { spawn } from "node:child_process"
import fs from "node:fs"
import http from "node:http"
import os from "node:os"
import path from "node:path"
import { setTimeout as sleep } from "node:timers/promises"

const types = { ".js": "text/javascript", ".css": "text/css", ".svg": "image/svg+xml" }

function serve(site) {
  const server = http.createServer((request, response) => {
    let file = path.join(site, new URL(request.url, "http://site").pathname)
    if (!fs.statSync(file, { throwIfNoEntry: false })?.isFile()) file = path.join(site, "index.html")
    response.setHeader("content-type", types[path.extname(file)] ?? "text/html")
    response.end(fs.readFileSync(file))
  })
  return new Promise(done => server.listen(0, "127.0.0.1", () => done(server)))
}

function start(folder) {
  const printer = {
    version: 2,
    recentDestinations: [{ id: "Save as PDF", origin: "local", account: "" }],
    selectedDestinationId: "Save as PDF",
    isHeaderFooterEnabled: false,
  }
  fs.mkdirSync(`${folder}/profile/Default`, { recursive: true })
  fs.writeFileSync(`${folder}/profile/Default/Preferences`, JSON.stringify({
    printing: { print_preview_sticky_settings: { appState: JSON.stringify(printer) } },
    savefile: { default_directory: folder },
  }))

  // With --headless, the page's own call to print would reach no printer.
  return spawn(process.env.CHROME_PATH ?? process.env.CHROME ?? "chromium", [
    "--ozone-platform=headless", "--kiosk-printing", "--window-size=1280,900", "--lang=en-US",
    "--no-sandbox", "--no-first-run", "--disable-gpu", "--disable-background-networking",
    "--password-store=basic", "--remote-debugging-pipe", `--user-data-dir=${folder}/profile`,
    "about:blank",
  ], { stdio: ["ignore", "ignore", "ignore", "pipe", "pipe"] })
}

// Gives a function that sends one DevTools command, and waits for its result.
function connect(chromium) {
  const waiting = []
  let unread = ""
  chromium.stdio[4].setEncoding("utf8").on("data", text => {
    const messages = (unread + text).split("\0")
    unread = messages.pop()
    for (const message of messages.map(it => JSON.parse(it))) waiting[message.id]?.(message)
  })
  return (method, params = {}, sessionId) => new Promise((done, fail) => {
    const id = waiting.push(({ result, error }) => error ? fail(Error(error.message)) : done(result)) - 1
    chromium.stdio[3].write(JSON.stringify({ id, method, params, sessionId }) + "\0")
  })
}

async function until(what, look) {
  for (let tries = 0; tries < 1200; tries++) {
    const found = await look()
    if (found) return found
    await sleep(50)
  }
  throw Error(`gave up waiting for ${what}`)
}

export async function withTab(site, use) {
  const folder = fs.mkdtempSync(path.join(os.tmpdir(), "printing-"))
  const server = await serve(site)
  const chromium = start(folder)
  const ended = new Promise(done => chromium.on("close", done))
  const watchdog = setTimeout(() => chromium.kill(), 300_000)
  const send = connect(chromium)
  try {
    const { targetId } = await send("Target.createTarget", { url: "about:blank" })
    const { sessionId } = await send("Target.attachToTarget", { targetId, flatten: true })
    await send("Page.enable", {}, sessionId)
    const run = async expression =>
      (await send("Runtime.evaluate", { expression, returnByValue: true }, sessionId)).result.value
    const button = label =>
      `[...document.querySelectorAll("button, a")].find(it => it.innerText.trim() == "${label}")`
    const waitFor = label => until(label, () => run(`!!${button(label)}`))

    await use({
      run,
      waitFor,
      runOnEveryLoad: source => send("Page.addScriptToEvaluateOnNewDocument", { source }, sessionId),
      async visit(address) {
        await run("document.body.replaceChildren()")
        await send("Page.navigate", { url: `http://127.0.0.1:${server.address().port}${address}` }, sessionId)
        await until(address, () => run(`!!document.querySelector("h1")`))
      },
      async click(label) {
        await waitFor(label)
        await run(`${button(label)}.click()`)
      },
      chooseFile: text => run(`{
        const chosen = new DataTransfer(), field = document.querySelector("input[type=file]")
        chosen.items.add(new File([${JSON.stringify(text)}], "backup.json"))
        field.files = chosen.files
        field.dispatchEvent(new Event("change", { bubbles: true }))
      }`),
      nextPrintout() {
        return until("a PDF", () => {
          const name = fs.readdirSync(folder).find(it => it.endsWith(".pdf"))
          const pdf = name && fs.readFileSync(`${folder}/${name}`)
          if (!pdf?.includes("%%EOF")) return null
          fs.rmSync(`${folder}/${name}`)
          return pdf
        })
      },
      // This is what Ctrl+P would print.
      async printFromOutside() {
        return Buffer.from((await send("Page.printToPDF", {}, sessionId)).data, "base64")
      },
    })
  } finally {
    send("Browser.close").catch(() => {})
    await ended
    clearTimeout(watchdog)
    server.close()
    fs.rmSync(folder, { recursive: true, force: true, maxRetries: 5 })
  }
}
