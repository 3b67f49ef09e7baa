// Opens the built site in Chromium, from a subfolder of a plain host. Page tests can't stand in for
// this: their server knows about languages, and their browser never makes a printout.
import { spawn } from "node:child_process"
import { once } from "node:events"
import fs from "node:fs"
import http from "node:http"
import os from "node:os"
import path from "node:path"
import { setTimeout as sleep } from "node:timers/promises"

const types = { ".html": "text/html", ".js": "text/javascript", ".svg": "image/svg+xml" }

// Tries until there's an answer. A page that's between two documents can't give one.
export async function until(what, attempt) {
  const deadline = Date.now() + 60_000
  let failure
  while (Date.now() < deadline) {
    const answer = await attempt().catch(error => { failure = error })
    if (answer) return answer
    await sleep(25)
  }
  throw new Error(`gave up waiting for ${what}`, { cause: failure })
}

// It sends files by their names, and ignores the query. Outside the site's folder is another site.
async function serve() {
  const server = http.createServer((request, response) => {
    const name = new URL(request.url, "http://host").pathname.replace(/\/$/, "/index.html")
    const file = path.join(process.env.SITE, name.slice("/training/".length))
    const is_ours = name.startsWith("/training/") && fs.existsSync(file)
    response.setHeader("content-type", is_ours ? types[path.extname(file)] : "text/html")
    response.end(is_ours ? fs.readFileSync(file) : "<h1>Elsewhere</h1>")
  })
  await once(server.listen(0, "127.0.0.1"), "listening")
  return server
}

// A profile whose printer is "Save as PDF".
function make_profile(folder, printouts) {
  const destination = { id: "Save as PDF", origin: "local", account: "" }
  const appState = JSON.stringify({
    version: 2,
    recentDestinations: [destination],
    selectedDestinationId: destination.id,
    isHeaderFooterEnabled: false,
  })
  fs.mkdirSync(printouts)
  fs.mkdirSync(path.join(folder, "Default"))
  fs.writeFileSync(path.join(folder, "Default", "Preferences"), JSON.stringify({
    printing: { print_preview_sticky_settings: { appState } },
    savefile: { default_directory: printouts },
  }))
}

// Returns a function that sends a command of the DevTools protocol, and gives its result.
function connect(child) {
  const waiting = new Map()
  let last_id = 0, unread = ""
  child.stdio[4].setEncoding("utf8").on("data", chunk => {
    const messages = (unread + chunk).split("\0")
    unread = messages.pop()
    for (const message of messages.map(it => JSON.parse(it))) waiting.get(message.id)?.(message)
  })
  return (method, params = {}, sessionId) => new Promise((resolve, reject) => {
    waiting.set(++last_id, ({ result, error }) => error ? reject(new Error(error.message)) : resolve(result))
    setTimeout(() => reject(new Error(`${method} got no answer`)), 120_000).unref()
    child.stdio[3].write(JSON.stringify({ id: last_id, method, params, sessionId }) + "\0")
  })
}

class Tab {
  constructor(send) { this.send = send }

  // Runs a function in the page.
  async run(code, ...values) {
    const expression = `(${code})(...${JSON.stringify(values)})`
    const { result, exceptionDetails } = await this.send("Runtime.evaluate", {
      expression, awaitPromise: true, returnByValue: true,
    })
    if (exceptionDetails) throw new Error(result.description)
    return result.value
  }

  texts(selector) {
    return this.run(it => [...document.querySelectorAll(it)].map(found => found.textContent), selector)
  }

  wait_for(selector) { return until(selector, async () => (await this.texts(selector)).length) }

  async visit(url) {
    await this.send("Page.navigate", { url })
    await this.wait_for("h1")
  }

  async click(selector) {
    await this.wait_for(selector)
    const point = await this.run(it => {
      const element = document.querySelector(it)
      element.scrollIntoView({ block: "center", behavior: "instant" })
      const box = element.getBoundingClientRect()
      return { x: box.x + box.width / 2, y: box.y + box.height / 2 }
    }, selector)
    for (const type of ["mousePressed", "mouseReleased"]) {
      await this.send("Input.dispatchMouseEvent", { type, ...point, button: "left", clickCount: 1 })
    }
  }

  async type(selector, text) {
    await this.wait_for(selector)
    await this.run(it => { const field = document.querySelector(it); field.focus(); field.select() }, selector)
    await this.send("Input.insertText", { text })
  }

  // Makes the learner secure, from the next page that's loaded.
  async become_secure() {
    const quire = { first_leaf: 1, sheets: ["intact", "intact", "intact", "intact"] }
    await this.run(drill => localStorage.setItem("drill", drill), JSON.stringify({
      regular: { joins: 3, facing: 3, gaps: 3 },
      right_count: 9,
      books_finished: 2,
      book: { work: "herbal", shelf_number: 204, quires: [quire] },
      questions: [{ form: "join", quire, direction: "right_to_left", page: { leaf: 3, side: "recto" }, seed: 0 }],
    }))
  }

  open_desk() { return this.click("[role=tab]:last-of-type") }

  async enter_book(quires, covers = 0) {
    for (const end of ["first", "last"]) await this.type(`fieldset label:${end}-of-type input`, `${covers}`)
    await this.type("textarea.notation", quires)
    await this.click("form .primary")
    await until(quires, async () => (await this.texts("#totals code"))[0] == quires)
  }
}

// Runs `steps` with a new browser, and leaves nothing behind. A headless Chromium doesn't print, so
// this one has windows, on no screen.
export async function with_browser(steps, flags = []) {
  const folder = fs.mkdtempSync(path.join(os.tmpdir(), "leaves-"))
  const printouts = path.join(folder, "printouts")
  make_profile(folder, printouts)
  const server = await serve()
  const child = spawn(process.env.CHROME_PATH || process.env.CHROME || "chromium", [
    "--ozone-platform=headless", "--kiosk-printing", "--remote-debugging-pipe", "--no-sandbox",
    "--no-first-run", "--disable-gpu", "--disable-background-networking", "--password-store=basic",
    `--user-data-dir=${folder}`, ...flags, "about:blank",
  ], { stdio: ["ignore", "ignore", "pipe", "pipe", "pipe"] })

  // Its other processes share this pipe, so "close" waits until they've all left the folder.
  child.stderr.resume()
  const [send, closed] = [connect(child), once(child, "close")]

  async function open_tab(url) {
    const { targetId } = await send("Target.createTarget", { url: "about:blank" })
    const { sessionId } = await send("Target.attachToTarget", { targetId, flatten: true })
    const tab = new Tab((method, params) => send(method, params, sessionId))
    await tab.send("Emulation.setDeviceMetricsOverride", { width: 1280, height: 800, deviceScaleFactor: 1, mobile: false })
    await tab.visit(url)
    return tab
  }

  // Takes the next printout from the printer, as a PDF.
  const take_printout = () => until("a printout", async () => {
    const file = path.join(printouts, fs.readdirSync(printouts)[0])
    const pdf = fs.readFileSync(file)
    if (!pdf.subarray(-10).includes("%%EOF")) return null
    fs.rmSync(file)
    return pdf
  })

  try {
    const host = `http://127.0.0.1:${server.address().port}`
    await steps({ site: `${host}/training/`, elsewhere: `${host}/`, open_tab, take_printout })
  } finally {
    child.kill()
    await closed
    server.close()
    fs.rmSync(folder, { recursive: true, force: true })
  }
}
