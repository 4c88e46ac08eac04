// Opens the built page in Chromium, prints it to PDF, and reads back each sheet of paper. A page test
// can turn on the print styles, but can't see where the pages break.
import { spawn } from "node:child_process"
import { mkdtempSync, readFileSync, rmSync } from "node:fs"
import { createServer } from "node:http"
import { tmpdir } from "node:os"
import { extname, join } from "node:path"
import { inflateSync } from "node:zlib"

// These are in inches.
export const papers = { Letter: [8.5, 11], A4: [8.27, 11.69] }

const types = { ".html": "text/html", ".js": "text/javascript", ".svg": "image/svg+xml" }

function serve(request, response) {
  const path = request.url === "/" ? "/index.html" : new URL(request.url, "http://site").pathname
  try {
    const body = readFileSync(join(process.env.SITE, path))
    response.writeHead(200, { "content-type": types[extname(path)] ?? "text/plain" }).end(body)
  } catch {
    response.writeHead(404).end()
  }
}

// Returns a function that sends a DevTools command, and waits for its result.
function connect(browser) {
  const waiting = new Map()
  let unread = "", count = 0
  browser.stdio[4].setEncoding("utf8").on("data", text => {
    const messages = (unread + text).split("\0")
    unread = messages.pop()
    for (const message of messages.map(it => JSON.parse(it))) waiting.get(message.id)?.(message)
  })
  return (method, params, sessionId) => new Promise((resolve, reject) => {
    waiting.set(++count, it => it.error ? reject(new Error(it.error.message)) : resolve(it.result))
    browser.stdio[3].write(JSON.stringify({ id: count, method, params, sessionId }) + "\0")
  })
}

// Calls `use` with a tab, and then closes the browser.
export async function withTab(use) {
  const server = createServer(serve)
  await new Promise(resolve => server.listen(0, "127.0.0.1", resolve))
  const profile = mkdtempSync(join(tmpdir(), "paper-"))
  const flags = ["--headless", "--no-sandbox", "--remote-debugging-pipe", `--user-data-dir=${profile}`]
  const browser = spawn(process.env.CHROME_PATH ?? "chromium", flags, {
    stdio: ["ignore", "ignore", "ignore", "pipe", "pipe"],
  })
  const send = connect(browser), exit = new Promise(resolve => browser.on("exit", resolve))
  try {
    const { targetId } = await send("Target.createTarget", { url: "about:blank" })
    const { sessionId } = await send("Target.attachToTarget", { targetId, flatten: true })
    await use(tabOf((method, params) => send(method, params, sessionId), server.address().port))
  } finally {
    send("Browser.close").catch(() => {})
    await exit
    server.close()
    rmSync(profile, { recursive: true, force: true, maxRetries: 10 })
  }
}

function tabOf(send, port) {
  // Runs the function in the page, until it returns something true.
  async function until(inPage, ...values) {
    const expression = `(${inPage})(...${JSON.stringify(values)})`
    for (const deadline = Date.now() + 60_000; Date.now() < deadline;) {
      const { result, exceptionDetails } = await send("Runtime.evaluate", { expression, returnByValue: true })
      await new Promise(resolve => setTimeout(resolve, 50))
      if (result.value && !exceptionDetails) return result.value
    }
    throw new Error(`This never came true: ${expression}`)
  }

  const find = (selector, name) => `[...document.querySelectorAll(${JSON.stringify(selector)})]
    .find(it => (it.ariaLabel ?? it.textContent).trim().startsWith(${JSON.stringify(name)}))`

  return {
    // Starts again from the sample.
    async open() {
      await send("Page.navigate", { url: "about:blank" })
      await send("Storage.clearDataForOrigin", { origin: `http://127.0.0.1:${port}`, storageTypes: "all" })
      await send("Page.navigate", { url: `http://127.0.0.1:${port}/` })
      await until(() => document.readyState === "complete" && !!document.querySelector("td"))
    },
    click: name => until(`() => (${find("button, input", name)}.click(), true)`),
    enter: (name, text) => until(`() => {
      const field = ${find("input", name)}
      field.value = ${JSON.stringify(text)}
      for (const type of ["input", "change"]) field.dispatchEvent(new Event(type, { bubbles: true }))
      return true
    }`),
    choose: name => until(`() => {
      const option = ${find("option", name)}
      option.selected = true
      for (const type of ["input", "change"]) option.parentNode.dispatchEvent(new Event(type, { bubbles: true }))
      return true
    }`),
    // Each page's text, without any spaces.
    async print([paperWidth, paperHeight]) {
      await until(() => !!document.querySelector(".cue-sheet"))
      const { data } = await send("Page.printToPDF", { paperWidth, paperHeight })
      return pagesOf(Buffer.from(data, "base64").toString("latin1"))
    },
  }
}

// This reads only as much of PDF as Chromium writes: each font maps its glyphs back to Unicode.
function pagesOf(pdf) {
  const object = id => pdf.slice(pdf.indexOf(`\n${id} 0 obj`), pdf.indexOf("\nendobj", pdf.indexOf(`\n${id} 0 obj`)))
  const streamAt = (text, key) => {
    const body = object(text.match(`/${key} (\\d+) 0 R`)[1])
    return inflateSync(Buffer.from(body.slice(body.indexOf("stream\n") + 7), "latin1")).toString("latin1")
  }

  return [...pdf.matchAll(/\n(\d+) 0 obj\n<<\/Type \/Page\n/g)].map(([, id]) => {
    const page = object(id)
    let text = "", letters, digits
    for (const [, font, glyphs] of streamAt(page, "Contents").matchAll(/\/(F\d+) [\d.]+ Tf|<([0-9A-F]+)> Tj/g)) {
      if (font) {
        letters = lettersOf(streamAt(object(page.match(`/${font} (\\d+) 0 R`)[1]), "ToUnicode"))
        digits = letters.digits
      } else {
        for (const glyph of glyphs.match(new RegExp(`.{${digits}}`, "g"))) text += letters.get(parseInt(glyph, 16)) ?? ""
      }
    }
    return text.replace(/\s/g, "")
  })
}

function lettersOf(table) {
  const letters = new Map(), hex = digits => parseInt(digits, 16)
  const [head, rows] = table.split("endcodespacerange")
  for (const [, first, last, code] of rows.matchAll(/^<(\w+)> (?:<(\w+)> )?<(\w+)>$/gm)) {
    for (let glyph = hex(first); glyph <= hex(last ?? first); glyph++) {
      letters.set(glyph, String.fromCharCode(...code.match(/..../g).map(it => hex(it) + glyph - hex(first))))
    }
  }
  return Object.assign(letters, { digits: head.match(/<(\w+)> <\w+>/)[1].length })
}
