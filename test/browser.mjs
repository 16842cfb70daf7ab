// Drives the built page in a real Chromium, for what a page test can't do to a browser: kill it,
// reset its graphics, or bring a page back from its back/forward cache.
import assert from 'node:assert/strict'
import { spawn } from 'node:child_process'
import { once } from 'node:events'
import { mkdtempSync, readFileSync, rmSync } from 'node:fs'
import { createServer } from 'node:http'
import { tmpdir } from 'node:os'
import { extname, join } from 'node:path'
import { setTimeout as sleep } from 'node:timers/promises'
import { isDeepStrictEqual } from 'node:util'

export { sleep }

const types = { '.html': 'text/html', '.js': 'text/javascript', '.css': 'text/css', '.svg': 'image/svg+xml' }
const arrows = { N: 'ArrowUp', E: 'ArrowRight', S: 'ArrowDown', W: 'ArrowLeft' }

// Waits until `read` gives what's wanted, and fails if it doesn't in time.
export async function becomes(read, wanted, milliseconds = 15_000) {
  const deadline = Date.now() + milliseconds
  let seen
  do {
    seen = await read().catch(error => error.message)
    if (isDeepStrictEqual(seen, wanted)) return
    await sleep(50)
  } while (Date.now() < deadline)
  assert.deepEqual(seen, wanted)
}

// Runs `steps` in a browser that has a fresh profile, and tidies up however they end.
export async function inBrowser(title, steps) {
  const server = createServer((request, response) => {
    const path = new URL(request.url, origin).pathname.replace(/^\/$/, '/index.html')
    try {
      const body = readFileSync(join(process.env.SITE, path))
      response.writeHead(200, { 'content-type': types[extname(path)] ?? 'text/plain' }).end(body)
    } catch {
      response.writeHead(404).end()
    }
  })
  await once(server.listen(0, '127.0.0.1'), 'listening')
  const origin = `http://127.0.0.1:${server.address().port}`
  const browser = new Browser(origin, mkdtempSync(join(tmpdir(), 'mirage-')))
  try {
    await steps(browser)
    console.log(`ok: ${title}`)
  } catch (error) {
    console.error(`FAILED: ${title}\n${error.stack}`)
    process.exitCode = 1
  } finally {
    await browser.kill()
    server.close()
    rmSync(browser.profile, { recursive: true, force: true, maxRetries: 5 })
  }
}

class Browser {
  #process
  #replies = new Map()
  #sent = 0
  moves = 0

  constructor(origin, profile) { Object.assign(this, { origin, profile }) }

  #start() {
    const program = process.env.CHROME ?? process.env.CHROME_PATH ?? 'chromium'
    const flags = ['--headless', '--no-sandbox', '--remote-debugging-pipe', `--user-data-dir=${this.profile}`]
    const stdio = ['ignore', 'ignore', 'ignore', 'pipe', 'pipe']
    this.#process = spawn(program, flags, { stdio, detached: true })
    let unread = ''
    this.#process.stdio[4].setEncoding('utf8').on('error', () => {}).on('data', text => {
      const messages = (unread + text).split('\0')
      unread = messages.pop()
      for (const message of messages.map(JSON.parse)) {
        this.#replies.get(message.id)?.(message)
        if (/^Page\.(frameNavigated|navigatedWithinDocument)$/.test(message.method)) this.moves++
      }
    })
  }

  send(method, params = {}, sessionId) {
    if (!this.#process) this.#start()
    const id = ++this.#sent
    this.#process.stdio[3].write(JSON.stringify({ id, method, params, sessionId }) + '\0')
    return new Promise((resolve, reject) => {
      setTimeout(() => reject(new Error(`${method} got no reply`)), 30_000).unref()
      this.#replies.set(id, ({ result, error }) => error ? reject(new Error(error.message)) : resolve(result))
    })
  }

  async open(address) {
    const { targetId } = await this.send('Target.createTarget', { url: 'about:blank' })
    const { sessionId } = await this.send('Target.attachToTarget', { targetId, flatten: true })
    const tab = new Tab(this, sessionId)
    const screen = { width: 1100, height: 800, deviceScaleFactor: 1, mobile: false }
    await tab.send('Emulation.setDeviceMetricsOverride', screen)
    await tab.send('Page.enable')
    await tab.visit(address)
    return tab
  }

  // Ends all of the browser's processes at once, as a crash would. The next `open` starts it again.
  async kill() {
    if (!this.#process) return
    process.kill(-this.#process.pid, 'SIGKILL')
    await once(this.#process, 'exit')
    this.#process = undefined
  }
}

class Tab {
  constructor(browser, session) { Object.assign(this, { browser, session }) }

  send(method, params) { return this.browser.send(method, params, this.session) }

  // Calls a function in the page.
  async run(code, ...values) {
    const expression = `(${code})(...${JSON.stringify(values)})`
    const reply = await this.send('Runtime.evaluate', { expression, awaitPromise: true, returnByValue: true })
    if (reply.exceptionDetails) throw new Error(reply.result.description)
    return reply.result.value
  }

  // A page stays in the back/forward cache only if it's idle as it's left.
  async #load(method, params) {
    await this.run(() => { window.wasLeft = true })
    await sleep(500)
    const moves = this.browser.moves
    await this.send(method, params)
    await becomes(async () => this.browser.moves > moves, true)
    await this.shows('.titles h1', 'Corner the Mirage')
  }

  visit(address) { return this.#load('Page.navigate', { url: this.browser.origin + address }) }
  reload() { return this.#load('Page.reload') }

  wasCached() { return this.run(() => window.wasLeft === true) }

  // Presses Back for -1, and Forward for 1.
  async go(way) {
    const { currentIndex, entries } = await this.send('Page.getNavigationHistory')
    await this.#load('Page.navigateToHistoryEntry', { entryId: entries[currentIndex + way].id })
  }

  text(selector) {
    return this.run(it => [...document.querySelectorAll(it)].map(found => found.textContent).join(' | '), selector)
  }

  shows(selector, text, milliseconds) { return becomes(() => this.text(selector), text, milliseconds) }

  // Clicks the control whose name has these words in it.
  click(words) {
    return becomes(() => this.run(it => {
      const controls = [...document.querySelectorAll('a, button')]
      controls.find(control => (control.ariaLabel ?? control.textContent).includes(it)).click()
    }, words), undefined)
  }

  async press(key) {
    for (const type of ['keyDown', 'keyUp']) await this.send('Input.dispatchKeyEvent', { type, key })
  }

  async walk(letters) {
    for (const letter of letters) await this.press(arrows[letter])
  }
}
