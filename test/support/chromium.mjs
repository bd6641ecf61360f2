// Drives the built page in Chromium, for what a page test can't do: refuse a pop-up, or go Back to
// a page that the browser kept as it was.
import { spawn } from 'node:child_process'
import { mkdtempSync, readFileSync, rmSync } from 'node:fs'
import { createServer } from 'node:http'
import { tmpdir } from 'node:os'
import { extname, join } from 'node:path'
import { setTimeout as sleep } from 'node:timers/promises'

const types = { '.html': 'text/html', '.js': 'text/javascript', '.css': 'text/css' }

function serve(request, response) {
  const { pathname } = new URL(request.url, 'http://localhost')
  const file = join(process.env.SITE, pathname === '/' ? 'index.html' : pathname)
  try {
    const body = readFileSync(file)
    response.writeHead(200, { 'content-type': types[extname(file)] ?? 'text/plain' }).end(body)
  } catch {
    response.writeHead(404).end()
  }
}

// Runs `steps` with a function that opens a tab, and then closes the browser.
export async function withChromium(steps) {
  const server = createServer(serve)
  await new Promise(done => server.listen(0, '127.0.0.1', done))
  const origin = `http://127.0.0.1:${server.address().port}`
  const profile = mkdtempSync(join(tmpdir(), 'drill-'))
  const flags = ['--headless', '--remote-debugging-pipe', `--user-data-dir=${profile}`]

  // Chromium has no sandbox for root.
  if (process.getuid() === 0) flags.push('--no-sandbox')
  const browser = spawn(process.env.CHROME_PATH ?? 'chromium', flags, {
    stdio: ['ignore', 'ignore', 'ignore', 'pipe', 'pipe'],
    timeout: 240_000,
  })

  const closed = new Promise(done => browser.on('close', done))
  const replies = [], tabs = new Map()
  const send = (method, params, sessionId) => new Promise(done => {
    const id = replies.push(done) - 1
    browser.stdio[3].write(JSON.stringify({ id, method, params, sessionId }) + '\0')
  })

  let unread = ''
  browser.stdio[4].setEncoding('utf8').on('data', text => {
    const messages = (unread + text).split('\0')
    unread = messages.pop()
    for (const { id, result, method, sessionId } of messages.map(it => JSON.parse(it))) {
      if (id !== undefined) replies[id](result)
      if (method === 'Page.javascriptDialogOpening') tabs.get(sessionId).answer()
    }
  })

  async function open(address) {
    const { targetId } = await send('Target.createTarget', { url: 'about:blank' })
    const { sessionId } = await send('Target.attachToTarget', { targetId, flatten: true })
    const tab = new Tab(origin, (method, params) => send(method, params, sessionId))
    tabs.set(sessionId, tab)
    await tab.send('Page.enable')
    await tab.visit(address)
    return tab
  }

  const stopped = closed.then(() => Promise.reject(new Error('Chromium stopped')))
  try {
    await Promise.race([steps(open), stopped])
  } finally {
    send('Browser.close')
    await closed
    server.close()
    rmSync(profile, { recursive: true, force: true, maxRetries: 5 })
  }
}

class Tab {
  // How she answers a pop-up, and how many she has answered.
  agrees = true
  asked = 0

  constructor(origin, send) { Object.assign(this, { origin, send }) }

  async answer() {
    await this.send('Page.handleJavaScriptDialog', { accept: this.agrees })
    this.asked += 1
  }

  // It gives undefined if the code throws, or the page is replaced meanwhile.
  async run(expression) {
    const reply = await this.send('Runtime.evaluate', { expression, returnByValue: true })
    return reply?.result.value
  }

  async until(what, condition) {
    for (let tries = 0; tries < 600; tries++) {
      if (await condition()) return
      await sleep(50)
    }

    throw new Error(`Waited in vain for ${what}. The page shows:\n${await this.screen()}`)
  }

  screen() { return this.run('document.querySelector("main").innerText') }
  address() { return this.run('location.pathname + location.search') }
  shows(text) { return this.until(`"${text}"`, async () => (await this.screen())?.includes(text)) }

  // Takes a step that leads to another page, and waits until that's drawn.
  async move(step) {
    const page = () => this.run('document.querySelector("main") && performance.timeOrigin')
    const left = await page()
    await step()
    await this.until('another page', async () => ![left, null, undefined].includes(await page()))
  }

  visit(address) { return this.move(() => this.run(`location.assign('${this.origin}${address}')`)) }
  reload() { return this.move(() => this.run('location.reload()')) }
  back() { return this.move(() => this.run('history.back()')) }

  async click(label) {
    let point
    await this.until(`"${label}"`, async () => point = await this.run(`{
      const control = [...document.querySelectorAll('a, button, label')]
        .find(it => it.innerText.trim().startsWith('${label}'))
      control.scrollIntoView({ block: 'center', behavior: 'instant' })
      const box = control.getBoundingClientRect()
      const [x, y] = [box.x + 12, box.y + box.height / 2]
      control.contains(document.elementFromPoint(x, y)) && { x, y }
    }`))
    for (const type of ['mousePressed', 'mouseReleased']) {
      await this.send('Input.dispatchMouseEvent', { type, ...point, button: 'left', clickCount: 1 })
    }
  }

  async endDrill() {
    await this.click('End drill')
    await this.click('End it')
    await this.shows('Link to this drill')
  }
}
