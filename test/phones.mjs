#!/usr/bin/env node
// Opens the built program's screens, menus and dialogs on phones of several sizes, upright and
// sideways, in both languages, and lists whatever a member couldn't reach or read. It drives
// Chromium itself, since a scene can't ask what's on top of a thing, or where a line breaks.
import { spawn } from "node:child_process"
import { once } from "node:events"
import { readFileSync } from "node:fs"
import { setTimeout as sleep } from "node:timers/promises"

const PHONES = [[320, 568], [360, 640], [568, 320], [640, 360], [780, 360], [915, 412]]
const { PROGRAM, URL: ORIGIN, CHROME_PATH = "chromium" } = process.env
const PASSWORD = "a-long-password"

// ## What's measured, in the page

function findFaults() {
  const faults = []
  const layer = document.querySelector("[role=menu]") ?? document.querySelector(":modal") ?? document.body
  const isShown = it => it.checkVisibility({ visibilityProperty: true }) && it.getBoundingClientRect().width > 1

  // Whether it can be scrolled to where `isClear` accepts what's on top of its middle.
  const canBeUncovered = (element, isClear) => [4, 3, 5, 2, 6, 1, 7].some(eighths => {
    const middle = () => {
      const box = element.getClientRects()[0]
      return [box.x + box.width / 2, box.y + box.height / 2]
    }

    element.scrollIntoView({ block: "center", inline: eighths === 4 ? "center" : "end", behavior: "instant" })
    if (eighths !== 4) scrollBy({ top: middle()[1] - innerHeight * eighths / 8, behavior: "instant" })
    const top = document.elementFromPoint(...middle())
    return top && isClear(top)
  })

  for (const it of [document.documentElement, ...document.querySelectorAll(":modal")]) {
    if (it.scrollWidth > it.clientWidth) faults.push(`${location.pathname} is too wide`)
  }

  for (const control of layer.querySelectorAll("a, button, input, select, textarea, summary")) {
    const isOwn = top => [control, ...(control.labels ?? [])].some(it => it.contains(top))
    if (isShown(control) && !canBeUncovered(control, isOwn)) {
      faults.push(`can't reach "${control.ariaLabel ?? control.textContent}"`)
    }
  }

  // Only a bar or a floating card can hide words. A link that's stretched over its card is clear.
  const overlayOf = it => it && (/sticky|fixed/.test(getComputedStyle(it).position) ? it : overlayOf(it.parentElement))
  const texts = document.createTreeWalker(layer, NodeFilter.SHOW_TEXT)
  while (texts.nextNode()) {
    const [text, parent] = [texts.currentNode, texts.currentNode.parentElement]
    if (!text.data.trim() || !isShown(parent) || parent.closest("option, textarea")) continue
    if (!canBeUncovered(parent, top => (overlayOf(top) ?? layer).contains(parent))) {
      faults.push(`can't see "${text.data}"`)
    }

    // A word that's wider than one of these is cut off, or spills over its neighbors.
    const boxes = []
    for (let it = parent; it !== layer.parentElement; it = it.parentElement) {
      const { display, position } = getComputedStyle(it)
      if (display !== "inline" && display !== "contents") boxes.push(it.getBoundingClientRect())
      if (position === "absolute" || it.localName === "table") break
    }

    // A real word has to be whole. One of 30 letters or more needn't be, but still needs some room.
    for (const { 0: word, index } of text.data.matchAll(/\S{30,}|[\p{L}\p{N}]+/gu)) {
      const range = new Range()
      range.setStart(text, index)
      range.setEnd(text, index + word.length)
      const [pieces, what] = [[...range.getClientRects()], `"${word}" in ${parent.localName}.${parent.className}`]
      if (word.length < 30 ? pieces.length > 1 : pieces.length > word.length / 6) faults.push(`${what} is broken`)
      if (pieces.some(it => boxes.some(box => it.left < box.left - 1 || it.right > box.right + 1))) {
        faults.push(`${what} doesn't fit`)
      }
    }
  }

  // On a phone, a table's style sheet writes each column's name in its cells.
  for (const cell of layer.querySelectorAll("td")) {
    const { content, textWrapMode } = getComputedStyle(cell, "::before")
    if (content.length > 30 && textWrapMode === "nowrap") faults.push(`the heading ${content} is cut short`)
  }

  return faults
}

// ## The cooperative

let cookie = ""

async function call(path, values = {}) {
  const headers = { "content-type": "application/json", "idempotency-key": crypto.randomUUID(), cookie }
  const reply = await fetch(`${ORIGIN}/_calls/${path}`, { method: "POST", headers, body: JSON.stringify(values) })
  if (!reply.ok) throw new Error(`${path}: ${await reply.text()}`)
  cookie = reply.headers.getSetCookie().map(it => it.split(";")[0]).join("; ") || cookie
  return reply.json()
}

// The example, and some names as long as real ones get, and as long as any may be.
async function fillGuide() {
  await call("account/sign_in", { username: "admin", password: PASSWORD })
  await call("example/load", { language: "portuguese" })
  const [firm, film] = ["Descontaminadora Metropolitana de Resíduos", "Embalagem de eletrodomésticos"]
  const longest = "W".repeat(60)
  const link = `https://example.com/${"a1B2c3D4e5".repeat(7)}`
  for (const name of [film, longest, "Garrafa de refrigerante"]) {
    await call("items/add", { description: { name, hint: link } })
  }

  for (const name of [firm, longest]) {
    await call("buyers/add", { details: { name, phone: "5".repeat(40), notes: link } })
  }

  const buyers = Object.fromEntries((await call("buyers/list")).map(it => [it.name, it.id]))
  const { rows } = await call("overviews/of_items")
  const items = Object.fromEntries(rows.map(it => [it.item.description.name, it.item.id]))

  async function grade(buyer, names, name) {
    const buyer_id = buyers[buyer]
    const { lines } = await call("gradings/sheet", { buyer_id })
    const seen = lines.filter(it => names.includes(it.item.description.name))
    await call("gradings/record", { buyer_id, seen, pick: { new_grade: name } })
    const added = (await call("gradings/sheet", { buyer_id })).grades.find(it => it.name === name)
    await call("prices/set", { buyer_id, seen: added, price: "999,99" })
  }

  for (const buyer of [firm, longest, "Recicla Vale"]) {
    await grade(buyer, [film, longest], buyer === longest ? longest : "Polipropileno biorientado")
  }

  await grade("Plásticos Aurora", [film, longest], longest)
  for (const buyer_id of [buyers[firm], buyers[longest]]) {
    const seen = (await call("gradings/sheet", { buyer_id })).lines.filter(it => it.verdict === "missing")
    await call("gradings/record", { buyer_id, seen: seen.slice(1), pick: "not_bought" })
  }

  const buyer_ids = [firm, longest, "Recicla Vale", "Plásticos Aurora"].map(name => buyers[name])
  await call("month/choose", { seen: (await call("month/current")).buyers, buyer_ids })
  const { pile } = await call("lookup/item", { id: items[film] })
  const seen = await call("bales/heap", { pile: pile.number })
  for (const weight of ["1999,9", "0,1", "1999,9", "1999,9"]) await call("bales/record", { seen, unticked: [], weight })
  for (const buyer_id of [buyers[firm], buyers[longest]]) {
    await call("sales/make", { buyer_id, seen: [(await call("sales/offered", { buyer_id })).at(-1).lot] })
  }

  await grade("Recicla Vale", [film], "Filme")

  const code = await call("people/invite", { name: "Ana Conceição", username: "ana", role: "sorter" })
  await call("people/invite", { name: "Maria Aparecida", username: "maria", role: "coordinator" })
  await call("people/invite", { name: "W".repeat(100), username: "w".repeat(64), role: "seller" })
  await call("people/invite", { name: "Sebastião Nascimento", username: "sebastiao.nascimento", role: "coordinator" })
  await call("people/set_disabled", { id: (await call("people/list")).at(-1).id, is_disabled: true })
  await call("account/choose_password", { code, password: PASSWORD })
  return {
    pile: pile.number,
    items: [film, longest, "Bandeja de bolo"].map(name => `/items/${items[name]}`),
    buyers: [firm, longest, "Recicla Vale"].map(name => buyers[name]),
  }
}

// `presses` and `typed` are done once, and `ready` is the last thing to be drawn. A button, there or
// in `dialogs`, goes by its English words or by a selector.
function screensOf({ pile, items, buyers }) {
  const everyones = [
    { address: "/" },
    { address: "/ask" },
    ...items.map(address => ({ address })),
    { address: `/buyers/${buyers[0]}` },
  ]

  const coordinators = [
    ...["/?find=a", "/items", "/new-item", "/buyers", "/people", "/account", "/signs", "/stock", "/stock/sales"]
      .map(address => ({ address })),
    { address: items[1], dialogs: ["Remove"] },
    { address: "/buyers", dialogs: ["Add a buyer"] },
    { address: `/buyers/${buyers[1]}`, dialogs: ["Edit", "Remove", ".grades li button"] },
    { address: `/buyers/${buyers[2]}`, presses: ["tbody [type=checkbox]"] },
    { address: `/buyers/${buyers[1]}`, presses: [".grades li button:last-of-type"], ready: ".grades li form" },
    { address: `/buyers/${buyers[1]}`, presses: ["td .picker", "New grade…"], ready: ":modal" },
    { address: "/people", presses: ["li:last-child button", "Make a new code", "dialog .primary"], ready: ".code" },
    { address: "/stock/bales/1", presses: ["Join another bale", ".candidates button"], ready: "dialog .list" },
    { address: "/month", ready: ".heaps" },
    { address: "/month", presses: ["[aria-label='Recicla Vale']"], ready: ".unsold" },
    { address: "/stock/new-bale", typed: `${pile}`, ready: ".leavers" },
    { address: "/stock/bales/1", dialogs: ["Correct the weight", "Join another bale", "Delete"] },
    { address: `/stock/sell?buyer=${buyers[1]}`, presses: ["tbody [type=checkbox]"], ready: ".totals" },
    { address: "/stock/sales/1", dialogs: ["Cancel the sale"] },
    { address: "/stock/sales/2" },
  ]

  const visitors = [{ address: "/" }, { address: "/code" }]
  return [[null, visitors], ["ana", everyones], ["admin", [...everyones, ...coordinators]]]
}

// ## Chromium

// Returns a function that sends one command of the DevTools protocol, and gives its result.
function connect(browser) {
  const waiting = new Map()
  let received = "", lastId = 0
  browser.stdio[4].setEncoding("utf8").on("data", text => {
    const messages = (received + text).split("\0")
    received = messages.pop()
    for (const message of messages.map(it => JSON.parse(it))) waiting.get(message.id)?.(message)
  })

  return async (method, params = {}, sessionId) => {
    const reply = new Promise(resolve => waiting.set(++lastId, resolve))
    browser.stdio[3].write(`${JSON.stringify({ id: lastId, method, params, sessionId })}\0`)
    const { result, error } = await reply
    if (error || result.exceptionDetails) throw new Error(`${method}: ${JSON.stringify(error ?? result)}`)
    return result
  }
}

async function until(what, look) {
  for (let tries = 0; tries < 3000; tries++) {
    const found = await look().catch(() => false)
    if (found) return found
    await sleep(20)
  }

  throw new Error(`gave up waiting for ${what}`)
}

async function openTab(send, username) {
  const { browserContextId } = await send("Target.createBrowserContext")
  const { targetId } = await send("Target.createTarget", { url: "about:blank", browserContextId })
  const { sessionId } = await send("Target.attachToTarget", { targetId, flatten: true })
  const tell = (method, params) => send(method, params, sessionId)
  const run = async (code, ...values) => {
    const expression = `(${code})(...${JSON.stringify(values)})`
    return (await tell("Runtime.evaluate", { expression, awaitPromise: true, returnByValue: true })).result.value
  }

  await tell("Emulation.setTouchEmulationEnabled", { enabled: true })
  await tell("Emulation.setEmulatedMedia", { features: [{ name: "prefers-reduced-motion", value: "reduce" }] })

  // The server draws each screen first, and a press is lost until the page's script has taken over.
  // It then asks to follow changes.
  const watchFetch = (real = fetch) => {
    window.fetch = (request, ...rest) => {
      window.isLive ||= `${request.url ?? request}`.includes("/_calls/live")
      return real(request, ...rest)
    }
  }

  await tell("Page.enable")
  await tell("Page.addScriptToEvaluateOnNewDocument", { source: `(${watchFetch})()` })

  const see = (selector, isThere = true) =>
    until(selector, async () => isThere === await run(it => document.querySelector(it) !== null, selector))
  const settle = () => run(() => new Promise(done => requestAnimationFrame(() => requestAnimationFrame(done))))
  if (username) {
    await tell("Page.navigate", { url: ORIGIN })
    await see("[name=username]")
    const headers = { "content-type": "application/json" }
    const body = JSON.stringify({ username, password: PASSWORD })
    await run(request => fetch("/_calls/account/sign_in", request), { method: "POST", headers, body })
  }

  return {
    see,
    count: selector => run(it => document.querySelectorAll(it).length, selector),
    async type(text, selector) {
      await run(it => document.querySelector(it).focus(), selector)
      await tell("Input.insertText", { text })
    },
    async visit(url) {
      await run(() => document.body?.replaceChildren())
      await tell("Page.navigate", { url })
      await see("main :is(h1, h2)")
      if (username) await until("the page's script", () => run(() => window.isLive))
      await run(() => document.querySelectorAll("details").forEach(it => { it.open = true }))
    },
    async resize([width, height]) {
      await tell("Emulation.setDeviceMetricsOverride", { width, height, deviceScaleFactor: 1, mobile: false })
      await settle()
    },
    async press(target) {
      const [x, y] = await until(target, () => run(wanted => {
        const control = [...document.querySelectorAll("button")].find(it => it.textContent === wanted)
          ?? document.querySelector(wanted)
        control.scrollIntoView({ block: "center", inline: "center", behavior: "instant" })
        const box = control.getBoundingClientRect()
        const middle = [box.x + box.width / 2, box.y + box.height / 2]
        return control.contains(document.elementFromPoint(...middle)) && middle
      }, target))

      for (const type of ["mousePressed", "mouseReleased"]) {
        await tell("Input.dispatchMouseEvent", { type, x, y, button: "left", clickCount: 1 })
      }
    },
    async escape() {
      for (const type of ["keyDown", "keyUp"]) {
        await tell("Input.dispatchKeyEvent", { type, key: "Escape", windowsVirtualKeyCode: 27 })
      }
    },
    faults: () => settle().then(() => run(findFaults)),
  }
}

// ## The tour

const catalog = JSON.parse(readFileSync(new URL("../site/catalogs/pt-BR.json", import.meta.url)))
const inPortuguese = words => Object.entries(catalog).find(([key]) => key.endsWith(`: ${words}`))?.[1] ?? words
const [MENU, POPUP] = ["main [aria-haspopup=menu]", ":modal, [role=menu]"]

async function tour(tab, language, screens, note) {
  const translate = words => language === "en" ? words : inPortuguese(words)
  for (const { address, presses = [], typed, ready = "main", dialogs = [] } of screens) {
    const url = new URL(address, ORIGIN)
    url.searchParams.set("lang", language)
    await tab.resize([1280, 800])
    await tab.visit(url.href)
    for (const button of presses) await tab.press(translate(button))
    if (typed) await tab.type(typed, "main input")
    await tab.see(ready)

    const popups = dialogs.map(translate)
    if (await tab.count(MENU) && !await tab.count(POPUP)) popups.push(MENU)
    if (address === "/account") popups.push("header [aria-haspopup=menu]")
    for (const phone of PHONES) {
      const where = `${address} in ${language} at ${phone.join("x")}`
      await tab.resize(phone)
      note(where, await tab.faults())
      for (const opener of popups) {
        await tab.press(opener)
        await tab.see(POPUP)
        note(`${where}, after ${opener}`, await tab.faults())
        await tab.escape()
        await tab.see(POPUP, false)
      }
    }
  }
}

const env = { ...process.env, ADMIN_EMAIL: "admin", ADMIN_PASSWORD: PASSWORD }
const server = spawn(PROGRAM, { env, stdio: "ignore" })

// It only ever opens this program's pages, and its own sandbox doesn't start in most containers.
const flags = ["--headless", "--no-sandbox", "--hide-scrollbars", "--remote-debugging-pipe", "--user-data-dir=browser"]
const browser = spawn(CHROME_PATH, flags, { stdio: ["ignore", "ignore", "ignore", "pipe", "pipe"] })
try {
  await once(browser, "spawn")
  await until("the server", async () => (await fetch(`${ORIGIN}/healthz`)).ok)
  const [send, tours, found] = [connect(browser), [], new Map()]
  const note = (where, faults) => faults.forEach(it => found.set(it, (found.get(it) ?? new Set()).add(where)))
  for (const [username, screens] of screensOf(await fillGuide())) {
    for (const language of ["pt-BR", "en"]) tours.push([await openTab(send, username), language, screens])
  }

  await Promise.all(tours.map(it => tour(...it, note)))
  for (const [fault, places] of found) console.log(`${fault}: ${[...places][0]}, and ${places.size - 1} more`)
  process.exitCode = found.size > 0 ? 1 : 0
} finally {
  for (const child of [browser, server]) child.kill()
}
