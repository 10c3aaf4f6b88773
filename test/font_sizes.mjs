#!/usr/bin/env node
// The words and buttons stay whole and clear of each other when the browser asks for larger type.
import assert from "node:assert/strict"
import { test } from "node:test"
import { play, startChromium } from "./support/chromium.mjs"

const open = await startChromium()

// This runs in the page. It lists each line of words and each button that's cut off, or that lies
// over another. While a dialog is open, it looks only there.
function flaws() {
  for (const animation of document.getAnimations()) animation.finish()
  const screen = document.querySelector("dialog") ?? document.querySelector("main")
  const parts = [...screen.querySelectorAll("button")].map(button => ({
    name: `the button "${button.ariaLabel ?? button.textContent}"`,
    element: button,
    box: button.getBoundingClientRect(),
  }))

  const walker = document.createTreeWalker(screen, NodeFilter.SHOW_TEXT)
  while (walker.nextNode()) {
    const { parentElement: element, data: words } = walker.currentNode
    if (!words.trim() || element.closest(".sr-only")) continue
    const range = new Range()
    range.selectNodeContents(walker.currentNode)

    // A line's box has empty space above and below its letters.
    const size = parseFloat(getComputedStyle(element).fontSize)
    for (const { x, y, width, height } of range.getClientRects()) {
      const box = new DOMRect(x, y + height / 2 - 0.45 * size, width, 0.9 * size)
      parts.push({ name: `"${words}"`, element, box })
    }
  }

  const slack = 0.1
  const spans = (outer, box) => box.left > outer.left - slack && box.right < outer.right + slack
  const holds = (outer, box) =>
    spans(outer, box) && box.top > outer.top - slack && box.bottom < outer.bottom + slack
  const overlap = (a, b) =>
    a.left < b.right - slack && b.left < a.right - slack && a.top < b.bottom - slack && b.top < a.bottom - slack

  const found = []
  for (const [i, { name, element, box }] of parts.entries()) {
    // The help's text may scroll up and down.
    const fits = element.closest("dialog :is(ol, .keys)") ? spans : holds
    const frames = [element.closest("button"), element.closest("dialog, .results"), document.querySelector("main")]
    if (frames.some(frame => frame && !fits(frame.getBoundingClientRect(), box))) found.push(`${name} is cut off`)
    for (const other of parts.slice(0, i)) {
      const isOwnButton = element.closest("button") === other.element
      if (!isOwnButton && overlap(box, other.box)) found.push(`${name} overlaps ${other.name}`)
    }
  }

  for (const card of document.querySelectorAll(".menu, .results, dialog")) {
    if (card.scrollWidth > card.clientWidth) found.push(`${card.classList[0]} scrolls sideways`)
    if (card.localName !== "dialog" && card.scrollHeight > card.clientHeight) found.push(`${card.classList[0]} scrolls`)
  }

  return found
}

async function flawsAt(tab, width, height) {
  await tab.resize(width, height)
  return (await tab.run(flaws)).map(flaw => `${flaw} at ${width} by ${height}`)
}

async function adviceSize(fontSize, width, height) {
  const tab = await open({ fontSize })
  await tab.resize(width, height)
  await play(tab, "Northern Light", [], 0)
  const size = await tab.run(() => getComputedStyle(document.querySelector("[role=status]")).fontSize)
  await tab.close()
  return parseFloat(size)
}

test("at 24 pixels, the menu and a round on Northern Light fit a laptop and two phones", async () => {
  for (const hasTouch of [false, true]) {
    const tab = await open({ fontSize: 24, hasTouch })
    const found = await flawsAt(tab, 390, 844)
    await play(tab, "Northern Light", [], 0)
    assert.equal((await tab.texts(".roster button")).length, 8)
    for (const size of [[1280, 720], [390, 844], [568, 320]]) found.push(...await flawsAt(tab, ...size))
    assert.deepEqual(found, [])
    await tab.close()
  }
})

test("the advice still grows at 1280 by 720", async () => {
  assert(await adviceSize(24, 1280, 720) > await adviceSize(16, 1280, 720))
})

// Windows within README.md's limit, on each side of a change of layout or of the room for type.
const widths = [320, 359, 360, 390, 441, 559, 560, 639, 640, 700, 701, 761, 900, 901, 1100, 1101, 1280, 1920]
const heights = [320, 390, 440, 441, 560, 561, 641, 701, 760, 844, 951, 1400]
const windows = widths.flatMap(width => heights.map(height => [width, height])).filter(size => Math.max(...size) >= 560)

const records = { dawn: 1888, willow: 1888, tarn: 1888, gale: 1100, mist: 1888, aurora: 1888 }

// How to reach the fullest case of each screen, and some words that it then shows.
const screens = {
  async "the menu"(tab) {
    await tab.click("Misty Fen")
    return "The mist hides the start line."
  },
  async "eight swans' buttons"(tab) {
    await play(tab, "Northern Light", [], 0)
    await tab.key("keydown", " ")
    await tab.click("8 Freya")
    return "11 kgnext"
  },
  async "the pause screen"(tab) {
    await play(tab, "Dawn Mere", [], 0)
    await tab.click("Pause")
    return "Paused"
  },
  async "the longest advice"(tab) {
    await play(tab, "Misty Fen", [[453, 297], [1495, 203], [2496, 187], [3414, 343]], 3857)
    return "Sedge is sheltered now. A clean join, worth 10 km."
  },
  async "the migration"(tab) {
    await play(tab, "Little Tarn", [[383, 284], [1425, 191], [2455, 269], [3387, 229]], 3716)
    await tab.wait(9000)
    return "No swan on the lake can reach a gap."
  },
  async "the results"(tab) {
    await play(tab, "Gale Loch", [[387, 241], [1386, 245], [2457, 237]], 2900)
    await tab.click("Set off now")
    await tab.click("Skip")
    return "A new best!"
  },
}

for (const [screen, reach] of Object.entries(screens)) {
  test(`in any window, with either pointer, at 16 or 24 pixels, nothing is cut off or covered: ${screen}`, async () => {
    const devices = [16, 24].flatMap(fontSize => [false, true].map(hasTouch => ({ fontSize, hasTouch })))
    const found = await Promise.all(devices.map(async device => {
      const tab = await open({ ...device, records })
      const words = await reach(tab)
      assert((await tab.texts("main"))[0].includes(words), words)
      const seen = []
      for (const size of windows) seen.push(...await flawsAt(tab, ...size))
      await tab.close()
      return seen.map(flaw => `${flaw}, with ${JSON.stringify(device)}`)
    }))

    assert.deepEqual(found.flat(), [])
  })
}

test("asking for larger type never makes it smaller, and a large window gives all that's asked for", async () => {
  for (const size of [[320, 560], [568, 320], [390, 844], [1152, 720]]) {
    const sizes = await Promise.all([16, 18, 20, 24].map(fontSize => adviceSize(fontSize, ...size)))
    assert.deepEqual(sizes, sizes.toSorted((a, b) => a - b))
  }

  assert.equal(await adviceSize(24, 1920, 1080), 26.4)
})
