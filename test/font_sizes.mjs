#!/usr/bin/env node
// The words and buttons stay whole and clear of each other when the browser asks for larger type.
import assert from "node:assert/strict"
import { test } from "node:test"
import { play, startChromium } from "./support/chromium.mjs"

const open = await startChromium()

// This runs in the page. It lists each line of words and each button that's cut off, or that lies
// over another. While a dialog is open, it looks only there.
function flaws() {
  for (const animation of document.getAnimations()) animation.finish()
  const screen = document.querySelector("dialog") ?? document.querySelector("main")
  const parts = [...screen.querySelectorAll("button")].map(button => ({
    name: `the button "${button.ariaLabel ?? button.textContent}"`,
    element: button,
    box: button.getBoundingClientRect(),
  }))

  const walker = document.createTreeWalker(screen, NodeFilter.SHOW_TEXT)
  while (walker.nextNode()) {
    const { parentElement: element, data: words } = walker.currentNode
    if (!words.trim() || element.closest(".sr-only")) continue
    const range = new Range()
    range.selectNodeContents(walker.currentNode)

    // A line's box has empty space above and below its letters.
    const size = parseFloat(getComputedStyle(element).fontSize)
    for (const { x, y, width, height } of range.getClientRects()) {
      const box = new DOMRect(x, y + height / 2 - 0.45 * size, width, 0.9 * size)
      parts.push({ name: `"${words}"`, element, box })
    }
  }

  const slack = 0.1
  const spans = (outer, box) => box.left > outer.left - slack && box.right < outer.right + slack
  const holds = (outer, box) =>
    spans(outer, box) && box.top > outer.top - slack && box.bottom < outer.bottom + slack
  const overlap = (a, b) =>
    a.left < b.right - slack && b.left < a.right - slack && a.top < b.bottom - slack && b.top < a.bottom - slack

  const found = []
  for (const [i, { name, element, box }] of parts.entries()) {
    // The help's text may scroll up and down.
    const fits = element.closest("dialog :is(ol, .keys)") ? spans : holds
    const frames = [element.closest("button"), element.closest("dialog, .results"), document.querySelector("main")]
    if (frames.some(frame => frame && !fits(frame.getBoundingClientRect(), box))) found.push(`${name} is cut off`)
    for (const other of parts.slice(0, i)) {
      const isOwnButton = element.closest("button") === other.element
      if (!isOwnButton && overlap(box, other.box)) found.push(`${name} overlaps ${other.name}`)
    }
  }

  for (const card of document.querySelectorAll(".menu, .results, dialog")) {
    if (card.scrollWidth > card.clientWidth) found.push(`${card.classList[0]} scrolls sideways`)
    if (card.localName !== "dialog" && card.scrollHeight > card.clientHeight) found.push(`${card.classList[0]} scrolls`)
  }

  return found
}

async function flawsAt(tab, width, height) {
  await tab.resize(width, height)
  return (await tab.run(flaws)).map(flaw => `${flaw} at ${width} by ${height}`)
}

async function adviceSize(fontSize, width, height) {
  const tab = await open({ fontSize })
  await tab.resize(width, height)
  await play(tab, "Northern Light", [], 0)
  const size = await tab.run(() => getComputedStyle(document.querySelector("[role=status]")).fontSize)
  await tab.close()
  return parseFloat(size)
}

test("at 24 pixels, the menu and a round on Northern Light fit a laptop and two phones", async () => {
  for (const hasTouch of [false, true]) {
    const tab = await open({ fontSize: 24, hasTouch })
    const found = await flawsAt(tab, 390, 844)
    await play(tab, "Northern Light", [], 0)
    assert.equal((await tab.texts(".roster button")).length, 8)
    for (const size of [[1280, 720], [390, 844], [568, 320]]) found.push(...await flawsAt(tab, ...size))
    assert.deepEqual(found, [])
    await tab.close()
  }
})

test("the advice still grows at 1280 by 720", async () => {
  assert(await adviceSize(24, 1280, 720) > await adviceSize(16, 1280, 720))
})
