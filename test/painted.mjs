#!/usr/bin/env node
// Nothing lies over what's painted on the canvas, in any frame.
import assert from "node:assert/strict"
import { readFileSync } from "node:fs"
import { test } from "node:test"
import { play, startChromium } from "./support/chromium.mjs"

const open = await startChromium()

// A color that a file in draw/ names. It may be made from another, as "{dark}a0" is.
function colorIn(file, name) {
  const found = readFileSync(`site/src/draw/${file}`, "utf8").match(`const ${name} = "(.*)"`)
  assert(found, `${file} has no color called ${name}`)
  return found[1].replace(/{(\w+)}/, (_, other) => colorIn(file, other))
}

const colors = [colorIn("bird.stet", "beak"), colorIn("colors.stet", "mark_edge")]

// This runs in the page. After it, `painted` has the box of each swan, mark and line of words in
// the latest frame. To save time, nothing is really painted.
function watchCanvas(colors) {
  const pen = document.querySelector("canvas").getContext("2d")

  // A pen gives a color back in a spelling of its own.
  const [beak, markEdge] = colors.map(color => {
    pen.strokeStyle = color
    return pen.strokeStyle
  })

  function note(name, left, top, right, bottom) {
    const [from, to] = [{ x: left, y: top }, { x: right, y: bottom }].map(it => pen.getTransform().transformPoint(it))
    painted.push({ name, box: new DOMRect(from.x, from.y, to.x - from.x, to.y - from.y) })
  }

  window.painted = []
  window.overlap = (a, b) => a.left < b.right && b.left < a.right && a.top < b.bottom && b.top < a.bottom

  // Each frame begins by setting the camera.
  pen.setTransform = (...matrix) => {
    painted = []
    CanvasRenderingContext2D.prototype.setTransform.apply(pen, matrix)
  }

  const ignored = "arc bezierCurveTo clip closePath ellipse fill fillRect moveTo quadraticCurveTo rect strokeText"
  for (const step of ignored.split(" ")) pen[step] = () => {}
  let path = []
  pen.beginPath = () => { path = [] }
  pen.lineTo = (x, y) => path.push({ x, y })
  pen.fillText = words => {
    const half = pen.measureText(words).width / 2
    if (pen.globalAlpha > 0) note(words, -half, -9, half, 9)
  }

  // A swan is known by its beak, and a reflection by being faint. The box holds any beat of the wings.
  pen.stroke = () => {
    if (pen.strokeStyle === beak && pen.globalAlpha === 1) note("a swan", -58, -60, 58, 30)

    // A cross and a warning are known by their dark edge.
    if (pen.strokeStyle === markEdge) {
      const [xs, ys, edge] = [path.map(it => it.x), path.map(it => it.y), pen.lineWidth / 2]
      note("a mark", Math.min(...xs) - edge, Math.min(...ys) - edge, Math.max(...xs) + edge, Math.max(...ys) + edge)
    }
  }
}

// This runs in the page, from the frame in which the flock sets off until the results appear.
async function watchFlight() {
  const [seen, covered] = [new Set(), new Set()]
  let fewestSwans = Infinity
  for (let count = 0; !document.querySelector(".results"); count++) {
    const parts = [...document.querySelectorAll("h1, p, button")].map(element => ({
      name: element.ariaLabel ?? element.textContent.replace(/[\d,]+ km/, "the count"),
      box: element.getBoundingClientRect(),
    }))
    const words = painted.filter(it => it.name !== "a swan")
    fewestSwans = Math.min(fewestSwans, painted.length - words.length)
    for (const it of painted) {
      seen.add(it.name)
      if (it.box.top < 0 || it.box.bottom > innerHeight) covered.add(`the window's edge covers ${it.name}`)
      for (const other of words.includes(it) ? [...parts, ...words] : parts) {
        if (other !== it && overlap(it.box, other.box)) covered.add(`${other.name} covers ${it.name}`)
      }
    }

    await frame(count < 6 ? 17 : 100)
  }

  return { seen: [...seen], covered: [...covered], fewestSwans }
}

async function openWatched([width, height], device) {
  const tab = await open(device)
  await tab.resize(width, height)
  await tab.run(watchCanvas, colors)
  return tab
}

for (const size of [[844, 390], [568, 320]]) {
  test(`nothing covers Dawn Mere's high wing as it migrates, at ${size.join(" by ")}`, async () => {
    const tab = await openWatched(size)
    const runs = [[386, 245], [1419, 279], [2451, 313]]
    await play(tab, "Dawn Mere", runs, 2864)
    const { seen, covered, fewestSwans } = await tab.run(watchFlight)
    assert.deepEqual(covered, [])
    assert.equal(fewestSwans, 4)
    for (const name of ["Greta", "Pip 40%", "Alba 50%", "Otto 60%"]) assert(seen.includes(name), name)

    await tab.click("All lakes")
    await play(tab, "Dawn Mere", runs, 2864)
    await tab.click("Skip")
    assert.deepEqual(await tab.texts(".results h2"), ["1,569 km"])
    await tab.close()
  })
}

// Between them these put a swan in every place, and end a round in every way. Gale Loch opens with
// the highest place taken, and Little Tarn with the lowest.
const departures = [
  ...[100, 200, 350, 500, 650, 750, 850, 950].map(tick => ({ lake: "Gale Loch", tick, isSentOff: true, swans: 9 })),
  { lake: "Little Tarn", tick: 850, isSentOff: true, swans: 8 },

  // Pip has missed, far above the flock.
  { lake: "Dawn Mere", runs: [[0, 375]], tick: 476, isSentOff: true, swans: 4 },
  { lake: "Dawn Mere", tick: 7000, swans: 4 },
  { lake: "Little Tarn", runs: [[383, 284], [1425, 191], [2455, 269], [3387, 229]], tick: 3716, swans: 8 },
  {
    lake: "Northern Light",
    runs: [[419, 279], [1456, 253], [2386, 245], [3451, 316], [4491, 251], [5390, 193], [6486, 316], [7420, 255]],
    tick: 7775,
    swans: 9,
  },
]

const windows = [[560, 320], [844, 390], [320, 560], [1280, 720], [560, 561], [390, 844], [750, 600]]

for (const [i, { lake, runs = [], tick, isSentOff, swans }] of departures.entries()) {
  for (const hasTouch of [false, true]) {
    const size = windows[(hasTouch ? i : i + 3) % windows.length]
    test(`nothing covers a flock that leaves ${lake} at tick ${tick}, at ${size.join(" by ")}`, async () => {
      const tab = await openWatched(size, { hasTouch })
      await play(tab, lake, runs, tick)
      if (isSentOff) {
        await tab.click("Set off now")
        await tab.wait(1)
      }

      assert.equal((await tab.texts(".odometer")).length, 1)
      const { covered, fewestSwans } = await tab.run(watchFlight)
      assert.deepEqual(covered, [])
      assert.equal(fewestSwans, swans)
      await tab.close()
    })
  }
}

// This runs in the page, for as long as the kilometers float.
async function watchFloating() {
  const [heights, beside, covered] = [[], new Set(), new Set()]
  const parts = [...document.querySelectorAll("h1, .goals li, button")].map(element => ({
    name: element.ariaLabel ?? element.textContent,
    box: element.getBoundingClientRect(),
  }))

  let words
  for (let floating; floating = painted.find(it => /^[+−]/.test(it.name)); await frame(11)) {
    words = floating.name
    heights.push(floating.box.y)
    for (const other of [...parts, ...painted].filter(it => it !== floating && it.name !== "a swan")) {
      beside.add(other.name.replace("%", ""))
      if (overlap(floating.box, other.box)) covered.add(other.name)
    }
  }

  return { words, heights, beside: [...beside], covered: [...covered] }
}

for (const size of [[1280, 720], [568, 320]]) {
  test(`Pip's kilometers float up clear of the gaps' figures, at ${size.join(" by ")}`, async () => {
    const tab = await openWatched(size)
    await play(tab, "Dawn Mere", [[385, 209]], 694)
    const { words, heights, beside, covered } = await tab.run(watchFloating)
    assert.equal(words, "+207 km")
    assert.deepEqual(covered, [])
    assert(beside.includes("40") && beside.includes("50"))
    assert(heights.length > 165 && heights.at(-1) < heights[0])
    await tab.close()
  })
}

// Liv takes each place in turn, and leaves Bjorn with crosses. Bruno runs for longer, so he joins
// nearer the turn, and leaves Dot with a warning.
const livsRuns = [[385, 261], [387, 225], [419, 279], [424, 207], [453, 297], [461, 189], [486, 315], [497, 171]]
const joins = [
  ...livsRuns.map(run => ({ lake: "Northern Light", runs: [run] })),
  ...[[2418, 284], [2455, 269]].map(run => ({ lake: "Little Tarn", runs: [[383, 284], [1386, 245], run] })),
]

for (const { lake, runs } of joins) {
  const [start, held] = runs.at(-1)
  test(`the kilometers cover no figure, mark or button after ${start} for ${held} on ${lake}`, async () => {
    // The figures are at their largest, for the picture's size, in the smallest window.
    for (const size of [[560, 320], [1280, 720]]) {
      const tab = await openWatched(size, { hasTouch: true })
      await play(tab, lake, runs, start + held + 100)
      const { beside, covered } = await tab.run(watchFloating)
      assert.deepEqual(covered, [])
      assert(beside.includes("a mark"))
      await tab.close()
    }
  })
}
