#!/usr/bin/env node
// What reaches the screen with no graphics acceleration. A page test can only read the markup.
import assert from "node:assert/strict"
import { test } from "node:test"
import { with_browser } from "./driver/chromium.mjs"
import { dice } from "./driver/dice.mjs"

const are_alike = (color, other) => [0, 1, 2].every(i => Math.abs(color[i] - other[i]) <= 24)

// How much of the box round one of the folk's shapes has that shape's color.
async function share_drawn(tab, picture, fill) {
  const box = await tab.run(
    fill => document.querySelector(`[data-folk] [fill="${fill}"]`).getBoundingClientRect().toJSON(),
    fill,
  )

  const color = Buffer.from(fill.slice(1), "hex")
  let found = 0
  for (let y = Math.ceil(box.top); y < box.bottom; y++) {
    for (let x = Math.ceil(box.left); x < box.right; x++) found += are_alike(picture.color_at(x, y), color)
  }

  return found / (box.width * box.height)
}

test("the sleeping giant lies across the road, under his Zzz", () => with_browser(async open_tab => {
  const tab = await open_tab("/")
  await tab.reduce_motion()
  for (const [title, place] of [["A Sympathetic Ear", "Meadow"], ["The Water of Life", "Cliff"]]) {
    await tab.press("Tales", title, `Look at the ${place}`)
    for (const size of [[1280, 800], [1366, 768], [1440, 900], [1920, 1080]]) {
      await tab.resize(...size)
      await tab.settle()
      assert.deepEqual(await tab.texts("[data-folk] text"), ["Zzz"])
      const picture = await tab.picture()
      for (const [part, fill] of [["tunic", "#8a6aa8"], ["balloon", "#fffaec"]]) {
        const share = await share_drawn(tab, picture, fill)
        assert.ok(share > 0.3, `in ${title} at ${size}, his ${part} fills ${share} of its box`)
      }
    }
  }
}))

// Takes a picture of just these elements, with nothing behind them.
async function picture_of(tab, selector) {
  const rules = `html { visibility: hidden; background: none !important } ${selector} { visibility: visible }`
  await tab.run(rules => document.head.appendChild(document.createElement("style")).append(rules), rules)
  await tab.send("Emulation.setDefaultBackgroundColorOverride", { color: { r: 0, g: 0, b: 0, a: 0 } })
  const picture = await tab.picture()
  await tab.run(() => document.head.lastChild.remove())
  return picture
}

// The parts of the stage, from front to back. No part reaches behind one that comes after it.
const parts = [".cutout, .crank, .stage > .full:last-child", ".wall", ".floor"]

// Wherever a part is solid and nothing is in front of it, the stage has to show it.
async function check_nothing_is_lost(tab, where) {
  const whole = await tab.picture()
  const in_front = []
  for (const part of parts) {
    const alone = await picture_of(tab, part)
    let [solid, lost] = [0, 0]
    for (let y = 0; y < whole.height; y += 2) {
      for (let x = 0; x < whole.width; x += 2) {
        const color = alone.color_at(x, y)
        if (color[3] < 255 || in_front.some(other => other.color_at(x, y)[3] > 0)) continue
        solid++
        lost += !are_alike(whole.color_at(x, y), color)
      }
    }

    assert.ok(solid > 100, `${where}: "${part}" isn't drawn even by itself`)
    assert.ok(lost <= solid / 200, `${where}: ${lost} of ${solid} points of "${part}" are lost`)
    in_front.push(alone)
  }
}

test("no piece of any scene is lost, in any window, however it's scrolled", () => with_browser(async open_tab => {
  const roll = dice(1)
  const tab = await open_tab("/")
  await tab.reduce_motion()
  for (let scene = 0; scene < 30; scene++) {
    const size = roll(3) ? [320 + roll(1300), 360 + roll(700)] : [320 + roll(600), 360 + roll(400), 2]
    const [number, turns, percent_above] = [1 + roll(900), roll(5), roll(2) * roll(50)]
    await tab.resize(...size)
    await tab.visit(`/?fireside=${number}`)
    await tab.press(...Array(turns).fill("Turn the tree on"))
    await tab.run(percent_above => {
      const { top, height } = document.querySelector(".stage").getBoundingClientRect()
      scrollBy(0, top + height * percent_above / 100)
    }, percent_above)
    await tab.settle()
    await check_nothing_is_lost(tab, `tale ${number}, turned ${turns} times, at ${size}, ${percent_above}% above`)
  }
}))
