#!/usr/bin/env node
// What reaches the screen with no graphics acceleration. A page test can only read the markup.
import assert from "node:assert/strict"
import { test } from "node:test"
import { with_browser } from "./driver/chromium.mjs"

const are_alike = (color, other) => [0, 1, 2].every(i => Math.abs(color[i] - other[i]) <= 24)

// How much of the box round one of the folk's shapes has that shape's color.
async function share_drawn(tab, picture, fill) {
  const box = await tab.run(
    fill => document.querySelector(`[data-folk] [fill="${fill}"]`).getBoundingClientRect().toJSON(),
    fill,
  )

  const color = Buffer.from(fill.slice(1), "hex")
  let found = 0
  for (let y = Math.ceil(box.top); y < box.bottom; y++) {
    for (let x = Math.ceil(box.left); x < box.right; x++) found += are_alike(picture.color_at(x, y), color)
  }

  return found / (box.width * box.height)
}

test("the sleeping giant lies across the road, under his Zzz", () => with_browser(async open_tab => {
  const tab = await open_tab("/")
  await tab.reduce_motion()
  for (const [title, place] of [["A Sympathetic Ear", "Meadow"], ["The Water of Life", "Cliff"]]) {
    await tab.press("Tales", title, `Look at the ${place}`)
    for (const size of [[1280, 800], [1366, 768], [1440, 900], [1920, 1080]]) {
      await tab.resize(...size)
      await tab.settle()
      assert.deepEqual(await tab.texts("[data-folk] text"), ["Zzz"])
      const picture = await tab.picture()
      for (const [part, fill] of [["tunic", "#8a6aa8"], ["balloon", "#fffaec"]]) {
        const share = await share_drawn(tab, picture, fill)
        assert.ok(share > 0.3, `in ${title} at ${size}, his ${part} fills ${share} of its box`)
      }
    }
  }
}))
