#!/usr/bin/env node
// A tab hears of another's save a few milliseconds late, which it never does in a page test.
import assert from "node:assert/strict"
import { test } from "node:test"
import { setTimeout as sleep } from "node:timers/promises"
import { with_browser } from "./driver/chromium.mjs"
import { start_walk, stone, wolf } from "./driver/tales.mjs"

test("two tabs that win at the same moment keep both prizes", () => with_browser(async open_tab => {
  const tabs = [await open_tab("/"), await open_tab("/")]
  for (const [i, tale] of [wolf, stone].entries()) {
    await tabs[i].press("Tales", tale.title)
    await start_walk(tabs[i], tale)
    await tabs[i].press("Pause")
  }

  await Promise.all(tabs.map(tab => tab.press("Skip to the end")))
  await sleep(1000)
  for (const tab of tabs) {
    await tab.reload()
    assert.deepEqual(await tab.texts("nav small"), ["2/7"])
  }
}))
