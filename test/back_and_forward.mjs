#!/usr/bin/env node
// A browser may bring a page back without reloading it, which a page test's `back` never does.
import assert from "node:assert/strict"
import { test } from "node:test"
import { with_browser } from "./driver/chromium.mjs"

const heading = async tab => (await tab.texts(".prompt h2"))[0]

async function go(tab, pages) {
  assert.ok(await tab.go(pages), "the page was reloaded, so this tests nothing")
}

async function story(tab) {
  await tab.press("Story")
  const told = await tab.texts(".storybook")
  await tab.press("Close")
  return told
}

async function make_six_moves_after_a_link(open_tab) {
  const tab = await open_tab("/")
  await tab.press("Tales", "The Water of Life")
  await tab.visit("/?fireside=412")
  await tab.press("Tales", "The Water of Life", "Send Agnes out", "Pocket the poisoned apple")
  await tab.press("Pocket the coin", "Walk on", "Walk on", "Drop the coin")
  await tab.press("Send Bruno out", "Walk on")
  return tab
}

test("Back shows the moves that were made since", () => with_browser(async open_tab => {
  const tab = await make_six_moves_after_a_link(open_tab)
  const six_moves = await story(tab)
  for (const come_back of [() => go(tab, -1), () => tab.reload()]) {
    await come_back()
    assert.equal(await heading(tab), "Bruno at the crossroads")
    assert.deepEqual(await story(tab), six_moves)
  }
}))

test("Forward shows what was taken back since", () => with_browser(async open_tab => {
  const tab = await make_six_moves_after_a_link(open_tab)
  await go(tab, -1)
  await tab.press("Undo")
  for (const come_back of [() => go(tab, 1), () => tab.reload()]) {
    await come_back()
    assert.equal(await heading(tab), "Bruno at the orchard")
  }
}))
