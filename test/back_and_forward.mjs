#!/usr/bin/env node
// A browser may bring a page back without reloading it, which a page test's `back` never does.
import assert from "node:assert/strict"
import { test } from "node:test"
import { setTimeout as sleep } from "node:timers/promises"
import { with_browser } from "./driver/chromium.mjs"
import { dice } from "./driver/dice.mjs"
import { heron, start_walk, stone, wolf } from "./driver/tales.mjs"

const heading = async tab => (await tab.texts(".prompt h2"))[0]

async function go(tab, pages) {
  assert.ok(await tab.go(pages), "the page was reloaded, so this tests nothing")
}

async function story(tab) {
  await tab.press("Story")
  const told = await tab.texts(".storybook")
  await tab.press("Close")
  return told
}

async function make_six_moves_after_a_link(open_tab) {
  const tab = await open_tab("/")
  await tab.press("Tales", "The Water of Life")
  await tab.visit("/?fireside=412")
  await tab.press("Tales", "The Water of Life", "Send Agnes out", "Pocket the poisoned apple")
  await tab.press("Pocket the coin", "Walk on", "Walk on", "Drop the coin")
  await tab.press("Send Bruno out", "Walk on")
  return tab
}

test("Back shows the moves that were made since", () => with_browser(async open_tab => {
  const tab = await make_six_moves_after_a_link(open_tab)
  const six_moves = await story(tab)
  for (const come_back of [() => go(tab, -1), () => tab.reload()]) {
    await come_back()
    assert.equal(await heading(tab), "Bruno at the crossroads")
    assert.deepEqual(await story(tab), six_moves)
  }
}))

test("Forward shows what was taken back since", () => with_browser(async open_tab => {
  const tab = await make_six_moves_after_a_link(open_tab)
  await go(tab, -1)
  await tab.press("Undo")
  for (const come_back of [() => go(tab, 1), () => tab.reload()]) {
    await come_back()
    assert.equal(await heading(tab), "Bruno at the orchard")
  }
}))

test("a walk that was running comes back paused, and wins nothing", () => with_browser(async open_tab => {
  const tab = await open_tab("/")
  await start_walk(tab, wolf)
  await tab.press("Pause", ...Array(8).fill("Next"), "Play")
  await tab.visit("/?fireside=412")
  await go(tab, -1)
  await sleep(3000)
  assert.deepEqual(await tab.texts(".narration"), ["Pip skipped over the bridge."])
  assert.deepEqual(await tab.texts("nav small, .pace > :first-child"), ["0/7", "Play"])
}))

test("Back stays on a finished tale, afresh, where a reload goes on", () => with_browser(async open_tab => {
  const tab = await open_tab("/")
  await start_walk(tab, wolf)
  await tab.press("Skip to the end")
  await tab.visit("/?fireside=412")
  await go(tab, -1)
  assert.equal(await heading(tab), "The first two always fail")
  await tab.reload()
  assert.equal(await heading(tab), stone.title)
}))

test("a telling that couldn't be saved comes back too", () => with_browser(async open_tab => {
  const tab = await open_tab("/")
  await tab.run(() => { Storage.prototype.setItem = () => { throw new Error("full") } })
  await tab.press("Send Agnes out", "Walk on")
  await tab.visit("/?fireside=412")
  await go(tab, -1)
  assert.equal(await heading(tab), "Agnes at the wood")
}))

test("Back from another site shows what another tab did meanwhile", () => with_browser(async open_tab => {
  const tab = await open_tab("/")
  await tab.press("Tales")
  await tab.visit(tab.origin.replace("127.0.0.1", "localhost"))
  const other = await open_tab("/")
  await other.press("Send Agnes out", "Walk on", "Tales", stone.title)
  await start_walk(other, stone)
  await other.press("Skip to the end")
  await go(tab, -1)
  assert.equal(await heading(tab), "Agnes at the wood")
  assert.deepEqual(await tab.texts("nav small, button:has(.half-told) b"), ["1/7", `1. ${wolf.title}`])
}))

const tales = [wolf, stone, heron]

// Each step leaves Pip standing still, and the last one wins.
function steps_to_win({ agnes, bruno }) {
  const elders = [["Send Agnes out", ...agnes], ["Send Bruno out", bruno[0]], bruno.slice(1)]
  return [...elders, ["Send Pip out", "Pause", "Next"], ["Skip to the end"]].filter(step => step.length)
}

const pick = (tab, tale) => tale.link ? tab.visit(tale.link) : tab.press("Tales", tale.title)

async function tale_on(tab) {
  const [title] = await tab.texts(".tale-title")
  return tales.find(tale => title.includes(tale.title))
}

const all_that_is_said = tab => tab.texts(".prompt :is(h2, button), .narration, .cast, .road, .in-view h3")

const all_that_is_saved = tab => tab.run(() => ({ ...localStorage, "last-on": "" }))

for (const seed of [1, 2, 3]) {
  test(`wherever Back and Forward lead, a tale is as it was left (${seed})`, async () => {
    // What each tale shows after each step, in a browser that never leaves it.
    const expected = new Map()
    await with_browser(async open_tab => {
      const stayer = await open_tab("/")
      for (const tale of tales) {
        await pick(stayer, tale)
        expected.set(tale, [])
        for (const step of steps_to_win(tale)) {
          expected.get(tale).push(await all_that_is_said(stayer))
          await stayer.press(...step)
        }
      }
    })

    await with_browser(async open_tab => {
      const roll = dice(seed)
      const steps_taken = new Map(tales.map(tale => [tale, 0]))
      const won = new Set()

      // The history has two pages on each kind of tale.
      const tab = await open_tab("/")
      for (const address of [heron.link, "/"]) await tab.visit(address)
      await pick(tab, wolf)
      await tab.visit(heron.link)
      const pages = 4
      let page = pages - 1
      for (let turn = 0; turn < 30; turn++) {
        if (roll(5) === 0) await pick(tab, [wolf, stone][roll(2)])
        const played = await tale_on(tab)
        const steps = steps_to_win(played)
        for (const step of steps.slice(steps_taken.get(played)).slice(0, roll(4))) {
          await tab.press(...step)
          steps_taken.set(played, (steps_taken.get(played) + 1) % steps.length)
          if (steps_taken.get(played) === 0) won.add(played)
        }

        // Looking along the road is no part of a telling.
        if (roll(3) === 0) await tab.press("Turn the tree on")
        const saved = await all_that_is_saved(tab)
        const next = (page + 1 + roll(pages - 1)) % pages
        await go(tab, next - page)
        page = next

        const tale = await tale_on(tab)
        const said = expected.get(tale)[steps_taken.get(tale)]
        assert.deepEqual(await all_that_is_said(tab), said)
        assert.deepEqual(await all_that_is_saved(tab), saved)
        assert.deepEqual(await tab.texts("nav small"), [`${won.has(wolf) + won.has(stone)}/7`])
        assert.deepEqual(await tab.texts(".badge"), tale === heron && won.has(heron) ? ["won"] : [])

        // Once one of the seven is finished, a reload goes on to another.
        if (steps_taken.get(tale) > 0 && roll(4) === 0) {
          await tab.reload()
          assert.deepEqual(await all_that_is_said(tab), said)
        }
      }

      assert.ok(won.size > 0, "no telling was finished, so this tests too little")
    })
  })
}
