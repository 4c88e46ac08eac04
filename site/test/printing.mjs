#!/usr/bin/env node
// Every printed page says whose list it is, and only a list's last page says that it has ended.
import assert from "node:assert/strict"
import { papers, withTab } from "./paper.mjs"

const lists = ["Stage left", "Stage right", "Sound desk"]
const has = (page, words) => page.includes(words.replaceAll(" ", ""))

// Returns whose each page is.
function checkPages(pages) {
  const owners = pages.map((page, at) => {
    const named = lists.filter(name => has(page, name))
    assert(has(page, "Ports of Call") && named.length === 1, `Whose is page ${at + 1}? ${page}`)
    return named[0]
  })
  assert.deepEqual(pages.map(page => has(page, "End of list")), owners.map((name, at) => name !== owners[at + 1]))
  return owners
}

// Does the steps to the sample, and prints it on each of the sizes of paper.
async function printed(tab, steps, sizes = Object.values(papers)) {
  await tab.open()
  await steps()
  await tab.click("Cue lists")
  const all = []
  for (const paper of sizes) all.push(checkPages(await tab.print(paper)))
  return all
}

await withTab(async tab => {
  for (const owners of await printed(tab, async () => {})) assert.deepEqual(owners, lists.slice(0, 2))

  const withDeadMic = await printed(tab, async () => {
    await tab.click("Set-up")
    await tab.click("Mic 5 is working")
  })
  for (const owners of withDeadMic) assert.deepEqual([...new Set(owners)], lists.slice(0, 2))

  const withUnderstudy = await printed(tab, async () => {
    await tab.click("Agree this plot")
    await tab.click("Someone's sick")
    await tab.choose("Amara")
    await tab.click("Celeste")
  })
  for (const owners of withUnderstudy) assert.deepEqual([...new Set(owners)], lists)

  // Shorter paper moves the breaks, so that they fall in every section of all three lists.
  const lengths = Array.from({ length: 29 }, (_, at) => [8.5, 4 + at / 4])
  const withLongLists = await printed(tab, async () => {
    await tab.click("Agree this plot")
    await tab.click("Set-up")
    for (const mic of [1, 2, 5]) await tab.click(`Mic ${mic} is working`)
    await tab.click("Skip tonight: Sirens")
  }, lengths)
  for (const list of lists) assert(withLongLists[0].filter(owner => owner === list).length > 1)

  // A browser doesn't repeat a heading that's too tall, and this one names a full crew.
  await printed(tab, async () => {
    await tab.click("Set-up")
    await tab.click("Mic 5 is working")
    for (let count = 3; count <= 8; count++) {
      await tab.click("Add a dresser")
      await tab.enter("Name of Dresser", `${count}`.padEnd(60, " WWWWWWWWWWWWWWWWWWWWWWWWWWWWW"))
    }
  }, [...Object.values(papers), [11, 8.5], [5.83, 8.27]])
})
