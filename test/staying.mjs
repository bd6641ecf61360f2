#!/usr/bin/env node
// If the drill couldn't be saved, the browser asks before she leaves, and she may choose to stay.
import assert from 'node:assert/strict'
import { setTimeout as sleep } from 'node:timers/promises'
import { withChromium } from './support/chromium.mjs'

const link = '/?exercise=single-trip&seed=5'

const followLink = tab => tab.click('Link to this drill')
const isSwitchOn = tab => tab.run('document.querySelector("[role=switch]").checked')

// This stalls the page, so the drill's clock mustn't be running.
function fillStorage(tab) {
  return tab.run(`for (let size = 2 ** 23, filler = ''; size >= 1; size /= 2) {
    try { sessionStorage.filler = filler + 'x'.repeat(size) } catch { continue }
    filler = sessionStorage.filler
  }`)
}

async function unsavedRecord(open) {
  const tab = await open('/')
  await tab.run('sessionStorage.clear()')
  await fillStorage(tab)
  await tab.visit('/?seed=5')
  await tab.click('A plant may fail')
  await tab.click('Start the drill')
  await tab.shows('0:03')
  await tab.endDrill()
  return tab
}

async function stay(tab, leave) {
  const saved = () => tab.run('[sessionStorage.drill, sessionStorage.switch]')
  const look = async () => [await tab.address(), await tab.screen(), await saved()]
  const [before, asked] = [await look(), tab.asked]
  tab.agrees = false
  await leave(tab)
  await tab.until('the question', () => tab.asked > asked)

  // This gives the page time to do what it shouldn't.
  await sleep(300)
  assert.deepEqual(await look(), before)
  assert.equal(tab.asked, asked + 1)
}

const waysOut = [
  tab => tab.run('location.reload()'),
  tab => tab.run('history.back()'),
  tab => tab.run('location.assign("?seed=6")'),
]

await withChromium(async open => {
  let tab = await unsavedRecord(open)
  await stay(tab, followLink)
  await tab.click('Back to the briefing')
  await tab.shows('Start the drill')
  assert.equal(await isSwitchOn(tab), true)

  tab = await unsavedRecord(open)
  await stay(tab, followLink)
  tab.agrees = true
  await tab.move(() => followLink(tab))
  await tab.shows('Start the drill')
  assert.deepEqual([await tab.address(), await isSwitchOn(tab), tab.asked], [link, false, 2])

  // However she was leaving, staying changes nothing. Here the storage fills up in mid-drill, under
  // the record's own link, so there's an earlier save to lose too.
  tab = await open('/')
  await tab.visit(link)
  await tab.click('A plant may fail')
  await tab.click('Start the drill')
  await tab.click('Pause')
  await tab.shows('Resume')
  await fillStorage(tab)
  await tab.click('Resume')
  await tab.click('Pause')
  await tab.shows('Resume')
  for (const leave of waysOut) await stay(tab, leave)
  await tab.endDrill()
  for (const leave of [...waysOut, followLink, ...waysOut]) await stay(tab, leave)

  // Nor does that save come back in place of the link's briefing.
  tab.agrees = true
  await tab.move(() => followLink(tab))
  await tab.shows('Start the drill')
  assert.equal(await isSwitchOn(tab), false)
})
