#!/usr/bin/env node
// Back can show a page just as it was left. It must still show the drill as that now stands.
import assert from 'node:assert/strict'
import { withChromium } from './support/chromium.mjs'

const link = '/?exercise=short-notice&seed=7&fail=C60'

await withChromium(async open => {
  const tab = await open(link)
  await tab.click('Start the drill')
  await tab.click('Pause')
  await tab.shows('Resume')
  const desk = await tab.screen()
  await tab.visit('/')
  await tab.back()
  await tab.reload()
  assert.equal(await tab.screen(), desk)

  // She finishes it under the other address.
  await tab.visit('/')
  await tab.endDrill()
  const record = await tab.screen()
  await tab.back()
  await tab.until('her record', async () => await tab.screen() === record)
  assert.equal(await tab.address(), link)

  // She starts another, which the page that she goes Back to mustn't save over.
  await tab.visit('/?seed=8')
  await tab.click('Start the drill')
  await tab.shows('Confirm the loss')
  await tab.back()
  await tab.shows('Start the drill')
  await tab.visit('/?seed=8')
  await tab.shows('Resume')
})
