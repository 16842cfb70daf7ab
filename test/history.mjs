#!/usr/bin/env node
// Goes Back and Forward to pages that the browser has kept alive in its cache.
import assert from 'node:assert/strict'
import { inBrowser } from './browser.mjs'

const gauges = '.canteen, .taken'

await inBrowser('Back shows the kept walk, and the next step adds to it', async browser => {
  const tab = await browser.open('/?desert=18')
  await tab.shows('.titles small', '18 of 20')
  await tab.walk('E')
  await tab.run(() => { window.isCached = true })
  await tab.visit('/?desert=18&walk=EEEESSSNNNWWWWSEENW')
  await tab.click('Back to my walk')
  await tab.shows(gauges, '23 sips left | 1 step taken')
  await tab.walk('EEESSSNNNWW')
  await tab.go(-1)
  await tab.go(-1)
  assert(await tab.run(() => window.isCached), 'the page was loaded afresh, so this tests nothing')
  await tab.shows(gauges, '12 sips left | 12 steps taken')
  await tab.walk('S')
  await tab.reload()
  await tab.shows(gauges, '11 sips left | 13 steps taken')
})
