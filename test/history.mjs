#!/usr/bin/env node
// Goes Back and Forward to pages that the browser has kept alive in its cache.
import assert from 'node:assert/strict'
import { inBrowser } from './browser.mjs'

const gauges = '.canteen, .taken'

// The browser may drop any one page from its cache, and then loads it afresh.
let cachedPages = 0

await inBrowser('Back shows the kept walk, and the next step adds to it', async browser => {
  const tab = await browser.open('/?desert=18')
  await tab.shows('.titles small', '18 of 20')
  await tab.walk('E')
  await tab.visit('/?desert=18&walk=EEEESSSNNNWWWWSEENW')
  await tab.click('Back to my walk')
  await tab.shows(gauges, '23 sips left | 1 step taken')
  await tab.walk('EEESSSNNNWW')
  await tab.go(-1)
  await tab.go(-1)
  cachedPages += await tab.wasCached()
  await tab.shows(gauges, '12 sips left | 12 steps taken')
  await tab.walk('S')
  await tab.reload()
  await tab.shows(gauges, '11 sips left | 13 steps taken')
})

await inBrowser('every page in the history shows the kept walk and the map, either way', async browser => {
  const sips = { 2: 12, 18: 24 }
  const taken = { 2: 0, 18: 0 }
  const steps = count => `${count} step${count === 1 ? '' : 's'}`
  const tab = await browser.open('/?desert=2')

  // Each step leaves the desert's other page out of date.
  async function lookAndStep(stop) {
    await tab.shows('.titles small', `${stop} of 20`)
    await tab.shows(gauges, `${sips[stop] - taken[stop]} sips left | ${steps(taken[stop])} taken`)
    await tab.walk('EW'[taken[stop]++ % 2])
  }

  await lookAndStep(2)
  for (const stop of [18, 2, 18]) {
    await tab.visit(`/?desert=${stop}`)
    await lookAndStep(stop)
  }

  await tab.visit('/?desert=1')
  await tab.shows(gauges, '9 sips left | 0 steps taken')
  await tab.walk('EEEE')
  for (const [way, stop] of [[-1, 18], [-1, 2], [-1, 18], [-1, 2], [1, 18], [1, 2], [1, 18]]) {
    await tab.go(way)
    cachedPages += await tab.wasCached()
    await lookAndStep(stop)
  }

  await tab.click('Map')
  await tab.shows('.total', '3 of 60 stars')
  await tab.shows('.progress', `${steps(taken[2])} in | ${steps(taken[18])} in`)

  // A walk that had arrived resumes at its start.
  await tab.go(1)
  await tab.shows(gauges, '9 sips left | 0 steps taken')
})

console.log(`${cachedPages} pages came from the cache`)
assert(cachedPages > 0, 'so nothing was tested')
