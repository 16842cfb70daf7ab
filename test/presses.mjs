#!/usr/bin/env node
// A page test's double click is always quick, but a player may have set theirs to be slow.
import { inBrowser, sleep } from './browser.mjs'

await inBrowser('a slow double click that closes a dialog takes no step', async browser => {
  const tab = await browser.open('/?desert=18')
  await tab.shows('.titles small', '18 of 20')
  const pad = await tab.run(() => document.querySelector('.pad .east').getBoundingClientRect().toJSON())
  const spots = [{ x: 60, y: 400 }, { x: pad.x + pad.width / 2, y: pad.y + pad.height / 2 }]

  async function doubleClick(spot) {
    for (const clickCount of [1, 2]) {
      for (const type of ['mousePressed', 'mouseReleased']) {
        await tab.send('Input.dispatchMouseEvent', { type, button: 'left', clickCount, ...spot })
      }
      await sleep(800)
    }
  }

  for (const spot of spots) {
    await tab.click('How to play')
    await tab.shows('dialog h2', 'How to play')
    await doubleClick(spot)
    await tab.shows('dialog, .taken', '0 steps taken')
  }

  for (const spot of spots) await doubleClick(spot)
  await tab.shows('.taken', '4 steps taken')
})
