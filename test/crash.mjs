#!/usr/bin/env node
// Kills the browser, and looks for what had been saved five seconds before.
import { becomes, inBrowser, sleep } from './browser.mjs'

const routes = ['EEEE', 'NNEEEE', 'NNNSWWWW', 'EENNEES', 'WWWEEESWWW', 'NNNEEEE']

async function playAndCrash(browser) {
  const tab = await browser.open('/')
  for (const [i, route] of routes.entries()) {
    await tab.shows('.titles small', `${i + 1} of 20`)
    await tab.walk(route)
    await tab.click('Next desert')

    // Chromium writes its first saves to disk after five seconds, and the rest a minute later.
    if (i === 0) await sleep(6000)
  }

  await tab.click('Map')
  await tab.click('18. ')
  await tab.shows('.titles small', '18 of 20')
  await tab.walk('EE')
  for (const control of ['Map', 'Draw your own', 'Palm', 'Column 1, row 1']) await tab.click(control)
  await tab.run(() => {
    const canteen = document.querySelector('select')
    canteen.value = '12'
    for (const type of ['input', 'change']) canteen.dispatchEvent(new Event(type, { bubbles: true }))
  })
  await sleep(5000)
  await browser.kill()
}

await inBrowser('bests, a walk and a drawing outlast a crash', async browser => {
  await playAndCrash(browser)
  const tab = await browser.open('/?desert=18')
  await tab.shows('.taken, .canteen', '22 sips left | 2 steps taken', 2000)
  await tab.click('Map')
  await tab.shows('.total', '18 of 60 stars')
  await tab.click('Draw your own')
  await tab.shows('option:checked', '12')
  await becomes(() => tab.run(() => document.querySelector('#cell-0-0').ariaDescription), 'Palm')
})

await inBrowser('after a crash, the game reopens at the first desert that is left', async browser => {
  await playAndCrash(browser)
  const tab = await browser.open('/')
  await tab.shows('.titles small', '7 of 20')
})

await inBrowser('a walk that has come back from one crash outlasts the next', async browser => {
  for (const taken of [0, 2]) {
    const tab = await browser.open('/?desert=18')
    await tab.shows('.taken, .canteen', `${24 - taken} sips left | ${taken} steps taken`)
    await tab.walk('EE')
    await sleep(5000)
    await browser.kill()
  }

  const tab = await browser.open('/?desert=18')
  await tab.shows('.taken, .canteen', '20 sips left | 4 steps taken')
})
