#!/usr/bin/env node
// Restarts the browser's graphics, and expects the page to look as it did, with nothing pressed.
import { becomes, inBrowser, sleep } from './browser.mjs'

async function openStill(browser) {
  const tab = await browser.open('/?desert=20')

  // With this, nothing shimmers, so two pictures can be compared.
  await tab.send('Emulation.setEmulatedMedia', { features: [{ name: 'prefers-reduced-motion', value: 'reduce' }] })

  // Only the canvases are shown, since the browser's own lettering may come back a shade different.
  await tab.run(() => {
    const styles = new CSSStyleSheet()
    styles.replaceSync('body * { visibility: hidden !important } canvas { visibility: visible !important }')
    document.adoptedStyleSheets = [styles]
  })
  await tab.shows('.titles small', '20 of 20')
  return tab
}

async function pictureOf(tab) { return (await tab.send('Page.captureScreenshot')).data }

async function settledPictureOf(tab) {
  await sleep(1500)
  return pictureOf(tab)
}

async function resetGraphics(browser, tab) {
  await tab.run(() => {
    window.isRestored = false
    addEventListener('contextrestored', () => { window.isRestored = true }, true)
  })
  await browser.send('Browser.crashGpuProcess')
  await becomes(() => tab.run(() => window.isRestored), true)
}

function comesToLookLike(tab, picture) {
  return becomes(async () => await pictureOf(tab) === picture ? 'as it was' : 'changed', 'as it was', 5000)
}

await inBrowser('the desert comes back', async browser => {
  const tab = await openStill(browser)
  const before = await settledPictureOf(tab)
  await resetGraphics(browser, tab)
  await comesToLookLike(tab, before)
  await tab.shows('.canteen', '22 sips left')
})

for (const controls of [['Map'], ['Map', 'Draw your own'], ['How to play']]) {
  await inBrowser(`every picture under "${controls.at(-1)}" comes back, open or not`, async browser => {
    const tab = await openStill(browser)
    const openSheet = async () => { for (const control of controls) await tab.click(control) }
    await tab.walk('WW')
    await openSheet()
    const before = await settledPictureOf(tab)
    await resetGraphics(browser, tab)
    await comesToLookLike(tab, before)
    await tab.click('Close')
    await resetGraphics(browser, tab)
    await openSheet()
    await comesToLookLike(tab, before)
  })
}
