#!/usr/bin/env node
// A page test's browser always agrees to copy, so this has Chromium refuse.
import { inBrowser, sleep } from './browser.mjs'

await inBrowser("a link that can't be copied is shown, unless it's the address", async browser => {
  const { origin } = browser
  await browser.send('Browser.setPermission', { origin, permission: { name: 'clipboard-write' }, setting: 'denied' })
  const tab = await browser.open('/?desert=1')
  await tab.click('Copy a link')
  await tab.shows('.toast span', "The link couldn't be copied, but it's in the address bar.")
  await tab.walk('EEEE')
  await tab.click('Copy this walk')

  // By then, any notice that goes by itself has gone.
  await sleep(15_000)
  await tab.shows('.toast span', `The link couldn't be copied. It's ${origin}/?desert=1&walk=EEEE`, 0)
})
