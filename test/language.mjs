#!/usr/bin/env node
// Opens the site from a subfolder of a plain host, and sees which language it's in.
import assert from "node:assert/strict"
import { setTimeout as sleep } from "node:timers/promises"
import { until, with_browser } from "./support/chromium.mjs"

const titles = { en: "Which Leaf Joins Which", ar: "أي ورقة تتصل بأي ورقة", elsewhere: "Elsewhere" }

// The tab must come to show this page, and stay on it.
async function expect_page(tab, page, what) {
  const shows_it = async () => (await tab.texts("h1"))[0] == titles[page]
  await until(`${page}: ${what}`, shows_it)
  await sleep(300)
  await tab.wait_for("h1")
  assert(await shows_it(), `didn't stay on ${page}: ${what}`)
}

await with_browser(async ({ site, elsewhere, open_tab }) => {
  const first = await open_tab(site)
  await expect_page(first, "en", "a new browser")
  await first.open_desk()
  await first.enter_book("10x6")
  await first.click(".language")
  await expect_page(first, "ar", "pressing العربية")

  const tab = await open_tab(elsewhere)
  await tab.visit(site)
  await expect_page(tab, "ar", "the site's own address, in a new tab")
  await tab.open_desk()
  assert.deepEqual(await tab.texts("#totals dd"), ["6", "60", "120"])
})
