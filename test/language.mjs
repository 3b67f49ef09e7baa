#!/usr/bin/env node
// Opens the site from a subfolder of a plain host, and sees which language it's in.
import assert from "node:assert/strict"
import { setTimeout as sleep } from "node:timers/promises"
import { until, with_browser } from "./support/chromium.mjs"

const titles = { en: "Which Leaf Joins Which", ar: "أي ورقة تتصل بأي ورقة", elsewhere: "Elsewhere" }

// The tab must come to show this page, and stay on it.
async function expect_page(tab, page, what) {
  const title = async () => (await tab.texts("h1"))[0]
  await until(`${page}: ${what}`, async () => await title() == titles[page])
  await sleep(300)
  assert.equal(await until("a page", title), titles[page], `didn't stay on ${page}: ${what}`)
}

// Each address, and its language if it has one of its own. The rest follow the last choice.
const addresses = [
  [""],
  ["index.ar.html?lang=ar", "ar"],
  [""],
  ["index.html?lang=en", "en"],
  ["index.html"],
  ["index.ar.html", "ar"],
  ["?from=mail#top"],
]

// Presses Back for -1, or Forward for 1.
async function go(tab, steps) {
  const { currentIndex, entries } = await until("the history", () => tab.send("Page.getNavigationHistory"))
  await tab.send("Page.navigateToHistoryEntry", { entryId: entries[currentIndex + steps].id })
}

async function choose_and_come_back({ site, elsewhere, open_tab }) {
  async function arrive(address, page, what) {
    const tab = await open_tab(elsewhere)
    await tab.visit(site + address)
    await expect_page(tab, page, `opening "${address}" ${what}`)
    return tab
  }

  let chosen = "en"
  for (const [what, next] of [["with no choice", "ar"], ["after العربية", "en"], ["after English", "ar"]]) {
    // Opening an address chooses nothing, and Back leaves the site for good.
    for (const [address, language = chosen] of addresses) {
      const tab = await arrive(address, language, what)
      await go(tab, -1)
      await expect_page(tab, "elsewhere", `Back from "${address}" ${what}`)
      await tab.send("Page.close")
    }

    // Back and Forward show each page as it was, and choose nothing either.
    const tab = await arrive("", chosen, what)
    await tab.click(".language")
    await expect_page(tab, next, `pressing the link ${what}`)
    for (const [steps, page] of [[-1, chosen], [1, next], [-1, chosen], [-1, "elsewhere"]]) {
      await go(tab, steps)
      await expect_page(tab, page, `going ${steps} from the link ${what}`)
    }

    await tab.send("Page.close")
    chosen = next
  }
}

async function keep_progress_and_start_over({ site, open_tab }) {
  const first = await open_tab(site)
  await first.become_secure()
  await first.visit(site)
  await first.open_desk()
  await first.enter_book("10x6, 8-3")
  await first.click(".language")
  await expect_page(first, "ar", "pressing العربية")

  // Only a learner who's still secure is shown this book.
  const tab = await open_tab(site)
  await expect_page(tab, "ar", "the site's own address, in a new tab")
  await tab.open_desk()
  assert.deepEqual(await tab.texts("#totals dd"), ["7", "67", "134"])
  for (const control of ["[role=tab]:nth-of-type(2)", ".totals button", "dialog .danger"]) {
    await sleep(600) // A quick second press would be ignored.
    await tab.click(control)
  }

  await until("Start over to erase", async () => (await tab.texts(".totals button")).length == 0)
  await expect_page(await open_tab(site), "ar", "the site's own address, after Start over")
}

// A page that Back returns to may have been kept as it was, or may be loaded again.
const outcomes = await Promise.allSettled([
  with_browser(choose_and_come_back),
  with_browser(choose_and_come_back, ["--disable-back-forward-cache"]),
  with_browser(keep_progress_and_start_over),
])

for (const { reason } of outcomes) if (reason) throw reason
