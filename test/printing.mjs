#!/usr/bin/env node
// Prints Desk's list in Chromium, and reads the paper. It must have every scan and every mark of a
// loss, once and in order, however printing starts and wherever the list is scrolled.
import assert from "node:assert/strict"
import { until, with_browser } from "./support/chromium.mjs"
import { read_pages } from "./support/printout.mjs"

const scans = (first, last) => Array.from({ length: last - first + 1 }, (_, i) => `${first + i}`)

// What's under the columns' headings on each page: a scan's number for each row, and for any other
// line, the numbers in it.
function rows_on(pdf, language) {
  return read_pages(pdf).flatMap(page => {
    const lines = page.map(line => language == "ar" ? line.toReversed() : line)
    const headings = lines.findIndex(line => line.length >= 5 && !/\d/.test(line.join("")))
    const rows = lines.slice(headings + 1)
    assert(headings >= 0 && rows.length > 0, "a page has no part of the list")
    return rows.map(row => /^\d+$/.test(row[0]) ? row[0] : `mark ${row.join(" ").match(/\d+/g)}`)
  })
}

// `far` is a page that's a long way down the list, and `far_scan` is its scan.
const plain = { quires: "10x6", rows: scans(1, 120), far: "55v", far_scan: 110 }
const cut = { quires: "10x6, 8-3", rows: [...scans(1, 124), "mark 62,63", ...scans(125, 134)], far: "40r", far_scan: 79 }
const long = { quires: "10x30", rows: scans(1, 600), far: "150r", far_scan: 299 }
const largest = { quires: "10x99, 8+1", covers: 20, rows: scans(1, 2038), far: "999v", far_scan: 2018 }
const short = { quires: "4-1, 4-4", rows: ["mark 1", ...scans(1, 12), "mark 6"], far: "6v", far_scan: 12 }

const starts = {
  button: tab => tab.click("#totals button"),
  browser: tab => tab.run(() => { setTimeout(print) }),
}

// The scans whose rows can be seen in the list on the screen, which draws just those and a few more.
const in_sight = tab => tab.run(() => {
  const lists = document.querySelectorAll(".shots"), rows = [...document.querySelectorAll(".shot")]
  if (lists.length > 1 || rows.length > 100) return null
  const { top, bottom } = lists[0].getBoundingClientRect()
  const seen = rows.filter(row => top < row.getBoundingClientRect().top && row.getBoundingClientRect().top < bottom)
  return seen.map(row => Number(row.cells[0].textContent))
})

async function go_to(tab, query, scan) {
  await tab.type("#finder input", query)
  await until(`the list to go to ${query}`, async () => (await in_sight(tab))?.includes(scan))
}

function try_printing(language, books) {
  return with_browser(async ({ site, open_tab, take_printout }) => {
    const tab = await open_tab(site)
    await tab.become_secure()
    await tab.visit(language == "ar" ? `${site}index.ar.html` : site)
    await tab.open_desk()
    for (const [book, plan] of books) {
      await tab.enter_book(book.quires, book.covers)
      let scan_in_sight = 1
      await go_to(tab, "1", 1)
      for (const step of plan.split(" ")) {
        const what = `${book.quires} in ${language}, at "${step}" of "${plan}"`
        if (step == "scroll") {
          await go_to(tab, book.far, scan_in_sight = book.far_scan)
          continue
        }

        await starts[step](tab)
        assert.deepEqual(rows_on(await take_printout(), language), book.rows, what)
        await until(`the list to be as it was: ${what}`, async () => (await in_sight(tab))?.includes(scan_in_sight))
      }
    }

    await go_to(tab, "2", 2)
  })
}

const outcomes = await Promise.allSettled(["en", "ar"].map(language => try_printing(language, [
  [plain, "button button browser"],
  [cut, "browser button scroll browser button"],
  [short, "button"],
  [long, "scroll button browser"],
  [largest, language == "en" ? "scroll button" : "button"],
])))

for (const { reason } of outcomes) if (reason) throw reason
