#!/usr/bin/env node
// Prints Desk's list in Chromium, and reads the paper. It must have every scan and every mark of a
// loss, once and in order, however printing starts and wherever the list is scrolled.
import assert from "node:assert/strict"
import { until, with_browser } from "./support/chromium.mjs"
import { read_pages } from "./support/printout.mjs"

const scans = (first, last) => Array.from({ length: last - first + 1 }, (_, i) => `${first + i}`)

// What's under the columns' headings on each page: a scan's number for each row, and for any other
// line, the numbers in it. There should be no page without rows.
function rows_on(pdf, language) {
  return read_pages(pdf).flatMap(page => {
    const lines = page.map(line => language == "ar" ? line.toReversed() : line)
    const headings = lines.findIndex(line => line.length >= 5 && !/\d/.test(line.join("")))
    const rows = lines.slice(headings + 1)
    if (headings < 0 || rows.length == 0) return ["a page with no part of the list"]
    return rows.map(row => /^\d+$/.test(row[0]) ? row[0] : `mark ${row.join(" ").match(/\d+/g)}`)
  })
}

// `far` is a page that's a long way down the list, and `far_scan` is its scan.
const plain = { quires: "10x6", rows: scans(1, 120), far: "55v", far_scan: 110 }
const cut = { quires: "10x6, 8-3", rows: [...scans(1, 124), "mark 62,63", ...scans(125, 134)], far: "40r", far_scan: 79 }
const long = { quires: "10x30", rows: scans(1, 600), far: "150r", far_scan: 299 }
const largest = { quires: "10x99, 8+1", covers: 20, rows: scans(1, 2038), far: "999v", far_scan: 2018 }
const short = { quires: "4-1, 4-4", rows: ["mark 1", ...scans(1, 12), "mark 6"], far: "6v", far_scan: 12 }

// Each way to start printing gives the printout.
const starts = {
  button: (tab, take_printout) => tab.click("#totals button").then(take_printout),
  script: (tab, take_printout) => tab.run(() => { setTimeout(print) }).then(take_printout),
  browser: async tab => Buffer.from((await tab.send("Page.printToPDF")).data, "base64"),
}

// The scans whose rows can be seen in the list on the screen, which draws just those and a few more.
const in_sight = tab => tab.run(() => {
  const rows = [...document.querySelectorAll(".shot")].filter(row => row.checkVisibility())
  if (rows.length > 100) return null
  const { top, bottom } = document.querySelector(".shots").getBoundingClientRect()
  const seen = rows.filter(row => top < row.getBoundingClientRect().top && row.getBoundingClientRect().top < bottom)
  return seen.map(row => Number(row.cells[0].textContent))
})

async function go_to(tab, query, scan) {
  await tab.type("#finder input", query)
  await until(`the list to go to ${query}`, async () => (await in_sight(tab))?.includes(scan))
  return scan
}

// Drags the scroll bar this much of the way down, past rows that have never been drawn.
async function drag(tab, share) {
  await tab.run(it => {
    const list = document.querySelector(".shots")
    list.scrollTop = it * list.scrollHeight
  }, share)
  return until("rows to come into sight", async () => (await in_sight(tab))?.[8])
}

// Each way to scroll the list gives a scan that's then in sight.
const scrolls = {
  type: (tab, book) => go_to(tab, book.far, book.far_scan),
  middle: tab => drag(tab, 0.4),
  end: tab => drag(tab, 1),
}

function try_printing(language, books) {
  return with_browser(async ({ site, open_tab, take_printout }) => {
    const tab = await open_tab(site)
    await tab.become_secure()
    await tab.visit(language == "ar" ? `${site}index.ar.html` : site)
    await tab.open_desk()
    for (const [book, plan] of books) {
      await tab.enter_book(book.quires, book.covers)
      let scan_in_sight = await go_to(tab, "1", 1)
      for (const step of plan.split(" ")) {
        if (step in scrolls) {
          scan_in_sight = await scrolls[step](tab, book)
          continue
        }

        const what = `${book.quires} in ${language}, at "${step}" of "${plan}"`
        const rows = rows_on(await starts[step](tab, take_printout), language)
        assert.deepEqual(rows, book.rows, `${what}, printed ${rows.join("; ")}`)
        await until(`the list to be as it was: ${what}`, async () => (await in_sight(tab))?.includes(scan_in_sight))
      }
    }

    await go_to(tab, "2", 2)
  })
}

const outcomes = await Promise.allSettled(["en", "ar"].map(language => try_printing(language, [
  [plain, "button button browser"],
  [long, language == "en" ? "end browser middle script type button" : "middle script end button type browser"],
  [cut, "script type browser button"],
  [short, "button"],
  [largest, language == "en" ? "type button" : "browser"],
])))

for (const { reason } of outcomes) if (reason) throw reason
