#!/usr/bin/env node
// Prints Desk's list in Chromium, and reads the paper.
import assert from "node:assert/strict"
import { with_browser } from "./support/chromium.mjs"
import { read_pages } from "./support/printout.mjs"

const scans = (first, last) => Array.from({ length: last - first + 1 }, (_, i) => `${first + i}`)

// What's under the columns' headings on each page: a scan's number for each row, and for any other
// line, the numbers in it.
function rows_on(pdf, language) {
  return read_pages(pdf).flatMap(page => {
    const lines = page.map(line => language == "ar" ? line.toReversed() : line)
    const headings = lines.findIndex(line => line.length >= 5 && !/\d/.test(line.join("")))
    const rows = lines.slice(headings + 1)
    assert(headings >= 0 && rows.length > 0, "a page has no part of the list")
    return rows.map(row => /^\d+$/.test(row[0]) ? row[0] : `mark ${row.join(" ").match(/\d+/g)}`)
  })
}

await with_browser(async ({ site, open_tab, take_printout }) => {
  const tab = await open_tab(site)
  await tab.open_desk()
  await tab.enter_book("10x6")
  await tab.click("#totals button")
  assert.deepEqual(rows_on(await take_printout(), "en"), scans(1, 120))
})
