#!/usr/bin/env node
// Sets the largest exam in the built site, saves its two files, and prints each on A4 and Letter.
// A page test has no sheets of paper, so this drives Chromium itself.
import assert from "node:assert/strict";
import fs from "node:fs";
import { click, folder, inPage, onSite, send, until } from "./support/chromium.mjs";

async function tryAnother(question, version) {
  await click(question);
  await click(version);
  await click("Try another");
  await until("the search to end", () => inPage(() => !document.querySelector(".spinner")));
  return inPage(() => document.querySelector(".parts").textContent);
}

// All eight examples as they start, and two more that ask all 27 blanks and have other figures.
async function saveLargestExam() {
  for (const title of [
    "The market for coffee", "A subsidy", "Rent", "A generous", "A minimum", "A quota", "A tax on",
    "Concert", "Rent", "A minimum",
  ]) {
    for (const words of ["Examples", title, "Add to exam"]) await click(words);
  }

  await click("Exam");
  for (const question of ["9. ", "10. "]) {
    await click(question);
    await until("every blank", () => inPage(name => {
      if (!document.querySelector(".preview h2").textContent.includes(name)) return false;
      const box = document.querySelector(".choice [type=checkbox]:not(:checked)");
      box?.click();
      return box === null;
    }, `Question ${parseInt(question)} `));
  }

  await click("Three");
  for (const question of ["9. ", "10. "]) {
    for (const version of ["Version B", "Version C"]) {
      assert.notEqual(await tryAnother(question, version), await tryAnother(question, version));
    }
  }

  for (const words of ["Save the papers", "Save the keys"]) await click(words);
}

// Lays a link over each thing that must stay whole. A PDF lists each piece of a link on its page.
function layLinks() {
  const things = [...document.querySelectorAll("section > h2, section > svg, section > p, .part")];
  for (const [index, thing] of things.entries()) {
    const box = document.createElement("div");
    thing.replaceWith(box);
    box.style.position = "relative";
    box.append(thing);
    box.insertAdjacentHTML(
      "beforeend",
      `<a href="https://example.com/${index}" style="position: absolute; inset: 0"></a>`,
    );
  }

  const sums = [...document.querySelectorAll(".sum")];
  return {
    tags: things.map(it => it.localName),
    parts: document.querySelectorAll(".part").length,
    isCut: [document.documentElement, ...things].some(it => it.scrollWidth > it.clientWidth + 1),
    brokenSums: sums.filter(it => it.getClientRects().length !== 1).length,
  };
}

// For each link, the pages that it's on.
function pagesOfLinks(pdf) {
  const listed = [...pdf.matchAll(/(\d+) 0 obj\n(.*?)endobj/gs)];
  const objects = new Map(listed.map(([, id, body]) => [id, body]));
  const pages = [...objects.values()].filter(it => /\/Type \/Page\b/.test(it));
  const found = [];
  for (const [number, page] of pages.entries()) {
    for (const [, id] of (page.match(/\/Annots \[(.*?)\]/s)?.[1] ?? "").matchAll(/(\d+) 0 R/g)) {
      (found[objects.get(id).match(/example\.com\/(\d+)/)[1]] ??= []).push(number);
    }
  }

  return found;
}

async function checkPrinting(contents) {
  const file = `${folder}/Supply and demand exam (${contents}).html`;
  await send("Page.navigate", { url: `file://${file}` });
  await until("the file to load", () => inPage(
    name => document.title.includes(name) && document.readyState === "complete",
    contents,
  ));

  const { tags, parts, isCut, brokenSums } = await inPage(layLinks);
  assert.equal(parts, 3 * (59 + 2 * 27));
  assert.deepEqual({ isCut, brokenSums }, { isCut: false, brokenSums: 0 });
  for (const [paperWidth, paperHeight] of [[8.27, 11.69], [8.5, 11]]) {
    const { data } = await send("Page.printToPDF", { paperWidth, paperHeight });
    const pages = pagesOfLinks(Buffer.from(data, "base64").toString("latin1"));
    for (const [at, tag] of tags.entries()) {
      const where = `${tag} ${at} of the ${contents}, on paper ${paperHeight} inches high`;
      assert.equal(pages[at]?.length, 1, `${where}, is split or missing`);
      const startsPage = at === 0 || pages[at][0] > pages[at - 1][0];
      if (tag === "h2") assert.ok(startsPage, `${where}, starts no page`);
      if (tag === "svg") assert.ok(!startsPage, `${where}, has left its heading`);
    }
  }
}

await onSite(async () => {
  await saveLargestExam();
  const saved = () => fs.readdirSync(folder).filter(it => it.endsWith(".html"));
  await until("both files", () => saved().length === 2);
  for (const contents of ["papers", "keys"]) await checkPrinting(contents);
});
