#!/usr/bin/env node
// Saves a sketch that has the longest title, in each form. A page test has no disk, and so never
// finds that a file's name is too long.
import assert from "node:assert/strict";
import fs from "node:fs";
import { click, folder, inPage, onSite, send, until } from "./support/chromium.mjs";

async function retitle(title) {
  await click("Labels and scales");
  await until("the title's field", () => inPage(() => {
    const field = document.querySelector("input[maxlength]");
    field?.focus();
    field?.select();
    return field !== null && document.activeElement === field;
  }));
  await send("Input.insertText", { text: title });
  await send("Input.dispatchKeyEvent", { type: "keyDown", key: "Escape", windowsVirtualKeyCode: 27 });
}

async function save(item, ending) {
  const saved = () => fs.readdirSync(folder).find(it => it.endsWith(ending));
  await click("Export");
  await click(item);
  await until(`a file that ends in ${ending}`, saved);
  const contents = fs.readFileSync(`${folder}/${saved()}`, "utf8");
  fs.rmSync(`${folder}/${saved()}`);
  return contents;
}

const hindi =
  "दिल्ली में किराया नियंत्रण का मकानों की मांग और आपूर्ति पर प्रभाव तथा उपभोक्ता अधिशेष में परिवर्तन";

await onSite(async () => {
  for (const title of ["市".repeat(90), hindi.slice(0, 90)]) {
    await retitle(title);
    assert.ok((await save("Save the figure as SVG", "(key).svg")).includes(title));
    assert.equal((await save("Save the figure as PNG", "(key).png")).slice(1, 4), "PNG");
    assert.ok((await save("Save the question", "(question and key).html")).includes(title));
  }
});
