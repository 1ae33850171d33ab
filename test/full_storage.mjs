#!/usr/bin/env node
// Opens a listed exam while the browser's storage is full to the last byte. There, unlike in a page
// test, one save can make room for another, or take the room that another needs.
import assert from "node:assert/strict";
import { click, inPage, onSite, until } from "./support/chromium.mjs";

function fillStorage() {
  localStorage.padding = "";
  for (let size = 1 << 23; size >= 1; size >>= 1) {
    try {
      localStorage.padding += "x".repeat(size);
    } catch {}
  }
}

await onSite(async () => {
  await click("Add to exam");
  await click("Exam");
  const hers = await inPage(() => localStorage.exam);
  await click("Forget this exam");
  await click("Forget it");
  await until("the exam to go", () => inPage(() => localStorage.exam === undefined));
  await inPage(exam => {
    localStorage.exams = `{"exams":[${exam}]}`;
    dispatchEvent(new StorageEvent("storage", { key: "exams", storageArea: localStorage }));
  }, hers);
  await until("the list", () => inPage(() => document.querySelector(".earlier-exams") !== null));
  await inPage(fillStorage);
  await click("Open");
  const saved = await inPage(() => `${localStorage.exam} ${localStorage.exams}`);
  assert.ok(saved.includes(hers), "her exam is neither open nor listed in storage");
});
