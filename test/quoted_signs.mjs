#!/usr/bin/env node
// Reads the page's quotes of a sign by where each character is on the screen. A page test can only
// measure whole elements, so it can't see the order within one.
import assert from "node:assert/strict";
import { withTab } from "./support/chromium.mjs";

// This runs in the page. It gives all that shows in the matches, from left to right.
function leftToRight(selector) {
  const found = [];
  for (const element of document.querySelectorAll(selector)) {
    const texts = document.createTreeWalker(element, NodeFilter.SHOW_TEXT);
    while (texts.nextNode()) {
      for (const match of texts.currentNode.data.matchAll(/[^\s\p{DI}]/gu)) {
        const range = new Range();
        range.setStart(texts.currentNode, match.index);
        range.setEnd(texts.currentNode, match.index + match[0].length);
        found.push({ text: match[0], box: range.getBoundingClientRect() });
      }
    }
  }

  // A board may have two lines.
  const middle = ({ box }) => box.y + box.height / 2;
  const line = (one) => Number(found.some(({ box }) => box.bottom < middle(one)));
  found.sort((one, other) => line(one) - line(other) || one.box.x - other.box.x);
  return found.map(({ text }) => text).join("");
}

async function open(tab, code) {
  await tab.visit(`friend-${code}`);
  await tab.waitFor("h2", "A friend’s street");
  await tab.waitFor(".remark", "?");
}

async function openStreets(tab) {
  await tab.click("Streets");
  await tab.waitFor("#friends [aria-current]");
}

await withTab(async (tab) => {
  for (const [code, painted, remark, wish] of [
    ["4oCuSEVMTE8gWU9VfEFPT1V8RXxvcGVu", "HALLOYOU", "“HALLO”?Icamefor", "HELLOYOU"],
    ["QSDZodmiINmj2aR8T3xBfG9wZW4", "O\u0661\u0662\u0663\u0664", "“O”?Icamefor", "A\u0661\u0662\u0663\u0664"],
  ]) {
    await open(tab, code);
    assert.equal(await tab.run(leftToRight, ".consonant, .working .letter"), painted);
    assert.equal(await tab.run(leftToRight, ".remark"), remark);
    assert.equal(await tab.run(leftToRight, ".wish"), wish);
    await openStreets(tab);
    assert.equal(await tab.run(leftToRight, "#friends [aria-current] strong"), painted);
  }
});
