#!/usr/bin/env node
// Reads the page's quotes of a sign by where each character is on the screen. A page test can only
// measure whole elements, so it can't see the order within one.
import assert from "node:assert/strict";
import { withTab } from "./support/chromium.mjs";

// This runs in the page. It gives the characters that show in each match, in the document's order.
function measure(selector) {
  return [...document.querySelectorAll(selector)].map((element) => {
    const shown = [];
    const texts = document.createTreeWalker(element, NodeFilter.SHOW_TEXT);
    while (texts.nextNode()) {
      for (const match of texts.currentNode.data.matchAll(/[^\s\p{DI}\p{Cc}]/gu)) {
        const range = new Range();
        range.setStart(texts.currentNode, match.index);
        range.setEnd(texts.currentNode, match.index + match[0].length);
        const { x, y, width, height } = range.getBoundingClientRect();
        if (width > 0) shown.push({ text: match[0], x, middle: y + height / 2, bottom: y + height });
      }
    }

    return shown;
  });
}

const isAbove = (one, other) => one.bottom < other.middle;
const byPlace = (one, other) => isAbove(one, other) ? -1 : isAbove(other, one) ? 1 : one.x - other.x;
const spell = (shown) => shown.map(({ text }) => text).join("");

async function read(tab, selector) {
  return spell((await tab.run(measure, selector)).flat().sort(byPlace));
}

// Signs are painted in the order that they're written, so every line on the page has to be too.
async function expectAllInOrder(tab) {
  for (const shown of await tab.run(measure, "text, p, h2, h3, h4, strong, small, li:not(:has(a))")) {
    assert.equal(spell(shown.toSorted(byPlace)), spell(shown));
  }

  const labels = await tab.run(() => [...document.querySelectorAll("[aria-label]")]
    .map((element) => element.ariaLabel));
  assert.deepEqual(labels.filter((label) => /\p{Bidi_Control}/u.test(label)), []);
}

async function open(tab, code) {
  await tab.visit(`friend-${code}`);
  await tab.waitFor("h2", "A friend’s street");
  await tab.waitFor(".remark", "?");
}

async function openStreets(tab) {
  await tab.click("Streets");
  await tab.waitFor("#friends [aria-current]");
}

function everyCharacter(pattern) {
  const all = Array.from({ length: 0x20000 }, (_, code) => String.fromCodePoint(code));
  return all.filter((text) => pattern.test(text));
}

function chunks(items, size) {
  return Array.from({ length: Math.ceil(items.length / size) }, (_, n) =>
    items.slice(n * size, (n + 1) * size));
}

// Whatever sets a direction or ends a paragraph, at the start of a sign, in a word and at the end.
const steered = everyCharacter(/[\p{Bidi_Control}\t\v\r\x1c-\x1f\x85\u2028\u2029]/u).flatMap((mark) =>
  [`${mark}HAT 12 34!`, `H${mark}A${mark}(1) ${mark}2 ٣ ٤`, `١ ٢ 5-6,A${mark}`]);

// The digits, punctuation and symbols of the scripts that run right to left.
const blocks = /[\u0590-\u08ff\ufb1d-\ufdff\ufe70-\ufeff\u{10800}-\u{10fff}\u{1e800}-\u{1efff}]/u;
const backward = chunks(everyCharacter(blocks).filter((text) => /[\p{N}\p{P}\p{S}]/u.test(text)), 14)
  .map((row) => `A${row.slice(0, 7).join("")} 1 ${row.slice(7).join("")}`);

async function scramble(tab, phrases) {
  for (const [index, phrase] of phrases.entries()) {
    await tab.run((index, phrase) => {
      const field = document.querySelectorAll("dialog .pairs input")[index];
      field.value = phrase;
      field.dispatchEvent(new Event("input", { bubbles: true }));
    }, index, phrase);
  }

  await tab.click("Scramble");
}

await withTab(async (tab) => {
  for (const [code, painted, remark, wish] of [
    ["4oCuSEVMTE8gWU9VfEFPT1V8RXxvcGVu", "HALLOYOU", "“HALLO”?Icamefor", "HELLOYOU"],
    ["QSDZodmiINmj2aR8T3xBfG9wZW4", "O\u0661\u0662\u0663\u0664", "“O”?Icamefor", "A\u0661\u0662\u0663\u0664"],
  ]) {
    await open(tab, code);
    assert.equal(await read(tab, ".consonant, .working .letter"), painted);
    assert.equal(await read(tab, ".remark"), remark);
    assert.equal(await read(tab, ".wish"), wish);
    await openStreets(tab);
    assert.equal(await read(tab, "#friends [aria-current] strong"), painted);
  }

  for (const signs of chunks([...steered, ...backward], 4)) {
    const wording = signs.join("\n");
    const places = wording.split("A").length - 1;
    const street = `${wording}|${"O".repeat(places)}|${"A".repeat(places)}|open`;
    await open(tab, Buffer.from(street).toString("base64url"));
    await expectAllInOrder(tab);
    await openStreets(tab);
    await expectAllInOrder(tab);
    await tab.run(() => localStorage.clear());
  }

  await tab.visit("street-1");
  await tab.click("Scramble for a friend");
  await tab.waitFor("dialog input");
  for (const phrase of ["A ١٢ ٣٤", "\u202eHello you", "Tea ؟ 1 2 ؛"]) {
    await scramble(tab, [phrase]);
    await tab.waitFor(".offer");
    await expectAllInOrder(tab);
    await scramble(tab, [`${phrase} is much too long ٥ ٦`]);
    await tab.waitFor("#outcome", "has room for");
    await expectAllInOrder(tab);
  }
});
