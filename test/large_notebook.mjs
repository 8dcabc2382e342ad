#!/usr/bin/env node
// Opens years of work in the built site: 100 lessons, 2,000 answers, and an open lesson of 200
// lines. Then, at a phone's width, it joins another such notebook that shares half of those. Last
// it opens one that was saved with two shapes of apostrophe, and joins one that lacks the curly
// ones. It checks the counts that the page shows, and prints how long each step took.
import assert from "node:assert/strict";
import { spawn } from "node:child_process";
import { once } from "node:events";
import { mkdtempSync, readFile, rmSync } from "node:fs";
import { createServer } from "node:http";
import { tmpdir } from "node:os";
import { join } from "node:path";

const syllables = ["ga", "li", "ts\u00e1:", "no", "hi", "wa", "se", "yv", "du", "ta"];
const word = n => [...String(n).padStart(4, "0")].map(digit => syllables[digit]).join("");

// Words 0 to 1999 are answered. Each line has one of those, one with one spelling, and one with none.
// Every other line is as a word processor's list would paste.
// Another apprentice's notebook has lessons of its own after the first 50, and words 1000 to 2999.
function notebook({ isOther = false, spelling = "ᏣᎳᎩ" } = {}) {
  const line = n => {
    const [label, divider] = n % 2 ? [`${n}.\t`, "\u00a0–\u00a0"] : ["", " = "];
    return `${label}${word(n)} osiyo ${word(n)}x${divider}first | second | third`;
  };
  const notes = count => Array.from({ length: count }, (_, n) => line(n)).join("\n");
  const lessons = Array.from({ length: 100 }, (_, n) => {
    const id = n + 2;
    const heading = n === 99 ? "" : `# ${isOther && n >= 50 ? "Other" : "Week"} ${n}\n`;
    const count = n === 99 && !isOther ? 200 : 40;
    return [id, { id, title: `Lesson ${id}`, writer_id: 1, notes: heading + notes(count) }];
  });
  const by_word = Array.from({ length: 2000 }, (_, n) => {
    const written = word(isOther ? n + 1000 : n);
    const word_key = { writer_id: 1, word: written, meaning: "" };
    return [word_key, { word_key, token: { written }, spelling, day: "2027-01-08" }];
  });
  const writer = { id: 1, name: "Mara", mappings: [{ written: "t", sounds: ["t", "d"] }] };
  return { chart: {}, writers: [[1, writer]], lessons, answers: { by_word }, next_id: 102 };
}

// Each of words 0 to 999 was answered at a straight apostrophe and at a curly one, with two
// spellings if it's odd. The notes have a third shape.
function notebookWithApostrophes({ count = 2000 } = {}) {
  const book = notebook();
  book.answers.by_word = Array.from({ length: count }, (_, n) => {
    const written = `${word(n % 1000)}${n < 1000 ? "'" : "’"}a`;
    const word_key = { writer_id: 1, word: written, meaning: "" };
    const spelling = n >= 1000 && n % 2 ? "ᎠᏓ" : "ᏣᎳᎩ";
    return [word_key, { word_key, token: { written }, spelling, day: "2027-01-08" }];
  });
  for (const [, lesson] of book.lessons) lesson.notes = lesson.notes.replaceAll(" osiyo", "ʼa osiyo");
  return book;
}

// This and the next four run in the page.
function pageTools() {
  const all = selector => [...document.querySelectorAll(selector)];
  const texts = selector => all(selector).map(element => element.textContent.trim());
  const pause = () => new Promise(resolve => requestAnimationFrame(() => setTimeout(resolve)));
  const found = async (selector, text = "") => {
    const deadline = performance.now() + 30_000;
    while (performance.now() < deadline) {
      const match = all(selector).find(element => element.textContent.includes(text));
      if (match) return match;
      await pause();
    }
    throw new Error(`No ${selector} has "${text}" in: ${document.body.innerText.slice(-400)}`);
  };
  const times = {};
  const timed = async (name, step) => {
    const start = performance.now();
    await step();
    await pause();
    times[name] = Math.round(performance.now() - start);
  };
  const click = async (selector, text) => {
    const target = await found(selector, text);
    await timed(text, () => target.click());
  };

  const offerBackup = async (card, backup) => {
    const files = new DataTransfer();
    files.items.add(new File([backup], "backup.json"));
    const chooser = await found(`${card} input`);
    chooser.files = files.files;
    chooser.dispatchEvent(new Event("change", { bubbles: true }));
  };
  return { all, texts, found, times, timed, click, offerBackup };
}

async function useThePage({ texts, found, times, timed, click, offerBackup }, backup) {
  await offerBackup("#open", backup);
  await click("dialog button", "Replace");
  await found("p", "100 lessons");
  await click("nav a", "Lesson");

  const notes = await found("textarea");
  for (const key of ["\n", "a", "m", "a"]) {
    await timed("One key", () => {
      notes.value += key;
      notes.dispatchEvent(new InputEvent("input", { bubbles: true }));
    });
  }
  const tally = texts(".legend li");

  // Her answer for this word was given with no English, so another spelling here asks first.
  (await found("button.word.approved")).click();
  const spelling = await found("dialog .typed");
  spelling.value = "ᎠᏔ";
  spelling.dispatchEvent(new InputEvent("input", { bubbles: true }));
  await click("dialog button", "She approves this");
  await click("dialog button", "Correct it everywhere");

  await click("[role=tab]", "Elder's sheet");
  const heading = texts(".sheet h2");
  await click("nav a", "Word list");
  await found("main", "2,000");
  await click("nav a", "Writers");
  await click("nav a", "Backup");
  await timed("Compare a backup", async () => {
    await offerBackup("#open", backup);
    await found("dialog", "words. 1 of the elder's answers here will be lost.");
  });
  await click("dialog button", "Cancel");
  return { tally, heading, times };
}

async function joinBackups({ all, texts, found, times, timed, click, offerBackup }, backups) {
  const previews = [];
  const preview = async (name, backup) => {
    await timed(name, async () => {
      await offerBackup("#join", backup);
      await found(".decision");
    });
    const fits = document.documentElement.scrollWidth <= innerWidth;
    previews.push({ counts: texts("main section > h2").join(", "), fits });
  };

  await preview("Preview with disagreements", backups.disagreeing);
  await timed("One choice", () => all(".theirs input")[500].click());
  await found("button", "999 choices to make");
  await click("main button", "Cancel");

  await preview("Preview", backups.agreeing);
  await timed("Untick an answer", () => all("tbody input")[0].click());
  await click("main button", "Join");
  await found("p", "150 lessons and 2,999 approved words");
  return { previews, times };
}

async function openWithRivals({ all, texts, found, times, timed, click, offerBackup }, backup) {
  await timed("Read an old backup", async () => {
    await offerBackup("#open", backup);
    await found("dialog", "100 lessons and 1,500 approved words");
  });
  await click("dialog button", "Replace");
  await found("main p", "100 lessons");
  await click("nav a", "Lesson");
  await click("[role=tab]", "Notes and spellings");

  const notes = await found("textarea");
  await timed("One key", () => {
    notes.value += "\n";
    notes.dispatchEvent(new InputEvent("input", { bubbles: true }));
  });
  return { tally: texts(".legend li"), doubts: all(".doubt").length, times };
}

async function joinWithRivals({ texts, found, times, timed, click, offerBackup }, backup) {
  await click("nav a", "Backup");
  await timed("Preview with rivals", async () => {
    await offerBackup("#join", backup);
    await found(".decision");
  });
  const fits = document.documentElement.scrollWidth <= innerWidth;
  const counts = texts("main section > h2").join(", ");
  await click("main button", "Join");
  await found("main p", "101 lessons and 1,500 approved words");

  // It lacks 500 rivals, and has each of the other rows, which it prints at both apostrophes.
  await timed("Compare a backup", async () => {
    await offerBackup("#open", backup);
    await found("dialog", "words. 500 of the elder's answers here will be lost.");
  });
  return { counts, fits, times };
}

const types = { js: "text/javascript", css: "text/css", html: "text/html" };
const server = createServer((request, response) => {
  const path = new URL(request.url, "http://localhost").pathname.replace(/\/$/, "/index.html");
  readFile(join(process.env.SITE, path), (error, body) => {
    response.writeHead(error ? 404 : 200, { "content-type": types[path.split(".").pop()] ?? "" });
    response.end(body);
  });
}).listen(0, "127.0.0.1");
await once(server, "listening");

const profile = mkdtempSync(join(tmpdir(), "handouts-"));
const flags = ["--headless", "--no-sandbox", "--remote-debugging-pipe", `--user-data-dir=${profile}`];
const browser = spawn(process.env.CHROME_PATH ?? "chromium", flags, {
  stdio: ["ignore", "ignore", "pipe", "pipe", "pipe"],
  timeout: 120_000,
});

// Chromium's helpers outlive it for a moment, and still write to the profile. They share its stderr,
// so with that piped, "close" waits for them too.
browser.stderr.resume();
const closed = once(browser, "close");

// Chromium's debugging pipe carries JSON messages, each ended by a zero byte.
const waiting = new Map();
let unread = "";
let lastId = 0;
browser.stdio[4].setEncoding("utf8").on("data", chunk => {
  const messages = (unread + chunk).split("\0");
  unread = messages.pop();
  for (const message of messages.map(text => JSON.parse(text))) {
    waiting.get(message.id ?? message.method)?.(message.result);
  }
});
const next = key => Promise.race([
  new Promise(resolve => waiting.set(key, resolve)),
  closed.then(() => assert.fail("Chromium closed before the test had finished.")),
]);
function send(method, params, sessionId) {
  browser.stdio[3].write(`${JSON.stringify({ id: ++lastId, method, params, sessionId })}\0`);
  return next(lastId);
}

try {
  const { targetId } = await send("Target.createTarget", { url: "about:blank" });
  const { sessionId } = await send("Target.attachToTarget", { targetId, flatten: true });
  await send("Page.enable", {}, sessionId);
  const url = `http://127.0.0.1:${server.address().port}/?view=backup`;
  await Promise.all([next("Page.loadEventFired"), send("Page.navigate", { url }, sessionId)]);

  const inPage = async (steps, input) => {
    const expression = `(${steps})((${pageTools})(), ${JSON.stringify(input)})`;
    const options = { expression, awaitPromise: true, returnByValue: true };
    const { result, exceptionDetails } = await send("Runtime.evaluate", options, sessionId);
    assert.ok(!exceptionDetails, exceptionDetails?.exception.description);
    console.log("Milliseconds:", result.value.times);
    return result.value;
  };

  const { tally, heading } = await inPage(useThePage, JSON.stringify(notebook()));
  assert.deepEqual(tally, ["200 approved", "201 suggested", "200 marked for the elder"]);
  assert.deepEqual(heading, ["200 words to ask about"]);

  const phone = { width: 360, height: 740, deviceScaleFactor: 1, mobile: false };
  await send("Emulation.setDeviceMetricsOverride", phone, sessionId);
  const { previews } = await inPage(joinBackups, {
    disagreeing: JSON.stringify(notebook({ isOther: true, spelling: "ᎠᏓ" })),
    agreeing: JSON.stringify(notebook({ isOther: true })),
  });
  const rest = "New writers: 0, New lessons: 50, New answers: 1,000, Changed answers: 0";
  assert.deepEqual(previews, [
    { counts: `Disagreements: 1,000, ${rest}`, fits: true },
    { counts: `Disagreements: 0, ${rest}`, fits: true },
  ]);

  const withRivals = await inPage(openWithRivals, JSON.stringify(notebookWithApostrophes()));
  assert.deepEqual(withRivals.tally, ["200 approved", "200 suggested", "200 marked for the elder"]);
  assert.equal(withRivals.doubts, 100);

  const straightOnly = JSON.stringify(notebookWithApostrophes({ count: 1000 }));
  const { counts, fits } = await inPage(joinWithRivals, straightOnly);

  // One lesson is new, since a key was typed in its copy here.
  const added = "New writers: 0, New lessons: 1, New answers: 0, Changed answers: 0";
  assert.equal(counts, `Disagreements: 0, Not joined: 500, ${added}`);
  assert.ok(fits);
} finally {
  browser.kill();
  await closed;
  server.close();
  rmSync(profile, { recursive: true, force: true, maxRetries: 10 });
}
