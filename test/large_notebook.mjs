#!/usr/bin/env node
// Opens years of work in the built site: 100 lessons, 2,000 answers, and an open lesson of 200
// lines. It checks the counts that the page shows, and prints how long each step took.
import assert from "node:assert/strict";
import { spawn } from "node:child_process";
import { once } from "node:events";
import { mkdtempSync, readFile, rmSync } from "node:fs";
import { createServer } from "node:http";
import { tmpdir } from "node:os";
import { join } from "node:path";

const syllables = ["ga", "li", "ts\u00e1:", "no", "hi", "wa", "se", "yv", "du", "ta"];
const word = n => [...String(n).padStart(4, "0")].map(digit => syllables[digit]).join("");

// Words 0 to 1999 are answered. Each line has one of those, one with one spelling, and one with none.
// Every other line is as a word processor's list would paste.
function notebook() {
  const line = n => {
    const [label, divider] = n % 2 ? [`${n}.\t`, "\u00a0–\u00a0"] : ["", " = "];
    return `${label}${word(n)} osiyo ${word(n)}x${divider}first | second | third`;
  };
  const notes = count => Array.from({ length: count }, (_, n) => line(n)).join("\n");
  const lessons = Array.from({ length: 100 }, (_, n) => {
    const id = n + 2;
    return [id, { id, title: `Lesson ${id}`, writer_id: 1, notes: notes(n === 99 ? 200 : 40) }];
  });
  const by_word = Array.from({ length: 2000 }, (_, n) => {
    const word_key = { writer_id: 1, word: word(n), meaning: "" };
    return [word_key, { word_key, token: { written: word(n) }, spelling: "ᏣᎳᎩ", day: "2027-01-08" }];
  });
  const writer = { id: 1, name: "Mara", mappings: [{ written: "t", sounds: ["t", "d"] }] };
  return { chart: {}, writers: [[1, writer]], lessons, answers: { by_word }, next_id: 102 };
}

// This runs in the page.
async function useThePage(backup) {
  const all = selector => [...document.querySelectorAll(selector)];
  const texts = selector => all(selector).map(element => element.textContent.trim());
  const pause = () => new Promise(resolve => requestAnimationFrame(() => setTimeout(resolve)));
  const found = async (selector, text = "") => {
    const deadline = performance.now() + 30_000;
    while (performance.now() < deadline) {
      const match = all(selector).find(element => element.textContent.includes(text));
      if (match) return match;
      await pause();
    }
    throw new Error(`No ${selector} has "${text}" in: ${document.body.innerText.slice(-400)}`);
  };
  const times = {};
  const timed = async (name, step) => {
    const start = performance.now();
    await step();
    await pause();
    times[name] = Math.round(performance.now() - start);
  };
  const click = async (selector, text) => {
    const target = await found(selector, text);
    await timed(text, () => target.click());
  };

  const offerBackup = async () => {
    const files = new DataTransfer();
    files.items.add(new File([backup], "backup.json"));
    const chooser = await found("#open input");
    chooser.files = files.files;
    chooser.dispatchEvent(new Event("change", { bubbles: true }));
  };

  await offerBackup();
  await click("dialog button", "Replace");
  await found("p", "100 lessons");
  await click("nav a", "Lesson");

  const notes = await found("textarea");
  for (const key of ["\n", "a", "m", "a"]) {
    await timed("One key", () => {
      notes.value += key;
      notes.dispatchEvent(new InputEvent("input", { bubbles: true }));
    });
  }
  const tally = texts(".legend li");

  // Her answer for this word was given with no English, so another spelling here asks first.
  (await found("button.word.approved")).click();
  const spelling = await found("dialog .typed");
  spelling.value = "ᎠᏔ";
  spelling.dispatchEvent(new InputEvent("input", { bubbles: true }));
  await click("dialog button", "She approves this");
  await click("dialog button", "Correct it everywhere");

  await click("[role=tab]", "Elder's sheet");
  const heading = texts(".sheet h2");
  await click("nav a", "Word list");
  await found("main", "2,000");
  await click("nav a", "Writers");
  await click("nav a", "Backup");
  await timed("Compare a backup", async () => {
    await offerBackup();
    await found("dialog", "words. 1 of the elder's answers here will be lost.");
  });
  return { tally, heading, times };
}

const types = { js: "text/javascript", css: "text/css", html: "text/html" };
const server = createServer((request, response) => {
  const path = new URL(request.url, "http://localhost").pathname.replace(/\/$/, "/index.html");
  readFile(join(process.env.SITE, path), (error, body) => {
    response.writeHead(error ? 404 : 200, { "content-type": types[path.split(".").pop()] ?? "" });
    response.end(body);
  });
}).listen(0, "127.0.0.1");
await once(server, "listening");

const profile = mkdtempSync(join(tmpdir(), "handouts-"));
const flags = ["--headless", "--no-sandbox", "--remote-debugging-pipe", `--user-data-dir=${profile}`];
const browser = spawn(process.env.CHROME_PATH ?? "chromium", flags, {
  stdio: ["ignore", "ignore", "pipe", "pipe", "pipe"],
  timeout: 120_000,
});

// Chromium's helpers outlive it for a moment, and still write to the profile. They share its stderr,
// so with that piped, "close" waits for them too.
browser.stderr.resume();
const closed = once(browser, "close");

// Chromium's debugging pipe carries JSON messages, each ended by a zero byte.
const waiting = new Map();
let unread = "";
let lastId = 0;
browser.stdio[4].setEncoding("utf8").on("data", chunk => {
  const messages = (unread + chunk).split("\0");
  unread = messages.pop();
  for (const message of messages.map(text => JSON.parse(text))) {
    waiting.get(message.id ?? message.method)?.(message.result);
  }
});
const next = key => Promise.race([
  new Promise(resolve => waiting.set(key, resolve)),
  closed.then(() => assert.fail("Chromium closed before the test had finished.")),
]);
function send(method, params, sessionId) {
  browser.stdio[3].write(`${JSON.stringify({ id: ++lastId, method, params, sessionId })}\0`);
  return next(lastId);
}

try {
  const { targetId } = await send("Target.createTarget", { url: "about:blank" });
  const { sessionId } = await send("Target.attachToTarget", { targetId, flatten: true });
  await send("Page.enable", {}, sessionId);
  const url = `http://127.0.0.1:${server.address().port}/?view=backup`;
  await Promise.all([next("Page.loadEventFired"), send("Page.navigate", { url }, sessionId)]);

  const expression = `(${useThePage})(${JSON.stringify(JSON.stringify(notebook()))})`;
  const options = { expression, awaitPromise: true, returnByValue: true };
  const { result, exceptionDetails } = await send("Runtime.evaluate", options, sessionId);
  assert.ok(!exceptionDetails, exceptionDetails?.exception.description);
  const { tally, heading, times } = result.value;
  console.log("Milliseconds:", times);
  assert.deepEqual(tally, ["200 approved", "201 suggested", "200 marked for the elder"]);
  assert.deepEqual(heading, ["200 words to ask about"]);
} finally {
  browser.kill();
  await closed;
  server.close();
  rmSync(profile, { recursive: true, force: true, maxRetries: 10 });
}
