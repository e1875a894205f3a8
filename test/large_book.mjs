#!/usr/bin/env node
// Has eight moderators' tabs fill the built server with a large book at once, with no reasons given.
// It then checks every saved ruling against those before it, buries the first case in the largest
// notes, and times what each screen asks for. The arguments are the numbers of cases and of notes.
import assert from "node:assert/strict";
import { below, call, decide, succeed, times, withServer } from "./server.mjs";

const caseCount = Number(process.argv[2] ?? 2000);
const noteCount = Number(process.argv[3] ?? 2000);
const [factorCount, levelCount, responseCount] = [6, 4, 8];

const levelId = (factor, level) => 100 * (factor + 1) + level;
const guide = {
  factors: times(factorCount, (factor) => ({
    id: 10 + factor,
    name: `Factor ${factor}`,
    levels: times(levelCount, (level) => ({ id: levelId(factor, level), name: `Level ${level}` })),
  })),
  ladder: times(responseCount, (rung) => ({ id: 1000 + rung, name: `Response ${rung}` })),
};

// A level of -1 is unknown. The response follows the ratings loosely, so some are too harsh.
async function tryRuling(saved) {
  const levels = times(factorCount, () => below(levelCount + 1) - 1);
  const severity = levels.map((level) => Math.max(level, 0));
  const rung = Math.floor(severity.reduce((a, b) => a + b) / 3) + below(2);
  const decision = {
    edition: 1,
    title: "A report",
    details: "Some words about what happened. ".repeat(30),
    level_ids: levels.flatMap((level, factor) => (level < 0 ? [] : [levelId(factor, level)])),
    response_id: 1000 + rung,
  };
  const { status, text } = await call("rulings/record", { decision });
  if (status !== 200) return assert.match(text, /was at least as bad/);
  saved.push({ number: JSON.parse(text), severity, rung });
}

function checkFairness(saved) {
  saved.sort((a, b) => a.number - b.number);
  saved.forEach((ruling, i) => {
    assert.equal(ruling.number, i + 1);
    for (const earlier of saved.slice(0, i)) {
      const isAsBad = earlier.severity.every((level, factor) => level >= ruling.severity[factor]);
      assert(!isAsBad || earlier.rung >= ruling.rung, `case ${ruling.number} needed a reason`);
    }
  });
}

// The request for a review puts the case in the queue, which has to find it again under the notes.
// So do its screen and the form, for the explanation that makes it an exception.
async function buryFirstCase() {
  await decide("mark_exception", 1, "A special case.");
  await succeed("reviews/ask", { number: 1, text: "Please look." });
  const text = "a" + "😀".repeat(1999);
  let sent = 0;
  await Promise.all(times(8, async () => {
    while (sent++ < noteCount) await succeed("reviews/add_note", { number: 1, text });
  }));
}

// The call that gives the first case again, with the longest title, details and reason.
async function largestRepeat() {
  const offer = JSON.parse(await succeed("repeats/offer", { number: 1 }));
  const longest = (limit) => "a" + "😀".repeat(limit - 1);
  const decision = {
    edition: offer.edition,
    last_known_case: offer.case_count,
    title: longest(120),
    details: longest(5000),
    level_ids: offer.ratings.map(([, level]) => level),
    response_id: offer.response.id,
    reason: longest(2000),
  };
  return { number: 1, decision };
}

async function timeScreens() {
  for (const [name, body] of [
    ["guidance/for_report", { ratings: [[10, levelId(0, 1)]], limit: 4 }],
    ["book/search", { query: { search: "happened nowhere" } }],
    ["book/overview", {}],
    ["cases/one", { number: 1 }],
    ["related/to_case", { number: 1 }],
    ["repeats/offer", { number: 1 }],
    ["repeats/record", await largestRepeat()],
    ["review_queue/oldest", {}],
    ["disagreements/most", { limit: 25 }],
    ["editions/to_edit", {}],
  ]) {
    const start = performance.now();
    await succeed(name, body);
    const elapsed = Math.round(performance.now() - start);
    console.log(`${name}: ${elapsed} ms`);
    assert(elapsed < 5000, `${name} is too slow`);
  }
}

await withServer(process.env.PROGRAM, async () => {
  await succeed("editions/publish", { change: { was: {}, now: guide } });
  const saved = [];
  await Promise.all(times(8, async () => {
    while (saved.length < caseCount) await tryRuling(saved);
  }));
  checkFairness(saved);
  await buryFirstCase();
  await timeScreens();
});
