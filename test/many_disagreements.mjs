#!/usr/bin/env node
// Fills the built server with rulings by the suggested guide whose responses are drawn at random, so
// that there are some of every kind. The list of disagreements has to come within a second, and to
// match a comparison of every pair. The argument is the number of cases.
import assert from "node:assert/strict";
import {
  below, decide, disagreements, record, succeed, suggestedGuide, times, withServer,
} from "./server.mjs";

const caseCount = Number(process.argv[2] ?? 5000);

function compareEveryPair(precedents) {
  const gotMore = (first, second) =>
    first.rung > second.rung && first.levels.every((level, at) => level <= second.levels[at]);
  return precedents
    .map((one) => [one.number, precedents.filter((it) => gotMore(one, it) || gotMore(it, one)).length])
    .filter(([, count]) => count > 0)
    .sort((a, b) => b[1] - a[1] || b[0] - a[0]);
}

await withServer(process.env.PROGRAM, async () => {
  await succeed("editions/publish", { change: { was: {}, now: suggestedGuide } });
  const precedents = [];
  let begun = 0;
  await Promise.all(times(8, async () => {
    while (begun++ < caseCount) {
      const [levels, rung] = [suggestedGuide.factors.map((it) => below(it.levels.length)), below(6)];
      const number = await record(levels, rung);
      if (number % 100 < 3) await decide("mark_exception", number, "A special case.");
      else if (number % 100 === 3) await decide("overturn", number, "Wrong.");
      else precedents.push({ number, levels, rung });
    }
  }));

  const start = performance.now();
  const first = await disagreements(25);
  const elapsed = Math.round(performance.now() - start);
  console.log(`disagreements/most: ${elapsed} ms`);
  assert(elapsed < 1000, "the list is too slow");

  const all = await disagreements(caseCount);
  const expected = compareEveryPair(precedents);
  assert.deepEqual(first, expected.slice(0, 25));
  assert.deepEqual(all, expected);
});
