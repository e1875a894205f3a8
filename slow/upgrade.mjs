// Saves four cases and two names with OLD_PROGRAM, and checks what PROGRAM makes of them. upgrade.sh
// runs this.
import assert from "node:assert/strict";
import { decide, disagreements, record, succeed, suggestedGuide, withServer } from "../test/server.mjs";

const numbers = [1, 2, 3, 4];
const read = async (number) => JSON.parse(await succeed("cases/one", { number }));
const before = [];

await withServer(process.env.OLD_PROGRAM, async () => {
  await succeed("editions/publish", { change: { was: {}, now: suggestedGuide } });
  for (const number of numbers) await record([number - 1], number - 1);
  await succeed("reviews/add_note", { number: 2, text: "An old note." });
  for (const number of numbers) before.push(await read(number));
});

// Today, these two names count as the same.
const namesakes = [["ann@example.com", "Ann"], ["dot@example.com", "Ann."]];
for (const [email, now] of namesakes) {
  const rename = async () => {
    const was = JSON.parse(await succeed("account/me", {})).name;
    await succeed("account/rename", { name: { was, now } });
  };
  await withServer(process.env.OLD_PROGRAM, rename, email);
}

await withServer(process.env.PROGRAM, async () => {
  for (const number of numbers) {
    const [was, now] = [before[number - 1], await read(number)];
    assert.deepEqual(now.summary, { ...was.summary, is_exception: false });
    assert.deepEqual([now.range, now.remarks], [was.range, was.remarks]);
  }
  assert.deepEqual(await disagreements(25), []);

  const ladder = [0, 2, 1, 3, 4, 5].map((rung) => suggestedGuide.ladder[rung]);
  const { guide } = JSON.parse(await succeed("editions/current", {}));
  await succeed("editions/publish", { change: { was: guide, now: { ...guide, ladder } } });
  assert.deepEqual(await disagreements(25), [[3, 1], [2, 1]]);

  await decide("mark_exception", 2, "A special case.");
  assert.equal((await read(2)).explanation.text, "A special case.");
  assert.deepEqual(await disagreements(25), []);
});

for (const [email, name] of namesakes) {
  const rule = async () => assert.equal((await read(await record([0], 0, 2))).summary.moderator, name);
  await withServer(process.env.PROGRAM, rule, email);
}
console.log("The old cases open, and the old names work.");
