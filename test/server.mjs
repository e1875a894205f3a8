// What the scripts share: starting a built server, and calling it as its administrator.
import assert from "node:assert/strict";
import { spawn } from "node:child_process";
import { randomUUID } from "node:crypto";
import { once } from "node:events";
import { setTimeout as sleep } from "node:timers/promises";

let cookie = "";
export async function call(name, body) {
  const reply = await fetch(`${process.env.URL}/_calls/${name}`, {
    method: "POST",
    headers: {
      "content-type": "application/json",
      "idempotency-key": randomUUID(),
      origin: process.env.URL,
      cookie,
    },
    body: JSON.stringify(body),
  });
  cookie ||= reply.headers.getSetCookie().map((line) => line.split(";")[0]).join("; ");
  return { status: reply.status, text: await reply.text() };
}

export async function succeed(name, body) {
  const { status, text } = await call(name, body);
  assert.equal(status, 200, `${name}: ${text}`);
  return text;
}

// Decides on a case, having just read it.
export async function decide(action, number, text) {
  const { remark_count } = JSON.parse(await succeed("cases/one", { number }));
  await succeed(`reviews/${action}`, { seen: { number, remark_count }, text });
}

async function waitForServer() {
  for (let tries = 0; tries < 300; tries++) {
    if (await fetch(`${process.env.URL}/healthz`).then((reply) => reply.ok, () => false)) return;
    await sleep(100);
  }
  assert.fail("the server didn't start");
}

export async function withServer(program, steps, email = "admin@example.com") {
  const account = { email, password: "a-long-password" };
  const server = spawn(program, [], {
    env: { ...process.env, ADMIN_EMAIL: account.email, ADMIN_PASSWORD: account.password },
    stdio: "ignore",
  });
  const exited = once(server, "exit");
  try {
    await waitForServer();
    cookie = "";
    await succeed("account/sign_in", account);
    await steps();
  } finally {
    server.kill();
    await exited;
  }
}

export const times = (count, make) => Array.from({ length: count }, (_, i) => make(i));

let seed = 1;
export const below = (limit) => (seed = (seed * 48271) % 2147483647) % limit;

// This has the ids and the shape of share/suggested.stet.
export const suggestedGuide = {
  factors: [4, 3, 3, 3].map((levelCount, factor) => ({
    id: 10 * (factor + 1),
    name: `Factor ${factor}`,
    levels: times(levelCount, (level) => ({ id: 10 * factor + 11 + level, name: `Level ${level}` })),
  })),
  ladder: times(6, (rung) => ({ id: 101 + rung, name: `Response ${rung}` })),
};

// Records a ruling by that guide, with a reason, and returns its number.
export async function record(levels, rung, edition = 1) {
  const decision = {
    edition,
    last_known_case: Number.MAX_SAFE_INTEGER,
    title: "A report",
    details: "",
    level_ids: levels.map((level, factor) => suggestedGuide.factors[factor].levels[level].id),
    response_id: suggestedGuide.ladder[rung].id,
    reason: "Because.",
  };
  return JSON.parse(await succeed("rulings/record", { decision }));
}

// The first rulings that disagree with any, each as its number and its count.
export async function disagreements(limit) {
  const { first } = JSON.parse(await succeed("disagreements/most", { limit }));
  return first.map(({ summary, count }) => [summary.number, count]);
}
