#!/usr/bin/env node
// Fills a debate to every limit on the built server, reads its labels back, replies in it, and
// names a stand-in for the author of all its points.
import assert from "node:assert/strict";
import { spawn } from "node:child_process";
import { randomUUID } from "node:crypto";
import { setTimeout as sleep } from "node:timers/promises";

const admin = { email: "admin@example.com", password: randomUUID() };
const server = spawn(process.env.PROGRAM, {
  env: {
    ...process.env,
    ADMIN_EMAIL: admin.email,
    ADMIN_PASSWORD: admin.password,
    SMTP: "log",
    MAIL_FROM: "app@example.com",
    SITE_URL: process.env.URL,
  },
  timeout: 120_000,
});
let cookie = "";
let log = "";
for (const stream of [server.stdout, server.stderr]) stream.on("data", (text) => (log += text));

async function call(name, args) {
  const reply = await fetch(`${process.env.URL}/_calls/${name}`, {
    method: "POST",
    headers: {
      "content-type": "application/json",
      "idempotency-key": randomUUID(),
      origin: process.env.URL,
      cookie,
    },
    body: JSON.stringify(args),
  });
  const body = await reply.text();
  assert.equal(reply.status, 200, `${name}: ${body}`);
  cookie ||= reply.headers.getSetCookie().map((line) => line.split(";")[0]).join("; ");
  return JSON.parse(body);
}

async function waitForServer() {
  for (let tries = 0; tries < 300; tries++) {
    if (await fetch(`${process.env.URL}/healthz`).then((reply) => reply.ok, () => false)) return;
    await sleep(100);
  }
  assert.fail("the server didn't start");
}

async function waitForInvitation() {
  for (let tries = 0; tries < 300; tries++) {
    const code = log.match(/\/reset#([\w.-]+)[^\w.-]/)?.[1];
    if (code) return code;
    await sleep(100);
  }
  assert.fail("no invitation was logged");
}

try {
  await waitForServer();
  await call("account/sign_in", admin);

  // Each of these characters takes four bytes.
  const [line, prose] = ["💶".repeat(140), "💶".repeat(5000)];
  const proposal = { title: line, borrower: line, terms: line, summary: prose };
  const id = await call("chair/open", { proposal, meeting: "2999-01-01", seats: [] });

  // Each point attacks those that are 1, 3, 5 and so on before it. So the labels take turns, and
  // can only be settled one at a time, starting from the last point.
  for (let number = 1; number <= 300; number++) {
    const targets = Array.from({ length: 12 }, (_, i) => number - 1 - 2 * i).filter((n) => n >= 0);
    await call("points/post", { debate_id: id, wording: { headline: line, detail: prose }, targets });
  }

  const started = Date.now();
  const { argument } = await call("debates/get", { id });
  console.log(`The largest debate was read in ${Date.now() - started} ms.`);
  const expected = Array.from({ length: 301 }, (_, n) => (n % 2 === 0 ? "standing" : "defeated"));
  assert.deepEqual(argument.statuses, expected);
  assert.equal((await call("debates/list", {}))[0].point_count, 300);

  // The odd points up to #23 are objections, and each falls to the 12 even points after it.
  for (let number = 1; number <= 23; number += 2) {
    const rebuttals = Array.from({ length: 12 }, (_, i) => number + 1 + 2 * i);
    await call("points/contest", { debate_id: id, number, reason: line });
    if (number < 12) await call("points/accept", { debate_id: id, number, rebuttals });
  }

  const replied = await call("debates/get", { id });
  assert.deepEqual(replied.argument.statuses, expected);
  assert.equal(replied.moves.length, 318);
  assert.equal((await call("debates/list", {}))[0].dispute_count, 6);

  await call("people/invite", { name: "Cy", email: "cy@example.com", role: "member" });
  const { me, others: [cy] } = await call("chair/roster", {});
  await call("chair/seat", { id, user_id: cy.id });
  await call("chair/set_stand_in", { id, user_id: me.id, stand_in: { was: null, now: cy.id } });
  const password = randomUUID();
  await call("reset/set_password", { code: await waitForInvitation(), password });
  cookie = "";
  await call("account/sign_in", { email: cy.email, password });

  // 150 points are defeated, and 12 of those have been replied for.
  const [summary] = await call("debates/list", {});
  assert.deepEqual([summary.setback_count, summary.covered_count], [138, 138]);
  assert.equal(summary.dispute_count, 6);
} finally {
  server.kill();
}
