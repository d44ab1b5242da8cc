#!/usr/bin/env node
// Runs the built server with the largest curves, and as many tests as one person may have. It
// checks their verdicts, and that curves which the page wouldn't send are refused.
import assert from "node:assert/strict";
import { inDays, inLab, invited, timed } from "./lab.mjs";

// Spans every frequency, going back and forth between two strengths.
function zigzag(count, first, second) {
  return Array.from({ length: count }, (_, i) => ({
    hertz: Math.max(1, Math.round((200_000 * i) / (count - 1))) / 10,
    strength: i % 2 ? second : first,
  }));
}

// The same with log-log lines, and its points spread evenly on a log axis. Curves with different
// `shift`s share no frequency but their ends, which makes the most pairs of lines to compare.
function logZigzag(first, second, shift) {
  return Array.from({ length: 100 }, (_, i) => ({
    hertz: Math.round(20 * 10_000 ** (i % 99 ? (i + shift) / 99 : i / 99)) / 10,
    strength: i % 2 ? second : first,
    lines: "log_log",
  }));
}

// Every test could rest on any of Bo's increases. Several grants race for the last of his places.
async function withManyIncreases(admin) {
  const [bo, engineer_id] = await invited(admin, "Bo");
  const part_id = await admin("parts/add", { details: { name: "Seat", notes: "", limit: zigzag(100, 900, 800) } });
  const grants = await Promise.allSettled(Array.from({ length: 30 }, (_, days) => {
    const granted = { points: zigzag(100, 700, 600), last_day: inDays(days + 2), reason: "A trial" };
    return admin("increases/grant", { engineer_id, granted });
  }));

  const refusals = grants.filter(it => it.status === "rejected");
  assert.equal(refusals.length, 10);
  for (const { reason } of refusals) assert.match(reason.message, /at most 20 increases at once/);

  const details = { title: "Sweep", part_id, points: zigzag(100, 300, 400), notes: "" };
  for (let batch = 0; batch < 40; batch++) {
    await Promise.all(Array.from({ length: 20 }, () => bo("plans/add", { details })));
  }

  const { increases } = await bo("engineers/own_allowance");
  const rows = await timed("listing 800 tests under 20 increases", () => bo("overview/everything"));
  assert.equal(rows.filter(it => it.pass_ends === increases[19].last_day).length, 800);
}

// Cy's tests need both her limit and her increase, and cross each of them on every line.
async function withLogLogLines(admin) {
  const [cy, id] = await invited(admin, "Cy");
  const part = { name: "Wheel", notes: "", limit: logZigzag(990, 590, 0.2) };
  const part_id = await admin("parts/add", { details: part });
  await admin("engineers/set_limit", { id, change: { was: null, now: { points: logZigzag(999, 333, 0.4) } } });
  const granted = { points: logZigzag(333, 999, 0.4), last_day: inDays(3), reason: "A trial" };
  await admin("increases/grant", { engineer_id: id, granted });

  const details = { title: "Sweep", part_id, points: logZigzag(490, 550, 0), notes: "" };
  for (let batch = 0; batch < 250; batch++) {
    await Promise.all(Array.from({ length: 20 }, () => cy("plans/add", { details })));
  }

  const count = async status => (await cy("overview/everything")).filter(it => it.status === status).length;
  assert.equal(await timed("listing 5,000 log-log tests", () => count("passes_for_now")), 5000);
  const change = { was: part, now: { ...part, limit: logZigzag(990, 190, 0.2) } };
  const proposal = { change: "part_limit", id: part_id, points: change.now.limit };
  assert.equal((await timed("previewing a lower log-log limit", () => admin("impact/of", { proposal }))).length, 5000);
  await timed("lowering their part's log-log limit", () => admin("parts/update", { id: part_id, change }));
  assert.equal(await timed("listing them once they fail", () => count("lost_pass")), 5000);
  await copyLimitTo(admin, id);
}

// Copying a limit judges all of the engineer's tests again.
async function copyLimitTo(admin, id) {
  const [, copy_from] = await invited(admin, "Di");
  const points = logZigzag(998, 334, 0.4);
  await admin("engineers/set_limit", { id: copy_from, change: { was: null, now: { points } } });
  const everyone = await timed("listing whom to copy from", () => admin("engineers/list"));
  const was = { points: everyone.find(it => it.id === id).allowance.standing };
  const change = { was, now: { points, copy_from } };
  await timed("copying a limit to someone with 5,000 tests", () => admin("engineers/set_limit", { id, change }));
  const [entry] = await admin("changes/of_engineer", { id });
  assert.deepEqual(entry.points, points);
  assert.match(JSON.stringify(entry.copied_from), /"name":"Di"/);
}

async function run(admin) {
  const [ann, id] = await invited(admin, "Ann");

  // Ann's limit and her increase cross 99 times, each time at 500 g.
  const part = { name: "Mirror", notes: "", limit: zigzag(100, 1000, 600) };
  const part_id = await admin("parts/add", { details: part });
  await admin("engineers/set_limit", { id, change: { was: null, now: { points: zigzag(100, 1000, 0) } } });
  const granted = { points: zigzag(100, 0, 1000), last_day: inDays(3), reason: "A trial" };
  await admin("increases/grant", { engineer_id: id, granted });

  const plan = points => ann("plans/add", { details: { title: "Sweep", part_id, points, notes: "" } });
  const faultsOf = async points => (await ann("plans/one", { id: await plan(points) })).verdict.over_engineer;
  assert.equal((await faultsOf(zigzag(100, 500, 500))).length, 0);
  assert.equal((await faultsOf(zigzag(100, 500.01, 500.01))).length, 99);
  for (const points of [[], zigzag(101, 1, 1), zigzag(3, 1, 1).reverse(), zigzag(2, 1, -1), zigzag(2, 1, 1000.01)]) {
    await assert.rejects(plan(points), /plans\/add: 4\d\d/);
  }

  // She has two already, so the last batch races for the last 18 places.
  const refusals = [];
  for (let batch = 0; batch < 250; batch++) {
    const saves = await Promise.allSettled(Array.from({ length: 20 }, () => plan(zigzag(100, 300, 400))));
    refusals.push(...saves.filter(it => it.status === "rejected"));
  }

  assert.equal(refusals.length, 2);
  for (const { reason } of refusals) assert.match(reason.message, /as many saved tests as are allowed/);

  const count = async status => (await admin("overview/everything")).filter(it => it.status === status).length;
  assert.equal(await timed("listing 5,000 tests", () => count("passes_for_now")), 4999);
  const change = { was: part, now: { ...part, limit: zigzag(100, 1000, 1) } };
  await timed("lowering their part's limit", () => admin("parts/update", { id: part_id, change }));
  assert.equal(await count("lost_pass"), 4999);
  await withManyIncreases(admin);
  await withLogLogLines(admin);
}

await inLab(run);
