#!/usr/bin/env node
// Runs the built server with an engineer who has as many increases and tests as are allowed, all of
// 100 points. A supervisor has to be able to take any of it back.
import assert from "node:assert/strict";
import { inDays, inLab, invited, timed } from "./lab.mjs";

let seed = 1;
const random = () => (seed = (seed * 48_271) % 2_147_483_647) / 2_147_483_647;
const flat = strength => [10, 2000].map(hertz => ({ hertz, strength }));

// Its points are spread from 10 to 2,000 Hz on a log axis, each moved along by `shift()` of a gap.
function curve(lines, shift, strengthAt) {
  return Array.from({ length: 100 }, (_, i) => ({
    hertz: Math.round(100 * 200 ** ((i % 99 ? i + shift() : i) / 99)) / 10,
    strength: Math.round(100 * strengthAt(i)) / 100,
    lines,
  }));
}

function scattered(lines, least, most) {
  return curve(lines, () => 0.7 * (random() - 0.5), () => least + (most - least) * random());
}

// These zigzags have their peaks side by side, and a test just under them needs nearly all 20 on
// every line. That takes the longest to judge, the more so if the test is linear.
function tooth(which) {
  const isPeak = i => i % 99 === 0 || (i + Math.floor(which / 10)) % 2;
  return curve("log_log", () => (which % 10) / 10 - 0.45, i => (isPeak(i) ? 8 : 3));
}

async function takeBack(admin, name, increase, test) {
  const [engineer, id] = await invited(admin, name);
  const part = { name: `${name}'s mirror`, notes: "", limit: flat(20) };
  const part_id = await admin("parts/add", { details: part });
  await admin("engineers/set_limit", { id, change: { was: null, now: { points: flat(4) } } });
  for (let which = 0; which < 20; which++) {
    const granted = { points: increase(which), last_day: inDays(which + 2), reason: "A trial" };
    await admin("increases/grant", { engineer_id: id, granted });
  }

  const plan = () => engineer("plans/add", { details: { title: "Sweep", part_id, points: test(), notes: "" } });
  for (let batch = 0; batch < 250; batch++) await Promise.all(Array.from({ length: 20 }, plan));

  const [first] = (await engineer("engineers/own_allowance")).increases;
  await timed(`${name}: withdrawing an increase`, () => admin("increases/withdraw", { engineer_id: id, id: first.id }));
  const lower = { was: { points: flat(4) }, now: { points: flat(3) } };
  await timed(`${name}: lowering her limit`, () => admin("engineers/set_limit", { id, change: lower }));
  const change = { was: part, now: { ...part, limit: flat(2) } };
  await timed(`${name}: lowering the part's`, () => admin("parts/update", { id: part_id, change }));

  const everything = await timed(`${name}: listing the lab's tests`, () => admin("overview/everything"));
  const hers = everything.filter(it => it.engineer.id === id);
  assert.equal(hers.filter(it => it.status === "lost_pass" || it.status === "refused").length, 5000);
  assert.ok(hers.some(it => it.status === "lost_pass"));
}

await inLab(async admin => {
  await takeBack(admin, "Ann", () => scattered("log_log", 3, 8), () => scattered("log_log", 3, 7));
  await takeBack(admin, "Di", tooth, () => scattered("linear", 7, 7.1));
});
