#!/usr/bin/env node
// A scene's server has one core and a simulated disk. This has two duty officers sign conflicting
// permits at once on the built server, until it holds 200 signed ones, which every change checks.
import assert from "node:assert/strict"
import { call, hour, onSample, post } from "./calls.mjs"

const nights = 200

// Returns the terms of a job on the bank's circuit at "mill", or on its backup at "yard".
async function consentedJob(people, closure_id, start) {
  const window = { start: new Date(start), end: new Date(start + 4 * hour) }
  const plan = { strands: [{ tray: 1, fiber: 1 }], window, notes: "" }
  const id = await call(people.sam, "planning/request", { closure_id, work: "repair", plan })
  const { question } = await call(people.bea, "notices/one", { id })
  await call(people.bea, "notices/answer", { seen: question, verdict: "consented" })
  return { id, plan, objection: null }
}

async function race(people, start) {
  const north = await consentedJob(people, "mill", start)
  const south = await consentedJob(people, "yard", start + hour)
  const replies = await Promise.all([
    post(people.dana, "signing/sign", { seen: north }),
    post(people.omar, "signing/sign", { seen: south }),
  ])

  const refusals = replies.filter(reply => !reply.ok)
  assert.equal(refusals.length, 1)
  assert.match(await refusals[0].text(), /is already signed/)
  for (const [i, { id }] of [north, south].entries()) {
    const { status } = await call(people.sam, "sheet/one", { id })
    assert.equal(status, replies[i].ok ? "signed" : "blocked")
  }
}

await onSample(["sam", "bea", "dana", "omar"], async people => {
  for (let night = 1; night <= nights; night++) await race(people, Date.now() + night * 24 * hour)
})
