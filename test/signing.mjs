#!/usr/bin/env node
// A scene's server has one core and a simulated disk. This has two duty officers sign conflicting
// permits at once on the built server, until it holds 200 signed ones, which every change checks.
import assert from "node:assert/strict"
import { call, onSample, post } from "./calls.mjs"
import { consentedJob, hour, night } from "./jobs.mjs"

const nights = 200

async function race(people, days) {
  const north = await consentedJob(people, "mill", night(days))
  const south = await consentedJob(people, "yard", night(days, hour))
  const replies = await Promise.all([
    post(people.dana, "signing/sign", { seen: north.terms }),
    post(people.omar, "signing/sign", { seen: south.terms }),
  ])

  const refusals = replies.filter(reply => !reply.ok)
  assert.equal(refusals.length, 1)
  assert.match(await refusals[0].text(), /is already signed/)
  for (const [i, { id }] of [north, south].entries()) {
    const { status } = await call(people.sam, "sheet/one", { id })
    assert.equal(status, replies[i].ok ? "signed" : "blocked")
  }
}

await onSample(["sam", "bea", "dana", "omar"], async people => {
  for (let days = 1; days <= nights; days++) await race(people, days)
})
