#!/usr/bin/env node
// Handovers on the built server: two duty officers hand one signed permit to different splicers at
// once, again and again, until it has a long list of earlier splicers.
import assert from "node:assert/strict"
import { call, onSample, post } from "./calls.mjs"
import { consentedJob, night } from "./jobs.mjs"

const rounds = 300

async function addThirdSplicer({ admin }) {
  const { id, post: was } = (await call(admin, "people/list", {})).find(it => it.email.startsWith("alma"))
  await call(admin, "people/set_post", { id, change: { was, now: { role: "splicer", company_id: null } } })
}

async function race({ dana, omar }, id) {
  const { custody: seen } = await call(dana, "sheet/one", { id })
  const choices = await call(dana, "handover/choices", { id })
  const replies = await Promise.all(
    [dana, omar].map((officer, i) => post(officer, "handover/give", { seen, to_id: choices[i].id })),
  )

  const refusals = replies.filter(reply => !reply.ok)
  assert.equal(refusals.length, 1)
  assert.match(await refusals[0].text(), /has changed hands/)
  const { splicer, status } = await call(dana, "sheet/one", { id })
  assert.deepEqual([splicer, status], [choices[replies.findIndex(reply => reply.ok)].name, "signed"])
}

await onSample(["sam", "bea", "dana", "omar"], async people => {
  await addThirdSplicer(people)
  const { id, terms } = await consentedJob(people, "mill", night(2))
  await call(people.dana, "signing/sign", { seen: terms })
  const notice = await call(people.bea, "notices/one", { id })
  for (let round = 0; round < rounds; round++) await race(people, id)

  const log = await call(people.sam, "journal/of_permit", { id })
  assert.equal(log.filter(line => line.text.includes(" handed ")).length, rounds)
  assert.deepEqual(await call(people.bea, "notices/one", { id }), notice)
})
