// The jobs that the scripts here race over.
import { call } from "./calls.mjs"

export const hour = 3_600_000
const day = 24 * hour
const midnight = Math.floor(Date.now() / day) * day

// All 144 of a full closure.
export const everyStrand = Array.from({ length: 144 }, (_, i) => ({ tray: 1 + Math.floor(i / 12), fiber: 1 + (i % 12) }))

// Four hours from 23:00 UTC, this many days from now, or from `later` than that.
export function night(days, later = 0) {
  const start = midnight + days * day + 23 * hour + later
  return { start: new Date(start), end: new Date(start + 4 * hour) }
}

// Sam requests a job, and Bea consents for the bank. Tray 1 blue is its main circuit at "mill", and
// its backup at "yard". Returns the terms that the crew acts on, and what Bea was shown.
export async function consentedJob({ sam, bea }, closure_id, window, strands = [{ tray: 1, fiber: 1 }]) {
  const plan = { strands, window, notes: "" }
  const id = await call(sam, "planning/request", { closure_id, work: "repair", plan })
  const shown = await call(bea, "notices/one", { id })
  await call(bea, "notices/answer", { seen: shown.question, verdict: "consented" })
  return { id, terms: { id, plan, objection: null }, shown }
}
