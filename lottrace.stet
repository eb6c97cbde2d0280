// Traces hundreds of suspect ingredient lots through a factory's batch history at once.
//
// Fill a Records, arrange it with `History.of`, and then ask about it with `Trace.of`,
// `Chains.of` or `Ancestry.of`. `Grades.of` sorts a trace's flagged lots by how they were exposed,
// and its `batches_put_forward` are the ones to release.

pub module

import ./src/ancestry
import ./src/chains
import ./src/grades
import ./src/history
import ./src/origins
import ./src/records
import ./src/tracing

pub type Records = records.Records
pub type EndsBeforeStart = records.EndsBeforeStart

pub type History = history.History
pub type UnknownLots = history.UnknownLots
pub type Gap = history.Gap
pub type GapReason = origins.GapReason

pub type Trace = tracing.Trace
pub type Verdict = tracing.Verdict

pub type Grades = grades.Grades
pub type Grade = grades.Grade
pub type SuspectGrade = grades.SuspectGrade

pub type Chains = chains.Chains
pub type Step = chains.Step
pub type Via = chains.Via

pub type Ancestry = ancestry.Ancestry
pub type Ingredient = ancestry.Ingredient
