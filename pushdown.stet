// Checks a client's filter and sort request, and divides it into work for a source of records and
// work to do afterward. README.md has an example.

pub module

must only panic explicitly

import ./src/complexity
import ./src/conditions
import ./src/filters
import ./src/paging
import ./src/planning
import ./src/positions
import ./src/predicates
import ./src/refusals
import ./src/requests
import ./src/schemas
import ./src/sorting
import ./src/sources
import ./src/stages
import ./src/values

// Records.
pub type Kind = values.Kind
pub type Finite = values.Finite
pub type Value = values.Value
pub type Record = values.Record

// What a client asks for.
pub type Request = requests.Request
pub type Filter = filters.Filter
pub type Test = conditions.Test
pub type SortKey = sorting.SortKey
pub type Order = sorting.Order
pub type Position = positions.Position

// What the service allows.
pub type Schema = schemas.Schema
pub type Field = schemas.Field
pub type Access = schemas.Access
pub type Limits = complexity.Limits
pub type Depth = complexity.Depth

// What the source can do.
pub type Source = sources.Source
pub type Column = sources.Column
pub type Operator = conditions.Operator

// The outcome.
pub type Plan = planning.Plan
pub type Paging = paging.Paging
pub type Page = paging.Page
pub type SchemaMismatch = paging.SchemaMismatch
pub type Stage = stages.Stage
pub type Predicate = predicates.Predicate
pub type Condition = conditions.Condition
pub type Refusal = refusals.Refusal
pub type LimitName = refusals.LimitName

// Checks a client's request, and divides it into two stages. Ask the source for the plan's `source`
// stage, and pass the records that it returns to the plan's `page` method.
pub fn plan(
  request: Request,
  schema: Schema,
  access: Access,
  source: Source,
  limits: Limits = Limits {},
) -> Plan fails Refusal {
  claim same as planning.plan
  claim terminates
  claim never panics except ["deep recursion"]

  planning.plan(request, schema, access, source, limits)
}
