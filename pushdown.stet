// Checks a client's filter and sort request, and divides it into work for a source of records and
// work to do afterward.

pub module

must only panic explicitly

import ./src/complexity
import ./src/conditions
import ./src/filters
import ./src/predicates
import ./src/refusals
import ./src/requests
import ./src/schemas
import ./src/sorting
import ./src/sources
import ./src/splitting
import ./src/stages
import ./src/values

pub type Kind = values.Kind
pub type Finite = values.Finite
pub type Value = values.Value
pub type Record = values.Record
pub type Test = conditions.Test
pub type Operator = conditions.Operator
pub type Condition = conditions.Condition
pub type Filter = filters.Filter
pub type Predicate = predicates.Predicate
pub type Order = sorting.Order
pub type SortKey = sorting.SortKey
pub type Stage = stages.Stage
pub type Field = schemas.Field
pub type Schema = schemas.Schema
pub type Access = schemas.Access
pub type Request = requests.Request
pub type Depth = complexity.Depth
pub type Limits = complexity.Limits
pub type Refusal = refusals.Refusal
pub type LimitName = refusals.LimitName
pub type Column = sources.Column
pub type Source = sources.Source
