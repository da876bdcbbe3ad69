// A service as one client sees it, for the promises that compare two calls of `plan`.

import ../pushdown { Access, Limits, Refusal, Request, Schema, Source, plan }

pub data Service { schema: Schema, access: Access, source: Source }

pub fn refusal_from(service: Service, request: Request, limits: Limits) -> Refusal? {
  _ = plan(request, service.schema, service.access, service.source, limits) catch refusal {
    return refusal
  }

  none
}
