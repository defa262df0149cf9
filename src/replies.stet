// The replies that take more than a word or two.
import ./cemetery { Cemetery, Footpath, Grave }
import ./misses { Miss, Misses }
import ./rejection { Rejection }
import ./reports { ReportRows }
import ./requests { Request }
import ./routes { Leg }
import ./values { Name, RequestId }
import ./walks { Walk, Walks }

pub fn listing(lines: [Text]) -> Text {
  var reply = "OK {lines.size}"
  for line in lines { reply.add("\n{line}") }
  reply
}

pub fn path_line(name: Str, path: Footpath) -> Text {
  status = if path.is_open { "open" } else { "closed" }
  "{name} {path.from} {path.to} {path.seconds} {path.surface.name} {status}"
}

pub fn grave_line(name: Str, grave: Grave) -> Text {
  "{name} {grave.place} {grave.seconds} {grave.description}"
}

// This isn't given the State, so it can't reveal a request that isn't among the rows.
pub fn request_listing(rows: [(RequestId, Request)], walks: Walks, misses: Misses) -> Text {
  listing(rows.map(((id, request)) => request_line(id, request, walks, misses)))
}

fn request_line(id: RequestId, request: Request, walks: Walks, misses: Misses) -> Text {
  status: Text = match request.answer {
    none if walks.has_stop_at(request.grave) => "on_walk"
    none if misses.is_with_staff(request.grave) => "with_staff"
    none => "waiting"
    some(:photographed(link)) => "photographed {link}"
    some(:declined(reason)) => "declined {reason}"
  }

  "{id} {request.family} {request.grave} {request.asked_at} {status}"
}

pub fn miss_line(grave: Str, miss: Miss) -> Text {
  match miss {
    :once(by) => "{grave} {by}"
    :referred(first, second) => "{grave} {first} {second}"
  }
}

pub fn walk_line(visitor: Str, walk: Walk) -> Text {
  var line = "{visitor} {walk.route.outing.gate} {walk.expires}"
  for grave in walk.unfinished { line.add(" {grave}") }
  line
}

// Each path has one line, with all of its reporters. A page may have a million of them, so each is
// written as it's read.
pub fn report_listing(take rows: ReportRows, max_lines: Size) -> Text {
  var lines = Map<Name, Text>()
  for row in take rows {
    (path, visitor) = row.key()
    if lines.size == max_lines and not lines.has(path) { break }
    lines.get_or_insert(path, path).add(" {visitor}")
  }

  listing(lines.values())
}

// This is the only way that a route reaches a visitor. It's checked against the map and their
// reports as they are now.
pub fn directions(cemetery: Cemetery, reported: Set<Name>, walk: Walk) -> Text {
  claim if walk.keeps_promises(cemetery, reported) { succeeds } else { fails :blocked }

  route = walk.route_today(cemetery, reported) else fail Rejection.blocked
  summary = "walk {route.outing.gate} {route.seconds()} {walk.expires}"
  listing([summary] + route.legs.map(leg => leg_line(cemetery, walk, leg)))
}

fn leg_line(cemetery: Cemetery, walk: Walk, leg: Leg) -> Text {
  match leg.action {
    :follow(name) => {
      path = cemetery.paths.get(name) else panic("a route's paths are on the map")
      "go {name} {leg.to} {leg.seconds} {path.surface.name}"
    }
    :visit(name) => {
      grave = cemetery.graves.get(name) else panic("a route's graves are on the map")
      status = if walk.unfinished.has(name) { "unfinished" } else { "confirmed" }
      "stop {name} {leg.seconds} {status} {grave.description}"
    }
  }
}

// The reply to a confirmed, reopened or skipped stop, which warns a visitor whose walk is blocked.
pub fn progress(cemetery: Cemetery, reported: Set<Name>, walk: Walk) -> Text {
  claim if walk.keeps_promises(cemetery, reported) {
    result == "OK {walk.unfinished.size} clear"
  } else {
    result == "OK {walk.unfinished.size} blocked"
  }

  status = if walk.route_today(cemetery, reported) is none { "blocked" } else { "clear" }
  "OK {walk.unfinished.size} {status}"
}
