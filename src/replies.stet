// The replies that take more than a word or two.
import ./cemetery { Footpath, Grave }
import ./requests { Request }
import ./values { RequestId }

pub fn listing(lines: [Text]) -> Text {
  var reply = "OK {lines.size}"
  for line in lines { reply.add("\n{line}") }
  reply
}

pub fn path_line(name: Str, path: Footpath) -> Text {
  status = if path.is_open { "open" } else { "closed" }
  "{name} {path.from} {path.to} {path.seconds} {path.surface.name} {status}"
}

pub fn grave_line(name: Str, grave: Grave) -> Text {
  "{name} {grave.place} {grave.seconds} {grave.description}"
}

pub fn request_line(id: RequestId, request: Request) -> Text {
  status: Text = match request.answer {
    none => "waiting"
    some(:photographed(link)) => "photographed {link}"
    some(:declined(reason)) => "declined {reason}"
  }

  "{id} {request.family} {request.grave} {request.asked_at} {status}"
}
