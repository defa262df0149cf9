// The families' requests. The queue is the open ones in the order of their ids, so a request keeps
// its place however often its grave is handed out and comes back.
import server/store
import ./rejection { Rejection }
import ./values { Description, Link, Name, RequestId }

const max_open = 100_000
const max_open_per_family = 500
const max_open_per_grave = 10_000  // One change has to answer them all.

pub type Answer = photographed(Link) | declined(reason: Description)

// A request is open while it has no answer.
pub data Request { family: Name, grave: Name, asked_at: Moment, answer: Answer? = none }

pub data RequestIndexes {
  family: store.Index<Name>,
  is_open: store.Index<Text>,
  open_by_family: store.Index<Name>,
  open_by_grave: store.Index<Name>,
  open_by_both: store.Index<(Name, Name)>,
  photographed_by_grave: store.Index<Name>,
}

pub RequestIndexes is store.Indexes<RequestId, Request> {
  fn add_keys(edit self, _id: RequestId, request: Request) {
    @family.add(request.family)
    if request.answer is none {
      @is_open.add("open")
      @open_by_family.add(request.family)
      @open_by_grave.add(request.grave)
      @open_by_both.add_unique((request.family, request.grave))
    }

    if request.answer is some(:photographed(_)) { @photographed_by_grave.add(request.grave) }
  }
}

pub type Requests {
  pub readonly by_id: store.Table<RequestId, Request, store.InMemory, RequestIndexes> =
    store.Table(),
  last_id: RequestId = RequestId(0),
}

pub Requests is store.Tables

pub fn Requests.new() -> Requests { Requests {} }

// No request has an id that's still to be given out.
pub spec fn Requests.is_valid(self) -> Bool {
  every id: RequestId { @by_id.row(id) is none or id <= @last_id }
}

// The open requests, oldest first.
pub fn Requests.queue(
  self,
) -> store.Iter<RequestId, Request, store.InMemory, store.ByIndex<RequestId>> {
  @by_id.all_with_key(it => it.is_open, "open")
}

// One page of a family's requests, oldest first.
pub fn Requests.of_family(
  self,
  family: Name,
  after: RequestId?,
  page_size: Size,
) -> List<(RequestId, Request)> {
  claim every (id, request) in result {
    request.family == family and @by_id.row(id) == some(request)
  }

  @by_id.all_with_key(it => it.family, family).after(after).limit(page_size).to_list()
}

// Whether this is an open request for the grave.
pub spec fn Requests.is_waiting(self, id: RequestId, grave: Name) -> Bool {
  @by_id.row(id) is some(request) and request.grave == grave and request.answer is none
}

spec fn Requests.waits_for(self, family: Name, grave: Name) -> Bool {
  any id: RequestId { @is_waiting(id, grave) and @by_id.row(id)?.family == family }
}

// Whether the grave has an open request that's at least as old as `id`.
pub spec fn Requests.was_wanted_by(self, id: RequestId, grave: Name) -> Bool {
  any older: RequestId { older <= id and @is_waiting(older, grave) }
}

// Whether each grave's oldest open request is older than those of the graves after it.
pub spec fn Requests.is_oldest_first(self, graves: [Name]) -> Bool {
  every j in 0..graves.size {
    every i in 0..=j {
      every id: RequestId {
        if @is_waiting(id, graves[j]) { @was_wanted_by(id, graves[i]) }
      }
    }
  }
}

pub fn Requests.has_open_for(self, grave: Name) -> Bool {
  claim result == any id: RequestId { @is_waiting(id, grave) }

  @by_id.count_by(it => it.open_by_grave, grave) > 0
}

pub fn Requests.oldest_open_for(self, grave: Name) -> RequestId? {
  @by_id.all_with_key(it => it.open_by_grave, grave).limit(1).keys().first()
}

// Each grave that somebody is waiting for, once, in the order of its oldest request.
pub fn Requests.wanted_graves(self) -> List<Name> {
  claim every grave: Name {
    result.has(grave) == any id: RequestId { @is_waiting(id, grave) }
  }

  claim @is_oldest_first(result)

  ids = @queue().keys()
  prove every j in 0..ids.size {
    every i in 0..j { ids[i] < ids[j] }
  }

  prove every id: RequestId {
    ids.has(id) == (@by_id.row(id) is some(request) and request.answer is none)
  }

  var graves = Set<Name>()
  for done, id in ids {
    invariant every grave: Name {
      graves.has(grave) == any i in 0..done { @is_waiting(ids[i], grave) }
    }

    invariant @is_oldest_first(graves.keys())

    request = @by_id.get(id) else panic("the queue has only stored requests")
    graves.add(request.grave)
  }

  graves.keys()
}

fn Requests.open_id(self, family: Name, grave: Name) -> RequestId? {
  claim if result is not none { @waits_for(family, grave) }

  (id, _) = try @by_id.find(it => it.open_by_both, (family, grave))
  id
}

pub spec fn Requests.is_full(self, family: Name, grave: Name) -> Bool {
  @by_id.rows_with(it => it.is_open, "open").size() >= 100_000
    or @by_id.rows_with(it => it.open_by_family, family).size() >= 500
    or @by_id.rows_with(it => it.open_by_grave, grave).size() >= 10_000
}

// Whether the quotas allow one more open request.
fn Requests.has_room_for(self, family: Name, grave: Name) -> Bool {
  claim result == not @is_full(family, grave)

  @by_id.count_by(it => it.is_open, "open") < max_open
    and @by_id.count_by(it => it.open_by_family, family) < max_open_per_family
    and @by_id.count_by(it => it.open_by_grave, grave) < max_open_per_grave
}

// If the family is already waiting for this grave, returns that request, so it's safe to repeat.
pub fn Requests.add(edit self, family: Name, grave: Name, now: Moment) -> RequestId {
  if @open_id(family, grave) is some(id) { return id }
  if not @has_room_for(family, grave) { fail Rejection.full }

  @last_id = RequestId(Int(@last_id) + 1)
  @by_id.insert(@last_id, Request { family, grave, asked_at: now })
  @last_id
}

pub fn Requests.cancel(edit self, family: Name, id: RequestId) {
  request = @by_id.get(id) else fail Rejection.no_request
  if request.family != family { fail Rejection.no_request }
  if request.answer is not none { fail Rejection.answered }
  @by_id.remove(id)
}

// Answers every open request for a grave, and returns how many there were.
pub fn Requests.answer_all(edit self, grave: Name, answer: Answer) -> Size {
  claim every id: RequestId {
    @by_id.row(id) == answered_if_waiting((old @by_id).row(id), grave, answer)
  }

  ids = @by_id.all_with_key(it => it.open_by_grave, grave).keys()
  prove every id: RequestId {
    ids.has(id)
      == (@by_id.row(id) is some(request) and request.grave == grave and request.answer is none)
  }

  for done, id in ids {
    invariant every other: RequestId {
      before = (old @by_id).row(other)
      @by_id.row(other)
        == if ids[..done].has(other) { answered_if_waiting(before, grave, answer) } else { before }
    }

    _ = @by_id.update(id, request => { request.answer = answer })
  }

  ids.size
}

spec fn answered_if_waiting(row: Request?, grave: Name, answer: Answer) -> Request? {
  request = row else return none
  if request.grave == grave and request.answer is none {
    Request { ..request, answer }
  } else {
    request
  }
}

// Reopens the requests for a grave that were answered with this link, oldest first, and returns how
// many. One stays answered if its family is waiting for the grave by then, or there's no room.
pub fn Requests.recall(edit self, grave: Name, link: Link) -> Size {
  claim every id: RequestId {
    @by_id.row(id) == (old @by_id).row(id)
      or @by_id.row(id) == reopened_if_sent((old @by_id).row(id), grave, link)
  }

  claim every id: RequestId { not @is_recallable(id, grave, link) }

  ids = @by_id.all_with_key(it => it.photographed_by_grave, grave).keys()
  var count = 0
  for done, id in ids {
    invariant every i in 0..done { not @is_recallable(ids[i], grave, link) }

    request = @by_id.get(id) else panic("an index has only stored requests")
    if request.answer == some(:photographed(link))
        and @open_id(request.family, grave) is none
        and @has_room_for(request.family, grave) {
      spec before = self
      @by_id.put(id, Request { ..request, answer: none })

      // Reopening one request never makes room for an earlier one that was left.
      prove every family: Name {
        if before.is_full(family, grave) { @is_full(family, grave) }
      }

      prove every family: Name {
        if before.waits_for(family, grave) { @waits_for(family, grave) }
      }

      count += 1
    }
  }

  count
}

spec fn reopened_if_sent(row: Request?, grave: Name, link: Link) -> Request? {
  request = row else return none
  if request.grave == grave and request.answer == some(:photographed(link)) {
    Request { ..request, answer: none }
  } else {
    request
  }
}

// Whether the request has this link for this grave, and nothing keeps it from being reopened.
pub spec fn Requests.is_recallable(self, id: RequestId, grave: Name, link: Link) -> Bool {
  request = @by_id.row(id) else return false
  request.grave == grave
    and request.answer == some(:photographed(link))
    and not @is_full(request.family, grave)
    and not @waits_for(request.family, grave)
}
