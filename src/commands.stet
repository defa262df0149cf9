// The commands that write. Each one edits a draft of the State, which is discarded if the command
// is rejected, so a command doesn't have to undo its earlier edits.
import ./access
import ./accounts { Caller }
import ./dispatch
import ./promises
import ./protocol { Command }
import ./rejection { Rejection }
import ./replies
import ./requests { Request }
import ./state { State }
import ./values { Name, RequestId }

// Returns the reply. `staff_names` has the names with a staff token, which REVOKE warns about.
pub fn run(
  edit state: State,
  staff_names: [Text],
  caller: Caller,
  command: Command,
  now: Moment,
) -> Text {
  // ## Every command

  // No grave gets onto two walks, or onto one while it's with staff, and ids stay in order.
  claim if succeeds and (old state).is_valid() { state.is_valid() }

  // ## Who may do what

  // Only staff can change the map or the accounts.
  claim if caller.role is not :staff {
    identical(state.cemetery, old state.cemetery) and identical(state.accounts, old state.accounts)
  }

  // A walk is changed only by its own visitor, or by staff who revoke them.
  claim every visitor: Name {
    state.walks.by_visitor.row(visitor) == (old state.walks.by_visitor).row(visitor)
      or (caller.role is :visitor and caller.name == visitor)
      or (caller.role is :staff and command == :revoke(visitor))
  }

  // A family's other commands are denied, whatever is stored.
  claim if caller.role is :family and command is not :request(_) | :cancel(_) { fails :denied }

  // REVOKE takes away that account's token, and nobody else's.
  claim if succeeds and command is :revoke(name) {
    state.accounts.only_revokes(old state.accounts, name)
  }

  // Its reply is a plain OK only if the name has no staff token.
  claim if succeeds and command is :revoke(name) {
    result == if staff_names.has(name) { "OK still_staff" } else { "OK" }
  }

  // ## The map

  // Staff can always close a path.
  claim if command is :set_open(name, false)
      and caller.role is :staff
      and (old state.cemetery.paths).row(name) is not none {
    succeeds and promises.is_closed(state, name)
  }

  // It stays closed until they open it.
  claim every name: Name {
    if promises.is_closed(old state, name) and command != :set_open(name, true) {
      promises.is_closed(state, name)
    }
  }

  // A path's ends, time and steps are what staff last said they were, and so is a grave.
  claim every name: Name {
    if succeeds {
      promises.path_is_as_given(old state, state, command, name)
        and promises.grave_is_as_given(old state, state, command, name)
    }
  }

  // Correcting a grave leaves the gates and the paths alone, so it can't block a walk that way.
  claim if command is :set_grave(..) {
    identical(state.cemetery.places, old state.cemetery.places)
      and identical(state.cemetery.paths, old state.cemetery.paths)
  }

  // ## Reports of paths

  // A report is made only by its visitor, of an open path. It lasts until they retract it, or staff
  // close or open that path.
  claim every visitor: Name {
    every path: Name {
      was_reported = promises.has_reported(old state, visitor, path)
      is_own = caller == Caller { role: :visitor, name: visitor }
      if succeeds {
        promises.has_reported(state, visitor, path) == match command {
          :report(name) if name == path and is_own =>
            was_reported or not promises.is_closed(state, path)
          :retract(name) if name == path and is_own => false
          :set_open(name, _) if name == path => false
          else => was_reported
        }
      }
    }
  }

  // Making or retracting one changes nothing else, and is refused only if the path isn't on the
  // map, or at the quota.
  claim if command is :report(path) | :retract(path) and caller.role is :visitor {
    identical(state, State { ..old state, reports: state.reports })
      and if state.cemetery.paths.row(path) is none {
        fails :no_path
      } else {
        succeeds
          or (fails :full
            and command is :report(_)
            and (old state.reports.by_path).rows_with(it => it.visitor, caller.name).size() >= 100)
      }
  }

  // ## Requests

  // A family's request is refused only if the grave isn't on the map, or a quota has been reached.
  claim if command is :request(grave) and caller.role is :family {
    if (old state.cemetery.graves).row(grave) is none {
      fails :no_grave
    } else {
      succeeds or (fails :full and (old state.requests).is_full(caller.name, grave))
    }
  }

  // A request is saved under its family's name, and the reply is its id.
  claim if succeeds and command is :request(grave) {
    any id: RequestId {
      result == "OK {id}"
        and state.requests.is_waiting(id, grave)
        and state.requests.by_id.row(id)?.family == caller.name
    }
  }

  // Only a family's own command makes a request, which goes behind all of the others.
  claim every id: RequestId {
    if (old state.requests.by_id).row(id) is none and state.requests.by_id.row(id) is some(added) {
      command == :request(added.grave)
        and caller.role is :family
        and caller.name == added.family
        and added.answer is none
        and if (old state).is_valid() {
          every other: RequestId { (old state.requests.by_id).row(other) is none or other < id }
        }
    }
  }

  // A request keeps its id, and so its place in the queue, unless its own family cancels it.
  claim every id: RequestId {
    if (old state.requests.by_id).row(id) is some(before) {
      match state.requests.by_id.row(id) {
        some(after) => after == Request { ..before, answer: after.answer }
        none => command == :cancel(id) and caller.role is :family and caller.name == before.family
      }
    }
  }

  // To CANCEL, another family's request is just like one that doesn't exist.
  claim if command is :cancel(id) and caller.role is :family {
    match (old state.requests.by_id).row(id) {
      some(own) if own.family == caller.name and own.answer is none =>
        succeeds and result == "OK" and state.requests.by_id.row(id) is none
      some(own) if own.family == caller.name => fails :answered
      else => fails :no_request
    }
  }

  // ## Answers

  // An answer is the one that was sent for that grave, by staff or by the visitor who has that
  // stop. It's never replaced, and only staff's RECALL of that very link takes it away.
  claim every id: RequestId {
    if (old state.requests.by_id).row(id) is some(before)
        and state.requests.by_id.row(id) is some(after)
        and after.answer != before.answer {
      match (before.answer, command) {
        (none, :answer(grave, answer)) =>
          caller.role is :staff and grave == before.grave and after.answer == some(answer)
        (none, :photographed(grave, _)) =>
          promises.is_own_stop(old state, caller, grave) and grave == before.grave
        (some(:photographed(sent)), :recall(grave, link)) =>
          caller.role is :staff and grave == before.grave and link == sent and after.answer is none
        else => false
      }
    }
  }

  // An answer leaves nobody waiting for its grave.
  claim every id: RequestId {
    if state.requests.by_id.row(id) is some(after)
        and after.answer is not none
        and (old state.requests.by_id).row(id) != some(after) {
      not promises.is_wanted(state, after.grave)
    }
  }

  // A photograph reaches every family that was waiting for it.
  claim if succeeds and command is :photographed(grave, link) {
    promises.answers_everyone(old state, state, grave, :photographed(link))
  }

  // Staff can answer any grave on the map that's on nobody's walk, and that reaches them all too.
  claim if command is :answer(grave, answer) and caller.role is :staff {
    succeeds
        == ((old state.cemetery.graves).row(grave) is not none
          and every visitor: Name { not (old state.walks).has_stop(visitor, grave) })
      and if succeeds { promises.answers_everyone(old state, state, grave, answer) }
  }

  // Staff can recall a link from any grave on the map, which changes only the requests. One keeps
  // that link only if its family is waiting for the grave, or a quota has been reached.
  claim if command is :recall(grave, link) and caller.role is :staff {
    identical(state, State { ..old state, requests: state.requests })
      and if state.cemetery.graves.row(grave) is none {
        fails :no_grave
      } else {
        succeeds and every id: RequestId { not state.requests.is_recallable(id, grave, link) }
      }
  }

  // ## Beginning a walk

  // A new walk is the one that was asked for, it keeps its promises, and the reply describes it.
  claim if succeeds and command is :begin_walk(outing) {
    state.walks.by_visitor.row(caller.name) is some(walk)
      and walk.route.outing == outing
      and walk.route.start is none
      and walk.route.keeps_promises(state.cemetery, state.reports.of(caller.name))
      and walk.expires == now + Duration.from_seconds(outing.limit) + 1h
      and result == replies.directions(state.cemetery, state.reports.of(caller.name), walk)
  }

  // Its stops are the graves on its route, and each was wanted, free and not skipped by them.
  claim if succeeds and command is :begin_walk(_) {
    promises.stops_are_wanted(old state, state, caller.name, now)
  }

  // It never takes the place of a walk that has unfinished stops.
  claim if succeeds and command is :begin_walk(_) {
    every grave: Name { not (old state.walks).has_stop(caller.name, grave) }
  }

  // If any walk could serve a request, the visitor gets one, and it serves that or an older one.
  // Nobody else's skips come into it.
  claim if command is :begin_walk(outing) and caller.role is :visitor {
    every id: RequestId {
      if promises.could_serve(old state, caller.name, outing, id, now) {
        succeeds and promises.serves_by(state, caller.name, id)
      }
    }
  }

  // ## Replanning a walk

  // New directions are the ones that were asked for, they add no grave, and the reply has them.
  claim if succeeds and command is :replan(place, limit) {
    promises.is_replanned(old state, state, caller.name, place, limit, now)
      and state.walks.by_visitor.row(caller.name) is some(walk)
      and result == replies.directions(state.cemetery, state.reports.of(caller.name), walk)
  }

  // A visitor who could get to any gate gets directions, or is told that they need longer.
  claim if command is :replan(place, limit) and caller.role is :visitor {
    if promises.could_leave(old state, caller.name, place, now) {
      succeeds or (fails :late(needed) and needed > limit)
    }
  }

  // If that's their own gate, they keep it, and aren't told that they need longer than they do.
  claim if command is :replan(place, _) and caller.role is :visitor {
    every seconds: Int {
      if promises.could_return(old state, caller.name, place, seconds, now) {
        (succeeds and promises.keeps_gate(old state, state, caller.name))
          or (fails :late(needed) and needed <= seconds)
      }
    }
  }

  // ## Confirming and skipping stops

  // A stop can be confirmed by its own visitor until their walk expires, and by nobody else. If its
  // grave has moved, they're told so, unless they'd be refused anyway.
  claim if command is :photographed(grave, _) | :missing(grave) {
    is_theirs = promises.is_own_stop(old state, caller, grave)
      and promises.is_walking(old state, caller.name, now)
    if not is_theirs {
      fails and not fails :moved
    } else if not promises.stops_at_its_place(old state, caller.name, grave) {
      fails :moved
    } else {
      succeeds and promises.finishes_stop(old state, state, caller.name, grave)
    }
  }

  // Whatever the command, a visitor gives a grave an answer or a miss only where it lies.
  claim every grave: Name {
    if succeeds
        and caller.role is :visitor
        and promises.is_answered_or_missed(old state, state, grave) {
      promises.stops_at_its_place(old state, caller.name, grave)
    }
  }

  // A stop can be skipped by its own visitor until their walk expires, and by nobody else.
  claim if command is :skip(grave) {
    succeeds
        == (promises.is_own_stop(old state, caller, grave)
          and promises.is_walking(old state, caller.name, now))
      and if succeeds { promises.skips_stop(old state, state, caller.name, grave) }
  }

  // A visitor's skips are the latest 100 of their own SKIPs. Only their END or REVOKE forgets them,
  // or their walk's expiry.
  claim every visitor: Name {
    before = promises.skips(old state, visitor, now)
    is_own = caller == Caller { role: :visitor, name: visitor }
    if succeeds {
      promises.skips(state, visitor, now) == match command {
        :skip(grave) if is_own => before.last_items(99) + [grave]
        :end_walk if is_own => []
        :revoke(name) if name == visitor => []
        else => before
      }
    }
  }

  // A visitor who confirms, reopens or skips a stop is told "clear" exactly when ROUTE would now
  // answer them.
  claim if succeeds and command is :photographed(..) | :missing(_) | :undo(_) | :skip(_) {
    state.walks.by_visitor.row(caller.name) is some(after)
      and if after.keeps_promises(state.cemetery, state.reports.of(caller.name)) {
        result == "OK {after.unfinished.size} clear"
      } else {
        result == "OK {after.unfinished.size} blocked"
      }
  }

  // ## Returning stops to the queue

  // A stop that SKIP or REPLAN hands back is free again, keeps its place in the queue, and isn't a
  // miss.
  claim if succeeds and command is :skip(_) | :replan(..) {
    promises.only_changes_walk(old state, state, caller.name)
      and if (old state).is_valid() { promises.returns_stops(old state, state, caller.name) }
  }

  // A visitor can always end their walk. That returns its unfinished stops and forgets its skips,
  // and does nothing else.
  claim if command is :end_walk and caller.role is :visitor {
    succeeds
      and result == "OK {(old state.walks.by_visitor).row(caller.name)?.unfinished.size else 0}"
      and promises.only_ends_walk(old state, state, caller.name)
      and if (old state).is_valid() { promises.returns_stops(old state, state, caller.name) }
  }

  // Revoking them does the same to their walk.
  claim if succeeds and command is :revoke(name) {
    promises.only_ends_walk(old state, state, name)
      and if (old state).is_valid() { promises.returns_stops(old state, state, name) }
  }

  // ## Misses

  // A miss is always recorded, and it leaves the requests alone.
  claim if succeeds and command is :missing(grave) and (old state).is_valid() {
    promises.records_miss(old state, state, caller.name, grave)
      and identical(state.requests, old state.requests)
  }

  // No visitor can send a grave to staff alone, and nobody but staff can take one back.
  claim every grave: Name {
    was_with_staff = promises.is_with_staff(old state, grave)
    if promises.is_with_staff(state, grave) and not was_with_staff {
      promises.is_own_stop(old state, caller, grave)
        and (old state.misses.by_grave).row(grave) is some(:once(first))
        and first != caller.name
    } else if was_with_staff
        and not promises.is_with_staff(state, grave)
        and (old state).is_valid() {
      caller.role is :staff
    }
  }

  // A photograph, an answer or REQUEUE clears a grave's misses. Only MISSING and UNDO change them
  // otherwise.
  claim every grave: Name {
    if succeeds and promises.settles(command, grave) {
      state.misses.by_grave.row(grave) is none
    } else if succeeds and command != :missing(grave) and command != :undo(grave) {
      state.misses.by_grave.row(grave) == (old state.misses.by_grave).row(grave)
    }
  }

  // Staff can requeue any grave on the map.
  claim if command is :requeue(grave) and caller.role is :staff {
    succeeds == ((old state.cemetery.graves).row(grave) is not none)
  }

  // UNDO is refused for these reasons, in this order, and otherwise reopens that stop.
  claim if command is :undo(grave) {
    if caller.role is not :visitor {
      fails :denied
    } else if not promises.is_walking(old state, caller.name, now) {
      fails :no_walk
    } else if not promises.is_in_directions(old state, caller.name, grave) {
      fails :no_stop
    } else if not promises.has_missed(old state, caller.name, grave) {
      fails :no_miss
    } else if promises.is_with_staff(old state, grave) {
      fails :with_staff
    } else if any visitor: Name { (old state.walks).has_stop(visitor, grave) } {
      fails :on_walk
    } else {
      succeeds and promises.reopens_stop(old state, state, caller.name, grave)
    }
  }

  // The visitor's miss no longer counts, and nobody else's is taken back.
  claim if succeeds and command is :undo(grave) {
    not promises.has_missed(state, caller.name, grave) and every other: Name {
      other == caller.name
        or promises.has_missed(state, other, grave) == promises.has_missed(old state, other, grave)
    }
  }

  // UNDO changes only the walks and the misses, so no answer, nor a request's place in the queue.
  claim if command is :undo(_) {
    identical(state, State { ..old state, walks: state.walks, misses: state.misses })
  }

  // ## The command itself

  if not access.may_run(caller.role, command) { fail Rejection.denied }

  match command {
    :set_place(name, kind) => state.cemetery.set_place(name, kind)
    :set_path(name, from, to, seconds, surface) =>
      state.cemetery.set_path(name, from, to, seconds, surface)
    :set_open(path, is_open) => {
      state.cemetery.set_open(path, is_open)
      state.reports.clear(path)
    }
    :set_grave(name, grave) => state.cemetery.set_grave(name, grave)
    :enroll(role, name) => {
      token = accounts.new_token()
      state.accounts.enroll(role, name, accounts.hash(token))
      return "OK {token}"
    }
    :reissue(name) => {
      token = accounts.new_token()
      state.accounts.set_token(name, accounts.hash(token))
      return "OK {token}"
    }
    :revoke(name) => {
      state.accounts.set_token(name, none)
      _ = state.walks.end(name)
      if staff_names.has(name) { return "OK still_staff" }
    }
    :request(grave) => {
      state.cemetery.refuse_unknown_grave(grave)
      return "OK {state.requests.add(caller.name, grave, now)}"
    }
    :cancel(id) => state.requests.cancel(caller.name, id)
    :answer(grave, answer) => return "OK {dispatch.answer_for_staff(edit state, grave, answer)}"
    :recall(grave, link) => {
      state.cemetery.refuse_unknown_grave(grave)
      return "OK {state.requests.recall(grave, link)}"
    }
    :requeue(grave) => dispatch.requeue(edit state, grave)
    :begin_walk(outing) => {
      dispatch.begin_walk(edit state, caller.name, outing, now)
      return directions(state, caller.name)
    }
    :replan(place, limit) => {
      dispatch.replan(edit state, caller.name, place, limit, now)
      return directions(state, caller.name)
    }
    :photographed(grave, link) => {
      dispatch.confirm_photograph(edit state, caller.name, grave, link, now)
      return progress(state, caller.name)
    }
    :missing(grave) => {
      dispatch.confirm_missing(edit state, caller.name, grave, now)
      return progress(state, caller.name)
    }
    :undo(grave) => {
      dispatch.undo_miss(edit state, caller.name, grave, now)
      return progress(state, caller.name)
    }
    :skip(grave) => {
      state.walks.skip(caller.name, grave, now)
      return progress(state, caller.name)
    }
    :end_walk => return "OK {state.walks.end(caller.name)}"
    :report(path) => state.reports.add(state.cemetery, caller.name, path)
    :retract(path) => state.reports.retract(state.cemetery, caller.name, path)
  }

  "OK"
}

fn directions(state: State, visitor: Name) -> Text {
  replies.directions(state.cemetery, state.reports.of(visitor), state.walks.of(visitor))
}

fn progress(state: State, visitor: Name) -> Text {
  replies.progress(state.cemetery, state.reports.of(visitor), state.walks.of(visitor))
}
