// Carries out a request, and says what came of it. replies.stet puts that into words.
import ./admission { Refusal }
import ./alarms { events_between, events_of_cut }
import ./count
import ./link { Change, Link, NoSuchChannel, NothingToUndo }
import ./protection { BeginRefusal, NoWindow, Protection }
import ./protocol { Action, Listing, Request }
import ./route { NotOnRoute }
import ./state { State }

pub type Outcome = done | undone(Change) | refused(Reason) | asked_for(Listing)

pub type Reason =
  | not_admitted(Refusal)
  | no_such_channel
  | not_on_route(NotOnRoute)
  | nothing_to_undo
  | cannot_begin(BeginRefusal)
  | no_window

pub fn run(edit state: State, request: Request) -> Outcome {
  spec before = old state.link.protection
  claim result.accounts_for(request, old state.link, state.link)
  claim state.uptime == old state.uptime and state.started == old state.started
  claim keeps_the_wait(before, state.link.protection)
  claim count.follows_change(state.count, old state.count, before, state.link)

  // The log gets all that the command caused, and nothing else.
  claim state.logged == old state.logged + events_between(before, state.link.protection)
  claim if request is :act(:work(side, :cut(span)))
      and 1 <= span <= (old state.link).route(side).spans.size {
    result is :done
      and state.logged
        == old state.logged + events_of_cut(before, (old state.link).channels.size, side, span)
  }

  match request {
    :show(listing) => :asked_for(listing)
    :act(action) => state.change_link(link => apply(edit link, action)) catch reason {
      :refused(reason)
    }
  }
}

fn apply(edit link: Link, action: Action) -> Outcome fails Reason {
  {
    match action {
      :add(channel) => link.add(channel)
      :drop(name) => link.drop(name)
      :work(side, work) => link.work_on(side, work)
      :undo => return :undone(link.undo())
      :begin(side) => link.begin(side)
      :end => link.end()
    }
  } catch e {
    match e {
      Refusal(refusal) => fail :not_admitted(refusal)
      NoSuchChannel(_) => fail :no_such_channel
      NotOnRoute(part) => fail :not_on_route(part)
      NothingToUndo(_) => fail :nothing_to_undo
      BeginRefusal(refusal) => fail :cannot_begin(refusal)
      NoWindow(_) => fail :no_window
    }
  }

  :done
}

// The terms that the claims use.

// An accepted change becomes the latest as it was asked for, even if it changed nothing, and `undo`
// takes back exactly that and names it. A refusal or a listing leaves the link as it was.
spec fn Outcome.accounts_for(self, request: Request, before: Link, after: Link) -> Bool {
  latest = after.latest?.change
  match (request, self) {
    (:act(:add(channel)), :done) => after.undoes_to(before) and latest == :add(channel)
    (:act(:drop(name)), :done) =>
      after.undoes_to(before) and latest is some(:drop(channel)) and channel.name == name
    (:act(:work(side, work)), :done) => after.undoes_to(before) and latest == :work(side, work)
    (:act(:undo), :undone(change)) =>
      before.undoes_to(after) and before.latest?.change == change and latest is none
    (:act(:begin(_) | :end), :done) => latest is none
    (:act(_), :refused(_)) => identical(after, before)
    (:show(wanted), :asked_for(listing)) => listing == wanted and identical(after, before)
    else => false
  }
}

// No command counts as waiting, and one that leaves a fault or a window on the main route starts
// the wait again. So however the main route is repaired, that doesn't itself bring traffic back.
spec fn keeps_the_wait(before: Protection, after: Protection) -> Bool {
  is_held = after.main.has_fault() or after.window == :main
  after.waiting_period == before.waiting_period
    and after.wait_left == (if is_held { before.waiting_period } else { before.wait_left })
    and if before.active is :spare and before.waiting_period > 0s { after.active is :spare }
}
