// The link between the two sites. Nothing here waits or reads a clock.
import ./route { NotOnRoute, Route, Side, Work }

pub type Link { pub readonly main: Route, pub readonly spare: Route }

pub fn Link.new(take main: Route, take spare: Route) -> Link { Link { main, spare } }

pub fn Link.route(self, side: Side) -> read Route {
  match side {
    :main => @main
    :spare => @spare
  }
}

pub fn Link.work_on(edit self, side: Side, work: Work) fails NotOnRoute {
  match side {
    :main => @main.apply(work)
    :spare => @spare.apply(work)
  }
}
