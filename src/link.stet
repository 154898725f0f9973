// The link between the two sites. Nothing here waits or reads a clock.
import ./admission { Refusal }
import ./channel { Channel }
import ./optics { carries_well }
import ./route { NotOnRoute, Route, Side, Work }

pub type Link {
  pub readonly main: Route,
  pub readonly spare: Route,
  pub readonly channels: List<Channel> = [],  // in the order that they were added
}
  // No two channels have the same name or the same color.
  claim every i in 0..@channels.size {
    every j in 0..i {
      @channels[i].name != @channels[j].name and @channels[i].color != @channels[j].color
    }
  }

pub data NoSuchChannel {}

pub fn Link.new(take main: Route, take spare: Route) -> Link { Link { main, spare } }

pub fn Link.route(self, side: Side) -> read Route {
  match side {
    :main => @main
    :spare => @spare
  }
}

pub fn Link.work_on(edit self, side: Side, work: Work) fails NotOnRoute {
  match side {
    :main => @main.apply(work)
    :spare => @spare.apply(work)
  }
}

pub fn Link.add(edit self, channel: Channel) fails Refusal {
  claim if fails { identical(self, old self) }
  claim if succeeds { @channels == old @channels + [channel] }
  claim @main == old @main and @spare == old @spare

  // Adding a channel leaves none below its margin, on any route that light gets through.
  claim if succeeds and @main.spans.all(span => not span.is_cut) { carries_well(@main, @channels) }
  claim if succeeds and @spare.spans.all(span => not span.is_cut) {
    carries_well(@spare, @channels)
  }

  @channels = admission.admit(@main, @spare, @channels, channel)
}

pub fn Link.drop(edit self, name: Str) fails NoSuchChannel {
  index = @channels.find_where(channel => channel.name == name) else fail NoSuchChannel {}
  _ = @channels.remove(index)
}
