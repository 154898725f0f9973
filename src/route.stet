// One route's equipment and its settings. optics.stet works out what they do to the light.
//
//     transmitters > amp 1 > span 1 > amp 2 > … > span N > amp N+1 > receivers
import ./units { Db }

pub const max_spans = 32
pub const max_span_km = 150

pub const multiplexer_loss: Db = 10  // from the transmitters to the first amplifier
const fiber_loss_per_km: Db = 0.2
const connector_loss: Db = 1  // in each span

pub type Km = Int where 1 <= it <= max_span_km
pub type Gain = Db where 0 <= it <= 35
pub type BendLoss = Db where 0 <= it <= 40

// Which of the link's two routes.
pub type Side = main | spare

pub data Span { km: Km, bend: BendLoss = 0, is_cut: Bool = false }

// Callers number spans and amplifiers from 1, starting at the transmitters. Each amplifier feeds
// the span that has its number, and the last one feeds the receivers.
pub type Route { pub readonly spans: List<Span>, pub readonly gains: List<Gain> }
  where 1 <= spans.size <= max_spans and gains.size == spans.size + 1

// A change to one span or amplifier.
pub type Work =
  | cut(span: Int)
  | splice(span: Int)
  | bend(span: Int, loss: BendLoss)
  | gain(amp: Int, gain: Gain)

pub type NotOnRoute = span | amp

// What the span loses in the middle of the band, when it's straight and whole.
pub fn Span.design_loss(self) -> Db { fiber_loss_per_km * @km + connector_loss }

// Each amplifier starts with the gain that makes up for the loss before it.
pub fn Route.new(lengths: [Km]) -> Route {
  require 1 <= lengths.size <= max_spans

  spans = lengths.map(km => Span { km })
  var gains: List<Gain> = [multiplexer_loss]
  for span in spans { gains.push(span.design_loss()) }
  Route { spans, gains }
}

// Reads span lengths such as "80,75,90".
pub fn Route.parse(text: Str) -> Route? {
  var lengths = List<Km>()
  for part in text.split(',') { lengths.push(try Km.of(try part.parse_digits(10))) }
  if not (1 <= lengths.size <= max_spans) { return none }
  Route.new(lengths)
}

pub fn Route.apply(edit self, work: Work) fails NotOnRoute {
  claim succeeds == (old self).has_place_for(work)
  claim if succeeds { @is_after(work, old self) } else { self == old self }
  claim if succeeds and work is :cut(span) {
    @first_cut() == min((old self).first_cut() else span, span)
  }

  match work {
    :cut(span) => @spans[@span_index(span)].is_cut = true
    :splice(span) => @spans[@span_index(span)].is_cut = false
    :bend(span, loss) => @spans[@span_index(span)].bend = loss
    :gain(amp, gain) => @gains[@amp_index(amp)] = gain
  }
}

pub spec fn Route.has_place_for(self, work: Work) -> Bool {
  match work {
    :cut(span) | :splice(span) | :bend(span, _) => 1 <= span <= @spans.size
    :gain(amp, _) => 1 <= amp <= @spans.size + 1
  }
}

// This is `before` with the one setting that `work` names changed, and all else as it was.
pub spec fn Route.is_after(self, work: Work, before: Route) -> Bool {
  @spans.size == before.spans.size
    and every index, span in before.spans {
      @spans[index] == match work {
        :cut(number) if number == index + 1 => Span { ..span, is_cut: true }
        :splice(number) if number == index + 1 => Span { ..span, is_cut: false }
        :bend(number, bend) if number == index + 1 => Span { ..span, bend }
        else => span
      }
    }
    and every index, gain in before.gains {
      @gains[index] == if work is :gain(amp, setting) and amp == index + 1 { setting } else { gain }
    }
}

// The number of the cut span that's nearest to the transmitters.
pub fn Route.first_cut(self) -> Int? {
  claim (result is none) == @spans.all(span => not span.is_cut)
  claim if result is some(number) {
    1 <= number <= @spans.size
      and @spans[number - 1].is_cut
      and every index in 0..number - 1 { not @spans[index].is_cut }
  }

  (try @spans.find_where(span => span.is_cut)) + 1
}

// The route as it will be once every cut is mended.
pub fn Route.spliced(self) -> Route {
  claim result.spans.all(span => not span.is_cut)
  claim if @spans.all(span => not span.is_cut) { result == self }
  claim result.gains == @gains
  claim every index, span in @spans {
    result.spans[index].km == span.km and result.spans[index].bend == span.bend
  }

  Route { ..self, spans: @spans.map(span => Span { ..span, is_cut: false }) }
}

fn Route.span_index(self, number: Int) -> Size fails NotOnRoute {
  if not (1 <= number <= @spans.size) { fail NotOnRoute.span }
  number - 1
}

fn Route.amp_index(self, number: Int) -> Size fails NotOnRoute {
  if not (1 <= number <= @gains.size) { fail NotOnRoute.amp }
  number - 1
}
