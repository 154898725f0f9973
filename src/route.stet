// One route's fiber: a chain of spans, which callers can cut and splice.

pub const max_spans = 32
pub const max_span_km = 150

pub type Km = Int where 1 <= it <= max_span_km

// Which of the link's two routes.
pub type Side = main | spare

pub data Span { km: Km, is_cut: Bool = false }

// Callers number the spans from 1, starting at the transmitters.
pub type Route { pub readonly spans: List<Span> }

// A change to one span.
pub type Work = cut(span: Int) | splice(span: Int)

pub type NotOnRoute = span

pub fn Route.new(lengths: [Km]) -> Route { Route { spans: lengths.map(km => Span { km }) } }

// Reads span lengths such as "80,75,90".
pub fn Route.parse(text: Str) -> Route? {
  var lengths = List<Km>()
  for part in text.split(',') { lengths.push(try Km.of(try part.parse_digits(10))) }
  if lengths.size > max_spans { return none }
  Route.new(lengths)
}

pub fn Route.apply(edit self, work: Work) fails NotOnRoute {
  match work {
    :cut(number) => @spans[@span_index(number)].is_cut = true
    :splice(number) => @spans[@span_index(number)].is_cut = false
  }
}

fn Route.span_index(self, number: Int) -> Size fails NotOnRoute {
  if not (1 <= number <= @spans.size) { fail NotOnRoute.span }
  number - 1
}
