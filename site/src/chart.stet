// A journey, drawn as a noodle. Time runs across the chart, and the canal runs down it.
import ./art/thing { Picture }
import ./canal
import ./clock
import ./geometry { Point, boat_length }
import ./journeys { Strand }

fn spot(strand: Strand, step: Int) -> Point {
  Point {
    x: 15.0 + 270.0 * F64(strand.time_of(step)) / F64(clock.closing),
    y: 10.0 + 120.0 * F64(strand.places[step]) / (F64(canal.columns) * boat_length),
  }
}

// The corners are rounded off, by curving from the middle of each step to the middle of the next.
fn noodle(strand: Strand) -> Text {
  last = strand.places.size - 1
  var path = "M{spot(strand, 0).pair()}"
  for step in 1..last {
    corner = spot(strand, step)
    path += "Q{corner.pair()} {corner.toward(spot(strand, step + 1), 0.5).pair()}"
  }

  path + "L{spot(strand, last).pair()}"
}

pub view Chart(strands: [Strand]) {
  live titles = strands.map(strand => strand.thing.title).join(", then the ")

  <svg class="chart" viewBox="0 0 300 150" role="img" aria-label="A journey on the {@titles}">
    <Grid/>
    for n, strand in strands key n {
      <path class="casing" d={noodle(strand)}/>
      <path class="strand" d={noodle(strand)} stroke={strand.thing.color}/>
    }
    for n, strand in strands key n {
      <g transform="translate({spot(strand, strand.places.size - 1).pair()}) scale(0.5)">
        <circle r="21" class.latest={n + 1 == strands.size}/>
        <Picture thing={strand.thing} is_full={true}/>
      </g>
    }
  </svg>
}

view Grid() {
  <path d="M0 0H300V36H0Z" fill="#dcecc4"/>
  <path d="M0 36H300V100H0Z" fill="#d3ebe2"/>
  <path d="M0 100H300V136H0Z" fill="#f6e2bd"/>
  <path d="M15 0V136M105 0V136M195 0V136M285 0V136" stroke="#fff"/>
  <g text-anchor="end" font-style="italic">
    <text x="281" y="12">"gardens"</text>
    <text x="281" y="71">"town"</text>
    <text x="281" y="131">"kiln and temple"</text>
  </g>
  for hour in 0..=3 {
    <text x={15 + 90 * hour} y="148" text-anchor="middle">
      {clock.label(hour * 60 * clock.ticks_per_minute)}
    </text>
  }
}
