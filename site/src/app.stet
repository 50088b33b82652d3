import ./clock
import ./market
import ./ride { Ride }
import ./stage { Stage }

var camera = Ride(Frozen.of(market.simulate(1)), :red_bowl, 0)

view Page() {
  <main>
    <Stage ride={@camera}/>
    <input
      type="range"
      aria-label="Time"
      min="0"
      max={clock.closing}
      step={clock.ticks_per_minute}
      value={@camera.time}
      on.input={@camera.seek(value)}
    />
  </main>
}
