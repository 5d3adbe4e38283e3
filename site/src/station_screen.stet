// One station, and all that's known about it.
import ../../src/account
import ../../src/measurements
import ../../src/stations
import ./finding_form { AddMeasurement }
import ./layout { Shell }
import ./measurements_table { MeasurementsTable }

view StationScreen(id: Text) at "/stations/{id}" in Shell {
  live station = await Server.stations.one(id)
  live measured = await Server.measurements.at_station(id)
  live is_hydrologist = await Server.account.is_hydrologist()
  var is_adding = false

  <title>{@station.name}</title>
  <header>
    <hgroup><h1>{@station.name}</h1><p>{@station.river}</p></hgroup>
    if @is_hydrologist { <a class="button" href="/stations/{id}/setup">"Set up"</a> }
  </header>
  <section id="measurements">
    <header>
      <h2>"Measurements"</h2>
      if @is_hydrologist {
        <button on.click={@is_adding = true}>"Add a measurement"</button>
      }
    </header>
    <MeasurementsTable listed={@measured} bands={@station.bands} may_strike_out={@is_hydrologist}/>
  </section>
  if @is_adding {
    <AddMeasurement
      station_id={id}
      bands={@station.bands}
      today={@station.today}
      on.close={@is_adding = false}
    />
  }
}
