// Where all the silt has come from, and where it is now. Each side is added up by itself.
import ../game

pub view Ledger() {
  silt = game.season.creek.silt
  (lying, afloat) = (silt.bed.sum(), silt.afloat.sum())

  <section class="card" id="ledger">
    <h2>"Every grain of silt"</h2>
    <dl>
      <Line label="There at the start" grains={silt.at_start}/>
      <Line label="Washed in" grains={silt.washed_in}/>
      <Line label="Thrown" grains={silt.thrown}/>
      <Line label="Entered" grains={silt.at_start + silt.washed_in + silt.thrown}/>
    </dl>
    <dl>
      <Line label="In the bed and banks" grains={lying}/>
      <Line label="Afloat" grains={afloat}/>
      <Line label="Gone downstream" grains={silt.washed_out}/>
      <Line label="Accounted for" grains={lying + afloat + silt.washed_out}/>
    </dl>
  </section>
}

view Line(label: Str, grains: Int) {
  <div><dt>{label}</dt><dd>{grains.with_commas()}</dd></div>
}
