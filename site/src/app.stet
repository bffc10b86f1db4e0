import browser
import ./picture/ground { Ground, paint_land, paint_water }
import ./picture/screen
import ./rules/season { Season }

var season = Season(:pool)

fn paint(canvas: HTMLCanvasElement) {
  pen = canvas.get_context("2d") else return
  loop {
    _ = await Window.next_frame()
    if not screen.fit(pen) { continue }
    creek = @season.creek
    ground = Ground {
      bed: creek.silt.bed,
      mud: creek.mud,
      first_bed: creek.first_bed,
      level: creek.water.level,
    }

    paint_water(pen, ground)
    paint_land(pen, ground)
  }
}

view Page() {
  <main>
    <header><h1>"Mudballs in the Creek"</h1></header>
    <div class="creek">
      <canvas
        id="ground"
        role="img"
        aria-label="The creek"
        on.mount={await paint(element)}
      ></canvas>
    </div>
  </main>
}
