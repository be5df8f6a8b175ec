// The page: it passes input to the world, moves it on 60 times a second, and draws it on each
// frame.
import browser
import gpu
import graphics
import ./announcer { Announcer }
import ./clock
import ./controls
import ./exposure { Exposure }
import ./fire { Fire }
import ./panel { Panel }
import ./report { Report }
import ./scene/picture
import ./scoops { Tipped }
import ./service { Service }
import ./sparks { Sparks }
import ./world { World }

// Sparks.move claims when an ember burns, lands, falls and has its path kept. Nothing goes
// around it.
claim never uses Fire.tick_ember except [Sparks.move]
claim never uses Fire.land except [Sparks.move]
claim never uses Fire.drop except [Sparks.move]
claim never uses Exposure.keep except [Sparks.move]

// An evening is closed only by its own clock, or by the player.
claim never uses World.close except [World.tick, controls.steer]

// Only the player asks for a scoop, so the idle fan never does.
claim never uses Fire.scoop except [World.scoop]
claim never uses World.scoop except [controls.steer]

const tick_ms = 1000.0 / F64(clock.ticks_per_second)

var screen: HTMLCanvasElement? = none
var has_gpu: Bool? = none
var shown: Report? = none
var serving: Service? = none
var latest_scoop: Tipped? = none
var voice = Announcer()

// A browser may take its GPU away, as after a long sleep, and then have none for a while.
task find_gpu {
  loop {
    @has_gpu = await gpu.start()
    if @has_gpu == true {
      await gpu.lost()
      @has_gpu = none
    }

    await sleep(2s)
  }
}

task play {
  var evening = World(1)
  var last_frame = await Window.next_frame(), owed_ms = tick_ms / 4.0
  loop {
    now = await Window.next_frame()

    // Ticks are all the same length. A hidden tab gets no frames, so the gap is limited.
    owed_ms = min(owed_ms + now - last_frame, 6.25 * tick_ms)
    last_frame = now

    // The evening waits while there's no GPU, and goes on from the same moment once there is.
    if @has_gpu != true { continue }
    canvas = @screen else continue
    graphics.resize_to_display(canvas, most_pixels: 2_600_000)
    evening.resize(F32(max(canvas.width, 1)) / F32(max(canvas.height, 1)))
    while owed_ms >= tick_ms {
      controls.steer(edit evening)
      evening.tick()
      owed_ms -= tick_ms
    }

    picture.draw(evening, canvas)
    @shown = report.of(evening.fire)
    @serving = evening.supper.map(meal => service.of(meal))
    @latest_scoop = evening.recent_scoops().last()
    @voice.follow(@serving, evening.time())
  }
}

view Page() {
  <controls.Main class="dark">
    <controls.Canvas
      role="img"
      aria-label="A row of charcoal grills on a quay in Zanzibar, at dusk. Move a palm fan with the pointer or the arrow keys, and hold F to flutter it."
      hidden={@has_gpu == false}
      on.mount={@screen = element}
    />
    <header class="top">
      <h1>"Sparks over the Night Market"</h1>
      <small class="keys">"Arrows move the fan, and F flutters it"</small>
      <controls.Buttons/>
    </header>
    if @has_gpu == false {
      <p class="notice" role="alert">"This page needs WebGPU."</p>
    } else if @shown is some(shown) {
      <Panel shown={shown} serving={@serving} latest_scoop={@latest_scoop}/>
    }
    <p class="sr-only" role="status">{@voice.words}</p>
  </controls.Main>
}
