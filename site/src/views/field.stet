// The turnip field along the bottom of the page, where each verdict is acted out.
import ../game/playback
import ../game/work
import ../geometry/anatomy { Anatomy }
import ../rules/motion { Motion }
import ../words
import ./hare { Hare }
import ./hedgehog { StandingHedgehog }

pub view Field() {
  live is_racing = playback.shown_verdict?.is_win() == true

  <div class="field" class.racing={@is_racing}>
    <Scenery/>
    <div class="furrow">
      if playback.shown_verdict is some(verdict) {
        for i, layer in verdict.layers key i {
          <div class="runner post-{i} coat-{i}">
            // Identical pieces land on the same cells, so they're drawn alike to the last quill.
            cells = layer.landed().sorted_by(cell => (cell.q, cell.r))
            <div class="figure"><StandingHedgehog body={Anatomy(cells, Motion {})}/></div>
            if @is_racing {
              <p class="bubble">
                if i < 2 { "I’m already here!" } else { "And here!" }
              </p>
            }
          </div>
        }
      }
      <div class="hare">
        <div class="figure"><Hare/></div>
        if not @is_racing {
          <p class="bubble">{words.hare_says(work.race, playback.shown_verdict)}</p>
        }
      </div>
    </div>
  </div>
}

view Scenery() {
  <svg
    class="scenery"
    viewBox="0 0 2400 160"
    preserveAspectRatio="xMidYMax slice"
    aria-hidden="true"
  >
    <circle cx="1480" cy="66" r="46" fill="#f6b95c"/>
    <path
      fill="#d9cf9a"
      d="M0 60 210 30l260 42 250-36 280 40 220-30 300 32 250-44 330 38 300-30v118H0Z"
    />
    for x in [130, 170, 590, 625, 1090, 1770, 1805, 1835, 2250] {
      <path fill="#9db07c" d="M{x} {26 + x % 17}l13 28h-6l13 36h-40l13-36h-6Z"/>
    }
    <path fill="#b3c283" d="M0 84l380-12 420 20 440-16 420 14 380-16 360 12v74H0Z"/>
    <path fill="#8fae68" d="M0 108l600-8 640 8 560-8 600 6v54H0Z"/>
    <path fill="#b98f5e" d="M0 124h2400v18H0Z"/>
    <path fill="#6d9455" d="M0 142h2400v18H0Z"/>
    for i in 0..40 {
      <g transform="translate({i * 60 + i * 7 % 23} {157 + i % 3})">
        <path fill="#3f6e44" d="M0-4l-9-9 7 2 2-7 2 7 7-2Z"/>
        <circle r="6" fill="#ecd5e6"/>
      </g>
    }
  </svg>
}
