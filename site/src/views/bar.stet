// One bar of the xylophone.
import ../game
import ../rules/layout

pub view Bar(bar: Int) {
  live half = 66.0

  <g id="bar-{bar + 1}" class="bar" transform={layout.center(game.staircase, bar).translation()}>
    <rect class="edge" x={-@half} y="-20" width={@half * 2.0} height={layout.bar_height} rx="11"/>
    <rect class="face" x={-@half} y="-26" width={@half * 2.0} height={layout.bar_height} rx="11"/>
    <path class="grain" d="M -48 -15 q 24 -4 48 0 t 48 -1 M -46 16 q 30 3 50 -1 t 44 1"/>
    <circle class="pin" cx={16.0 - @half} r="4.5"/>
    <circle class="pin" cx={@half - 16.0} r="4.5"/>
    <rect class="socket" x="-19" y="-19" width="38" height="38" rx="8"/>
  </g>
}
