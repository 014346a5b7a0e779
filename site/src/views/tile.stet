// A letter tile, drawn around the origin. The rack runs through the rainbow as its notes rise.
import ../rules/words { Letter }
import ../scene

// How far up the rack a tile is, from 0 to 1.
pub fn height_of(tile: Letter) -> F64 {
  rank = scene.tiles.find(tile) else panic("only a tile from the rack is drawn")
  F64(rank) / F64(max(scene.tiles.size - 1, 1))
}

pub fn hue_of(tile: Letter) -> F64 { (8.0 + height_of(tile) * 270.0).round() }

pub view Tile(tile: Letter) {
  live hue = hue_of(tile)

  <g class="tile">
    <rect x="-23" y="-20" width="46" height="45" rx="9" fill="hsl({@hue} 38% 38%)"/>
    <rect class="top" x="-23" y="-25" width="46" height="45" rx="9" fill="hsl({@hue} 72% 80%)"/>
    <text y="8.5">{words.capital(tile)}</text>
  </g>
}

// The same, for use outside the staircase's picture.
pub view LooseTile(tile: Letter) {
  <svg viewBox="-25 -26 50 52" aria-hidden="true"><Tile tile={tile}/></svg>
}
