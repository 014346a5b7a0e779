// Draws one of the shapes in rules/bar_shape.stet. Its caller can only style it through a class.
import ../rules/bar_shape { Rect }

pub view Slab(shape: Rect, ...rect) {
  <rect ... x={shape.x} y={shape.y} width={shape.width} height={shape.height} rx={shape.corner}/>
}
