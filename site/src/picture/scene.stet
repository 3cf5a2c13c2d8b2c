// Draws the world, from far to near. Nothing is kept on the GPU, so losing it loses nothing.
import browser
import gpu
import graphics { Frame, RenderPass }
import shading { black }
import ../world { World }
import ./cells { Tile }
import ./ink { Ink }

pub fn draw(shown: World, canvas: HTMLCanvasElement) {
  frame = Frame.new(canvas)
  lens = shown.camera.view()
  pen = Ink { pixel: lens.size.y / F32(frame.height), seconds: F32(shown.seconds) }
  frame.render_to_screen(black, (edit pass) => {
    pass.camera = lens
    draw_tiles(edit pass, cells.tiles(shown.colony.hive.cells), pen)
  })
}

fn draw_tiles(edit pass: RenderPass, tiles: List<Tile>, pen: Ink) {
  pass.draw_quads(
    gpu.Buffer.of(tiles),
    :alpha,
    tile => tile.quad(pen),
    (pixel, tile) => tile.color_at(pixel, pen),
  )
}
