// Draws the world, from far to near. Nothing is kept on the GPU, so losing it loses nothing.
import browser
import gpu
import graphics { Frame, RenderPass }
import shading { black }
import ../hand { Hand }
import ../meadow { PlotId }
import ../world { World }
import ./bough
import ./cells { Tile }
import ./flowers
import ./ink { Ink }
import ./insects
import ./landscape
import ./light
import ./marks
import ./scenery

pub fn draw(shown: World, viewer: Hand, canvas: HTMLCanvasElement) {
  frame = Frame.new(canvas)
  lens = shown.camera.view()
  pen = Ink { pixel: lens.size.y / F32(frame.height), seconds: F32(shown.seconds) }
  frame.render_to_screen(black, (edit pass) => {
    pass.camera = lens
    draw_outdoors(edit pass, shown, pen)
    draw_comb(edit pass, shown, pen)
    pass.draw_quads(
      gpu.Buffer.of(insects.all(shown)),
      :premultiplied,
      insect => insect.quad(),
      (pixel, insect) => insect.color_at(pixel, pen),
    )
    pass.draw_quads(
      gpu.Buffer.of(marks.all(shown, viewer)),
      :premultiplied,
      mark => mark.quad(pen),
      (pixel, mark) => mark.color_at(pixel, pen),
    )
  })
}

fn draw_outdoors(edit pass: RenderPass, shown: World, pen: Ink) {
  look = scenery.of(shown.colony.season())
  pass.fill(pixel => landscape.color_at(pixel.position_2d(), pen, look))
  draw_blooms(edit pass, shown, shown.meadow.planted, pen)
  pass.draw_quads(
    gpu.Buffer.of(bough.leaves(shown.camera.view(), pen.seconds, look)),
    :alpha,
    leaf => leaf.quad(),
    (pixel, leaf) => leaf.color_at(pixel, pen),
  )
}

fn draw_comb(edit pass: RenderPass, shown: World, pen: Ink) {
  (is_still, look) = (shown.colony.has_starved, scenery.of(shown.colony.season()))
  pass.fill_with_alpha(:premultiplied, pixel => light.backing(pixel.position_2d(), pen))

  // The flowers that the slab's side would hide are drawn again in front of it.
  hidden = shown.meadow.planted.filter(plot => light.beyond_slab(meadow.place_of(plot)) < 0)
  draw_blooms(edit pass, shown, hidden, pen)
  draw_tiles(edit pass, cells.fixed_tiles(shown.colony.hive.cells, shown.cut), pen, is_still)
  pass.draw_quads(
    gpu.Buffer.of([bough.strip(shown.camera.view())]),
    :alpha,
    strip => strip,
    (pixel, _) => bough.bark_at(pixel.position_2d(), pen, look),
  )

  lifted = shown.cut else return
  (center, radius, lift) = (lifted.center(), F32(lifted.piece.radius), lifted.lift)
  pass.fill_with_alpha(
    :alpha,
    pixel => light.shadow_of_piece(pixel.position_2d() - center, radius, lift),
  )
  draw_tiles(edit pass, cells.lifted_tiles(shown.colony.hive.cells, lifted), pen, is_still)
}

fn draw_blooms(edit pass: RenderPass, shown: World, plots: [PlotId], pen: Ink) {
  pass.draw_quads(
    gpu.Buffer.of(flowers.blooms(shown.meadow, plots, shown.colony.season(), pen.seconds)),
    :premultiplied,
    bloom => bloom.quad(),
    (pixel, bloom) => bloom.color_at(pixel, pen),
  )
}

fn draw_tiles(edit pass: RenderPass, tiles: List<Tile>, pen: Ink, is_still: Bool) {
  pass.draw_quads(
    gpu.Buffer.of(tiles),
    :alpha,
    tile => tile.quad(pen),
    (pixel, tile) => tile.color_at(pixel, pen, is_still),
  )
}
