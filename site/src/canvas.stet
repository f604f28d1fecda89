// Puts the easel's pictures on a canvas. A browser may lose any canvas, as when it resets its
// graphics, and then gives it back blank. So nothing is kept on one that can't be drawn again.
import browser
import ./easel { Easel }
import ./paper { Paper }
import ./picture { Picture }

// How often the browser has given a canvas back.
var restorations = 0

// The sheet's colors have one pixel for each cell, so they're enlarged, and the paper's finer grain
// is blended over them. The last two fields are as they were when it last showed a sheet.
pub type Layers {
  canvas: HTMLCanvasElement,
  colors: OffscreenCanvas,
  grain: OffscreenCanvas,
  paper: Paper? = none,
  restorations_seen: Int = 0,
}

// Its listeners last as long as the caller's task, so make just one for each canvas.
pub fn Layers.new(canvas: HTMLCanvasElement) -> Layers {
  layers = Layers { canvas, colors: OffscreenCanvas(1, 1), grain: OffscreenCanvas(1, 1) }
  canvas.on_contextrestored(_ => @restorations += 1)
  for layer in [layers.colors, layers.grain] { layer.on_contextrestored(_ => @restorations += 1) }
  layers
}

// Whether the sheet has to be shown again, even if it hasn't changed.
pub fn Layers.is_stale(self) -> Bool { @restorations_seen != canvas.restorations }

pub fn Layers.show(edit self, easel: Easel) {
  paper = easel.paper()
  if @is_stale() or @paper != paper { @lay_grain(easel.grain()) }
  @paper = paper
  @restorations_seen = canvas.restorations
  @draw(easel.picture())
}

// Gives none unless the whole picture is in it. It's drawn afresh, and off the GPU, so it doesn't
// depend on what has become of the canvas that's showing.
pub fn png_of(colors: Picture, grain: Picture) -> Blob? {
  canvas = document.create_element("canvas")
  layers = Layers { canvas, colors: OffscreenCanvas(1, 1), grain: OffscreenCanvas(1, 1) }
  pen = try canvas.get_context("2d", will_read_frequently: true)
  colors_pen = try layers.colors.get_context("2d", will_read_frequently: true)
  grain_pen = try layers.grain.get_context("2d", will_read_frequently: true)
  layers.lay_grain(grain)
  layers.draw(colors)
  png = await canvas.blob("image/png")

  // All three are opaque, unless they've been lost.
  corners = [
    pen.get_image_data(0, 0, 1, 1),
    colors_pen.get_image_data(0, 0, 1, 1),
    grain_pen.get_image_data(0, 0, 1, 1),
  ]
  if corners.all(corner => corner.data.list()[3] > 0) { png } else { none }
}

fn Layers.lay_grain(self, grain: Picture) {
  @canvas.width = grain.width
  @canvas.height = grain.height
  fill(@grain, grain)
}

fn Layers.draw(self, colors: Picture) {
  fill(@colors, colors)
  pen = @canvas.get_context("2d") else panic("the canvas has a 2D context")
  pen.global_composite_operation = :source_over
  pen.draw_image(@colors, 0, 0, @canvas.width, @canvas.height)
  pen.global_composite_operation = :overlay
  pen.draw_image(@grain, 0, 0)
}

fn fill(layer: OffscreenCanvas, picture: Picture) {
  if (layer.width, layer.height) != (picture.width, picture.height) {
    layer.width = picture.width
    layer.height = picture.height
  }

  pen = layer.get_context("2d") else panic("the layer has a 2D context")
  pen.put_image_data(ImageData(Uint8ClampedArray(picture.pixels), picture.width), 0, 0)
}
