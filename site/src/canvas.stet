// Puts the easel's pictures on a canvas. A browser may lose any canvas, as when it resets its
// graphics, and then gives it back blank. So nothing is kept on one that can't be drawn again.
import browser
import ./easel { Easel }
import ./paper { Paper }
import ./picture { Picture }

// How often the browser has given a canvas back.
var restorations = 0

// A canvas on the screen. The last two fields are as they were when it last showed a sheet.
pub type Display { layers: Layers, paper: Paper? = none, restorations_seen: Int = 0 }

// Its listeners last as long as the caller's task, so make just one for each canvas.
pub fn Display.new(canvas: HTMLCanvasElement) -> Display {
  layers = Layers(canvas)
  canvas.on_contextrestored(_ => @restorations += 1)
  for layer in layers.offscreen() { layer.on_contextrestored(_ => @restorations += 1) }
  Display { layers }
}

// Whether the sheet has to be shown again, even if it hasn't changed.
pub fn Display.is_stale(self) -> Bool { @restorations_seen != canvas.restorations }

pub fn Display.show(edit self, easel: Easel) {
  paper = easel.paper()
  if @is_stale() or @paper != paper { @layers.lay_grain(easel.grain()) }
  @paper = paper
  @restorations_seen = canvas.restorations
  @layers.draw(easel.picture())
}

// Gives none unless the whole picture is in it. It's drawn afresh, and off the GPU, so it doesn't
// depend on what has become of the canvas that's showing.
pub fn png_of(colors: Picture, grain: Picture) -> Blob? {
  layers = Layers(document.create_element("canvas"))
  if not layers.keep_off_gpu() { return none }
  layers.lay_grain(grain)
  layers.draw(colors)
  png = await layers.canvas.blob("image/png")
  if layers.is_any_lost() { none } else { png }
}

// The sheet's colors have one pixel for each cell, so they're enlarged onto the canvas, and the
// paper's finer grain is blended over them.
type Layers { canvas: HTMLCanvasElement, colors: OffscreenCanvas, grain: OffscreenCanvas }

fn Layers.new(canvas: HTMLCanvasElement) -> Layers {
  Layers { canvas, colors: OffscreenCanvas(1, 1), grain: OffscreenCanvas(1, 1) }
}

fn Layers.offscreen(self) -> [OffscreenCanvas; 2] { [@colors, @grain] }

// This only works before anything is drawn. Returns false if the browser refuses a canvas.
fn Layers.keep_off_gpu(self) -> Bool {
  @canvas.get_context("2d", will_read_frequently: true) is not none
    and @offscreen().all(layer => layer.get_context("2d", will_read_frequently: true) is not none)
}

// Once they've been drawn all three are opaque, unless they've been lost.
fn Layers.is_any_lost(self) -> Bool {
  is_clear(@canvas.get_context("2d")?.get_image_data(0, 0, 1, 1))
    or @offscreen().any(layer => is_clear(layer.get_context("2d")?.get_image_data(0, 0, 1, 1)))
}

fn is_clear(pixel: ImageData?) -> Bool {
  if pixel is some(read_back) { read_back.data.list()[3] == 0 } else { true }
}

fn Layers.lay_grain(self, grain: Picture) {
  @canvas.width = grain.width
  @canvas.height = grain.height
  fill(@grain, grain)
}

fn Layers.draw(self, colors: Picture) {
  fill(@colors, colors)
  pen = @canvas.get_context("2d") else panic("the canvas has a 2D context")
  pen.global_composite_operation = :source_over
  pen.draw_image(@colors, 0, 0, @canvas.width, @canvas.height)
  pen.global_composite_operation = :overlay
  pen.draw_image(@grain, 0, 0)
}

fn fill(layer: OffscreenCanvas, picture: Picture) {
  if (layer.width, layer.height) != (picture.width, picture.height) {
    layer.width = picture.width
    layer.height = picture.height
  }

  pen = layer.get_context("2d") else panic("the layer has a 2D context")
  pen.put_image_data(ImageData(Uint8ClampedArray(picture.pixels), picture.width), 0, 0)
}
