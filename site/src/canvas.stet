// Puts the easel's pictures on a canvas.
import browser
import ./picture { Picture }

// The sheet's colors have one pixel for each cell, so they're enlarged, and the paper's finer grain
// is blended over them.
pub type Layers { canvas: HTMLCanvasElement, colors: OffscreenCanvas, grain: OffscreenCanvas }

pub fn Layers.new(canvas: HTMLCanvasElement, grain: Picture) -> Layers {
  canvas.width = grain.width
  canvas.height = grain.height
  layers = Layers { canvas, colors: OffscreenCanvas(1, 1), grain: OffscreenCanvas(1, 1) }
  fill(layers.grain, grain)
  layers
}

pub fn Layers.show(self, colors: Picture) {
  fill(@colors, colors)
  pen = @canvas.get_context("2d") else panic("the canvas has a 2D context")
  pen.global_composite_operation = :source_over
  pen.draw_image(@colors, 0, 0, @canvas.width, @canvas.height)
  pen.global_composite_operation = :overlay
  pen.draw_image(@grain, 0, 0)
}

fn fill(layer: OffscreenCanvas, picture: Picture) {
  if (layer.width, layer.height) != (picture.width, picture.height) {
    layer.width = picture.width
    layer.height = picture.height
  }

  pen = layer.get_context("2d") else panic("the layer has a 2D context")
  pen.put_image_data(ImageData(Uint8ClampedArray(picture.pixels), picture.width), 0, 0)
}
